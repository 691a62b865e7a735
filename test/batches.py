#!/usr/bin/env python3
# Adds batches to large collections with the built program, from the least memory to the default.
from runs import try_batch
from samples import Uniform, Varied, mailboxes, one_chain, small_circles


# Each line is nearly as long as 44M allows, and its ids take nearly all of it.
class Longest:
    def name(number):
        return f"{number:x}".rjust(44 * 4096 // 2 - 10, "s")

    def rest(number, is_early, rng):
        return "\t1\tx\n"


try_batch(mailboxes, Uniform, 1_000_000, (32, 4), (1, 4), (20, 4), (44, 8), (256, 8))
try_batch(mailboxes, Varied, 200_000, (1, 4), (44, 8))
try_batch(small_circles, Varied, 100_000, (1, 4), (32, 4))
try_batch(one_chain, Longest, 1000, (44, 8), (44, 1))
