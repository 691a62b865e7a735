#!/usr/bin/env python3
# Adds batches to large collections with the built program, from the least memory to the default.
from runs import try_batch
from samples import Longest, Uniform, Varied, mailboxes, one_chain, small_circles

try_batch(mailboxes, Uniform, 1_000_000, (32, 4), (1, 4), (20, 4), (44, 8), (256, 8))
try_batch(mailboxes, Varied, 200_000, (1, 4), (44, 8))
try_batch(small_circles, Varied, 100_000, (1, 4), (32, 4))
try_batch(one_chain, Longest, 1000, (44, 8), (44, 1))
