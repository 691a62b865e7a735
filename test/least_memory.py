#!/usr/bin/env python3
# Runs the built program on large collections, in the least memory that it takes.
from runs import Run, try_collection
from samples import Uniform, Varied, mailboxes, one_chain, one_circle, one_folder, small_circles

for shape, style, reads, writes in [
    (mailboxes, Uniform, 7_800, 4_600),
    (mailboxes, Varied, 8_100, 5_100),
    (one_chain, Uniform, 13_500, 8_900),
    (one_chain, Varied, 13_600, 9_400),
    (one_folder, Uniform, 7_300, 4_600),
    (one_folder, Varied, 6_500, 4_300),
    (one_circle, Uniform, 18_500, 15_000),
    (one_circle, Varied, 18_900, 15_600),
    (small_circles, Uniform, 18_100, 14_800),
    (small_circles, Varied, 18_600, 15_400),
]:
    try_collection(shape, style, 100_000, Run(1, 4, reads, writes))
