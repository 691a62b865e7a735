#!/usr/bin/env python3
# Runs the built program on large collections, in the least memory that it takes.
from runs import run
from samples import *

for style in [Uniform, Varied]:
    for shape in [mailboxes, one_chain, one_folder, one_circle, small_circles]:
        run(shape, style, 100_000, 1)
