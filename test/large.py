#!/usr/bin/env python3
# Runs the built program on large collections, with memory for four workers.
from runs import pipes_give_the_last_output, run_within_bounds
from samples import *

run_within_bounds(mailboxes, Uniform, 1_000_000, 32)
pipes_give_the_last_output()
run_within_bounds(mailboxes, Varied, 300_000, 32)
pipes_give_the_last_output()
run_within_bounds(own_parents, Uniform, 300_000, 32)
for style in [Uniform, Varied]:
    run_within_bounds(one_folder, style, 300_000, 16)
