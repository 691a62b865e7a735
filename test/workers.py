#!/usr/bin/env python3
# Runs the built program with four workers, and with eight in the least memory that gives that many.
# A test in src/scratch.stet holds these options to those numbers.
from runs import Run, pipes_give_the_last_output, try_collection
from samples import Uniform, Varied, mailboxes, one_folder, own_parents

COUNT = 300_000

try_collection(mailboxes, Varied, COUNT, Run(32, 4, 15_500, 2_200), Run(40, 8, 15_500, 2_300))
pipes_give_the_last_output()
try_collection(own_parents, Uniform, COUNT, Run(32, 4, 17_200, 2_700), Run(40, 8, 17_300, 2_500))
try_collection(one_folder, Uniform, COUNT, Run(16, 4, 13_600, 3_100), Run(40, 8, 14_000, 3_600))
try_collection(one_folder, Varied, COUNT, Run(16, 4, 14_300, 3_200), Run(40, 8, 14_600, 3_600))
