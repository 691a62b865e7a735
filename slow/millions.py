#!/usr/bin/env python3
# Makes test/large.py's checks on five million documents of each shape, and measures the ten million
# that README.md times. It takes some 20 minutes, and gigabytes for the checks. Run it in an empty
# folder, with the program's path in PROGRAM.
import os
import random
import subprocess
import sys

HERE = os.path.dirname(os.path.abspath(__file__))
sys.path.insert(0, os.path.join(HERE, "..", "test"))
from runs import Run, run_on, run_within_bounds, try_batch, try_collection, try_corrections
from samples import Uniform, Varied, mailboxes, one_chain, one_circle, one_folder, small_circles

for shape, style, on_four, on_eight in [
    (mailboxes, Uniform, (241_000, 32_000), (426_000, 35_000)),
    (mailboxes, Varied, (262_000, 36_000), (475_000, 38_000)),
    (one_chain, Uniform, (282_000, 43_000), (612_000, 60_000)),
    (one_folder, Uniform, (200_000, 33_000), (425_000, 94_000)),
    (one_circle, Uniform, (283_000, 55_000), (401_000, 61_000)),
    (small_circles, Uniform, (277_000, 55_000), (391_000, 61_000)),
]:
    try_collection(shape, style, 5_000_000, Run(64, 4, *on_four), Run(40, 8, *on_eight))

for shape, style in [(mailboxes, Varied), (one_chain, Uniform), (small_circles, Uniform)]:
    try_batch(shape, style, 5_000_000, (64, 4), (44, 8), (1, 4))

try_corrections(mailboxes, Varied, 5_000_000, (64, 4), (44, 8), (1, 4))

# A batch takes the most memory with as many short lines as its workers can manage, in one chain.
lines = [f"{id:x}\t{id - 1:x}\t\t1\t\n" for id in range(16_000_000)]
random.Random(1).shuffle(lines)
run_on(lines[:3_000_000], 256, 4, "issued")
for setting in [(16, 4), (20, 4), (28, 8), (32, 8), (40, 8), (44, 8)]:
    assert run_on(lines[3_000_000:], *setting, "out", "--issued", "issued")[0] == 1

with open("in", "w") as file:
    subprocess.run([os.path.join(HERE, "mailboxes.py"), "10000000"], stdout=file, check=True)
assert run_within_bounds(Run(256, 4, 335_000, 46_000), 10_000_000, "out") == 1
