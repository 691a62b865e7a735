#!/usr/bin/env python3
# Makes test/large.py's checks on five million documents of each shape. It takes some 10 minutes,
# and gigabytes for the checks. Run it in an empty folder, with the program's path in PROGRAM.
import os
import sys

sys.path.insert(0, os.path.join(os.path.dirname(os.path.abspath(__file__)), "..", "test"))
from runs import run_within_bounds
from samples import *

for shape in [mailboxes, one_chain, one_folder, one_circle, small_circles]:
    run_within_bounds(shape, Uniform, 5_000_000, 64)
