#!/usr/bin/env python3
# Runs the built program on folders that each take about all of a worker's memory to sort.
from runs import run_within_memory
from samples import HEADER

FOLDERS = 16


# Each folder is a little smaller than the last, and its documents have no dates.
def generate(largest):
    with open("in", "w") as file:
        file.write(HEADER)
        number = FOLDERS
        for folder in range(FOLDERS):
            size = largest - largest // 200 * folder
            file.write(f"{folder:x}\t\t\t0\n")
            file.writelines(f"{id:x}\t{folder:x}\t\t1\n" for id in range(number, number + size))
            number += size


generate(290_000)
assert run_within_memory(80, 4, "out")[0] == 0
