#!/usr/bin/env python3
# Runs the built program on large folders, from too little memory for a worker to sort one by itself
# to more than enough. The most is taken where one only just fits.
import filecmp

from runs import run_within_memory
from samples import HEADER

FOLDERS = 16
WORKERS = 4


def undated(number):
    return ""


def over_some_years(number):
    return f"{2000 + number % 23}-0{1 + number % 9}-{10 + number % 19}"


# Each folder is a little smaller than the last.
def generate(largest, date):
    print(f"folders of up to {largest} documents, {date.__name__}", flush=True)
    with open("in", "w") as file:
        file.write(HEADER)
        end = FOLDERS
        for folder in range(FOLDERS):
            start, end = end, end + largest - largest // 200 * folder
            file.write(f"{folder:x}\t\t\t0\n")
            file.writelines(f"{id:x}\t{folder:x}\t{date(id)}\t1\n" for id in range(start, end))


for largest, date, sizes in [
    (140_000, undated, range(32, 64, 8)),
    (290_000, undated, range(72, 128, 8)),
    (290_000, over_some_years, range(72, 128, 16)),
]:
    generate(largest, date)
    for megabytes in sizes:
        out = "out" if megabytes == sizes[0] else "again"
        assert run_within_memory(megabytes, WORKERS, out)[0] == 0
        assert filecmp.cmp("out", out, shallow=False)
