# Runs the built program, $PROGRAM, on a large collection in the working folder, and checks it.
import filecmp
import os
import subprocess
import sys

from rules import check
from samples import generate

MEGABYTE = 1 << 20
RUNTIME_BYTES = 8 * MEGABYTE  # The program's code, stacks and allocator aren't in --memory.


# A child's peak memory counts its parent's at the fork, so the large lists live in other processes.
def in_own_process(function, *arguments):
    sys.stdout.flush()
    child = os.fork()
    if child == 0:
        function(*arguments)
        sys.exit(0)
    assert os.waitpid(child, 0)[1] == 0


# Counts the reads and writes of a process that has ended. Only Linux says.
def count_transfers(pid):
    if sys.platform != "linux":
        return None
    os.waitid(os.P_PID, pid, os.WEXITED | os.WNOWAIT)
    counts = dict(line.split(":") for line in open(f"/proc/{pid}/io"))
    return int(counts["syscr"]) + int(counts["syscw"])


# Returns the program's peak memory in bytes, and its number of reads and writes.
def run(shape, style, count, megabytes):
    in_own_process(generate, shape, style, count)
    os.makedirs("spill", exist_ok=True)
    command = [os.environ["PROGRAM"], "in", "-o", "out", "-m", f"{megabytes}M", "-T", "spill"]
    process = subprocess.Popen(command, env=os.environ | {"STET_CORES": "4"})
    transfers = count_transfers(process.pid)
    _, status, usage = os.wait4(process.pid, 0)
    assert os.listdir("spill") == []
    in_own_process(check, os.waitstatus_to_exitcode(status))
    return usage.ru_maxrss * (1 if sys.platform == "darwin" else 1024), transfers


def run_within_bounds(shape, style, count, megabytes):
    peak, transfers = run(shape, style, count, megabytes)
    print(f"{shape.__name__}: {peak / MEGABYTE:.1f}M of {megabytes}M, {transfers} reads and writes")
    assert peak <= megabytes * MEGABYTE + RUNTIME_BYTES

    # Following links around the disk would take about one read for each document.
    assert transfers is None or transfers < count / 10


# A stream is copied before it's read, and is written by one core, so it takes other paths.
def pipes_give_the_last_output():
    command = 'cat in | "$PROGRAM" -m 16M -T spill | cat > piped'
    subprocess.run(command, shell=True, env=os.environ | {"STET_CORES": "4"})
    assert filecmp.cmp("out", "piped", shallow=False)
