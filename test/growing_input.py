#!/usr/bin/env python3
# Adds a document to a real file while the built program is running on it.
import os
import signal
import subprocess
import sys

from samples import Uniform, generate, one_folder

COUNT = 200_000

if sys.platform != "linux":
    open(os.environ["SKIP_FILE"], "w").write("only Linux says how much a process has read")
    sys.exit()

generate(one_folder, Uniform, COUNT)
SIZE = os.path.getsize("in")


def start(arguments):
    os.truncate("in", SIZE)
    with open("out", "w") as file:
        file.write("old")
    pipes = {"stdout": subprocess.PIPE, "stderr": subprocess.PIPE}
    return subprocess.Popen(f'exec "$PROGRAM" -m 1M -T . {arguments}', shell=True, **pipes)


def add_document():
    with open("in", "a") as file:
        file.write("late\t\t\t1\n")


def bytes_read(process):
    return int(open(f"/proc/{process.pid}/io").readline().split()[1])


# A busy machine may let the program get past its first reading, and then this tries again.
def stopped_in_first_reading(arguments):
    for _ in range(50):
        process = start(arguments)
        while bytes_read(process) < SIZE // 20:
            assert process.poll() is None
        os.kill(process.pid, signal.SIGSTOP)
        os.waitid(os.P_PID, process.pid, os.WSTOPPED | os.WEXITED | os.WNOWAIT)
        if bytes_read(process) < SIZE:
            return process
        process.kill()
        process.communicate()
    raise AssertionError("the program couldn't be stopped in time")


for given in ["in", "< in", "- < in", "/dev/stdin < in"]:
    for out in ["", "-o out"]:
        print(given, out, flush=True)
        process = stopped_in_first_reading(f"{given} {out}")
        add_document()
        process.send_signal(signal.SIGCONT)
        rows, errors = process.communicate()
        assert process.returncode == 2 and b"changed" in errors, (process.returncode, errors)
        assert rows == b"" and open("out").read() == "old"

    # Once there's output, the input has been read.
    process = start(given)
    os.read(process.stdout.fileno(), 1)
    add_document()
    rows, errors = process.communicate()
    assert (process.returncode, rows.count(b"\n"), errors) == (0, 1 + COUNT, b"")

# A file that's open for writing too is read as a pipe is, up to wherever it ends by then.
process = stopped_in_first_reading("<> in")
add_document()
process.send_signal(signal.SIGCONT)
rows, errors = process.communicate()
assert (process.returncode, rows.count(b"\n"), errors) == (0, 2 + COUNT, b"")
