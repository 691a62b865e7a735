# Runs the built program, $PROGRAM, on a large collection in the working folder, and checks it.
import ctypes
import filecmp
import os
import random
import resource
import subprocess
import sys
from typing import NamedTuple

from rules import check, check_batch
from samples import HEADER, generate, open_bytewise

MEGABYTE = 1 << 20
RUNTIME_BYTES = 8 * MEGABYTE  # The program's code, stacks and allocator aren't in --memory.
PR_SET_CHILD_SUBREAPER = 36


# A run's options, and how many reads and writes it's known to make. They vary by about 2% from run
# to run. If a change moves them, find out why before you change the numbers.
class Run(NamedTuple):
    megabytes: int
    cores: int
    reads: int
    writes: int


def environment(cores):
    return os.environ | {"STET_CORES": str(cores)}


# A child's peak memory counts its parent's at the fork, and Python alone takes more than a run at
# 1M may. So a shell forks the program, which starts once the shell has left it to this process.
def start_adopted(command, cores):
    assert ctypes.CDLL(None).prctl(PR_SET_CHILD_SUBREAPER, ctypes.c_ulong(1), 0, 0, 0) == 0
    script = 'exec 3<&0; (read go <&3; exec "$@") & echo $!'
    pipes = {"stdin": subprocess.PIPE, "stdout": subprocess.PIPE}
    shell = subprocess.Popen(["sh", "-c", script, "sh", *command], env=environment(cores), **pipes)
    pid = int(shell.stdout.readline())
    shell.wait()
    shell.stdin.close()
    return pid


def is_near(found, known):
    return abs(found - known) <= known / 10


# With --issued, the program won't replace an output.
def make_way_for(out):
    if os.path.exists(out):
        os.remove(out)


# Runs the program on the file "in", and checks its memory. Returns its exit code, and its numbers
# of reads and writes. Only Linux can measure those, or the memory.
def run_within_memory(megabytes, cores, out, *options):
    os.makedirs("spill", exist_ok=True)
    command = [os.environ["PROGRAM"], "in", "-o", out, "-m", f"{megabytes}M", "-T", "spill"]
    command += options
    if "--issued" in options:
        make_way_for(out)
    if sys.platform != "linux":
        return subprocess.run(command, env=environment(cores)).returncode, None, None

    pid = start_adopted(command, cores)
    os.waitid(os.P_PID, pid, os.WEXITED | os.WNOWAIT)
    counts = dict(line.split(":") for line in open(f"/proc/{pid}/io"))
    _, status, usage = os.wait4(pid, 0)
    peak, reads, writes = usage.ru_maxrss * 1024, int(counts["syscr"]), int(counts["syscw"])
    found = f"{peak / MEGABYTE:.1f}M, {reads} reads, {writes} writes"
    print(f"-m {megabytes}M on {cores} cores: {found}", flush=True)
    assert peak <= megabytes * MEGABYTE + RUNTIME_BYTES
    assert os.listdir("spill") == []
    return os.waitstatus_to_exitcode(status), reads, writes


# The same for `count` documents, but it checks the use of the disk too. Returns the exit code.
def run_within_bounds(run, count, out):
    exit_code, reads, writes = run_within_memory(run.megabytes, run.cores, out)
    if reads is None:
        return exit_code

    assert is_near(reads, run.reads) and is_near(writes, run.writes)

    # Following links around the disk would take a read or more for each document. With little
    # memory for so many, blocks are smaller and there are more passes.
    is_cramped = run.megabytes * MEGABYTE < 12 * count
    assert reads + writes < count / (2.5 if is_cramped else 10)
    return exit_code


# The first run's output is checked against the rules, and the others' have to be the same.
def try_collection(shape, style, count, *runs):
    print(f"{count} documents, {shape.__name__}, {style.__name__}", flush=True)
    generate(shape, style, count)
    exit_code = run_within_bounds(runs[0], count, "out")
    check(exit_code)
    for run in runs[1:]:
        assert run_within_bounds(run, count, "again") == exit_code
        assert filecmp.cmp("out", "again", shallow=False)


# A stream is copied before it's read, and is written by one core, so it takes other paths.
def pipes_give_the_last_output():
    for megabytes, cores in [(16, 4), (40, 8)]:
        command = f'cat in | "$PROGRAM" -m {megabytes}M -T spill | cat > piped'
        subprocess.run(command, shell=True, env=environment(cores))
        assert filecmp.cmp("out", "piped", shallow=False)


# Runs the program on these lines. Returns its exit code, and the processor time that it took.
def run_on(lines, megabytes, cores, out, *options):
    with open_bytewise("in", "w") as file:
        file.writelines([HEADER, *lines])
    before = resource.getrusage(resource.RUSAGE_CHILDREN)
    exit_code, _, _ = run_within_memory(megabytes, cores, out, *options)
    after = resource.getrusage(resource.RUSAGE_CHILDREN)
    return exit_code, after.ru_utime + after.ru_stime - before.ru_utime - before.ru_stime


# Says what's being tried, and returns a new collection's lines without the header.
def lines_for(trial, shape, style, count):
    print(f"{trial} {count} documents, {shape.__name__}, {style.__name__}", flush=True)
    generate(shape, style, count)
    return open_bytewise("in").readlines()[1:]


# Here and below, a setting is megabytes and cores.
def check_refused(lines, setting, *options):
    assert run_on(lines, *setting, "refused", *options)[0] == 2
    assert not os.path.exists("refused")


# Adds a batch to the file "issued" in each setting, and checks the result and the time against an
# ordinary run's on the whole collection. Leaves the result in "out", and returns the exit code.
def compare_with_ordinary(collection, batch, settings, *options):
    for setting in settings:
        exit_code, ordinary = run_on(collection, *setting, "ordinary")
        out = "out" if setting == settings[0] else "again"
        found, seconds = run_on(batch, *setting, out, "--issued", "issued", *options)
        print(f"{seconds:.2f} s of processor time, and {ordinary:.2f} s without --issued")
        assert found == exit_code and filecmp.cmp("out", out, shallow=False)

        # It usually takes two or three times as long. The rest allows for a busy machine.
        assert seconds < 6 * ordinary + 1

    check_batch("issued", "ordinary", "out")
    return exit_code


# Issues half of a collection, and adds the rest in a batch that overlaps it. The issued rows are
# shuffled, which leaves the most pages to sort.
def try_batch(shape, style, count, *settings):
    lines = lines_for("a batch of", shape, style, count)
    run_on(lines[: len(lines) // 2], 256, 4, "issued")
    header, *rows = open_bytewise("issued")
    random.Random(1).shuffle(rows)
    with open_bytewise("issued", "w") as file:
        file.writelines([header, *rows])

    exit_code = compare_with_ordinary(lines, lines[len(lines) // 4 :], settings)
    assert run_on([], *settings[0], "again", "--issued", "out")[0] == exit_code
    assert filecmp.cmp("out", "again", shallow=False)


# Spoils the end of an input, of a batch of corrections and of an issued file, in turn.
def try_spoiled_ends(shape, style, count, setting):
    lines = lines_for("spoiled ends of", shape, style, count)
    run_on(lines, 256, 4, "issued")
    late = "late\t\t\t1\tScan\n"
    check_refused([*lines, late[:-1], late], setting)
    check_refused([*lines, late[:-2]], setting, "--issued", "issued", "--corrections")
    os.truncate("issued", os.path.getsize("issued") - 5)
    check_refused([late], setting, "--issued", "issued")


def without_parent_or_date(line):
    id, _, _, rest = line.split("\t", 3)
    return f"{id}\t\t\t{rest}"


# Makes the corrections in "in" to an issued file. They have to give "out", and this count.
def check_count(issued, count):
    command = [os.environ["PROGRAM"], "in", "-o", "again", "--issued", issued, "--corrections"]
    make_way_for("again")
    stderr = subprocess.run(command, stderr=subprocess.PIPE, text=True).stderr
    assert f"documents corrected: {count}\n" in stderr
    assert filecmp.cmp("out", "again", shallow=False)


# Issues three quarters of a collection, the last of them with no parents or dates. Then a batch
# sends the second quarter again, corrects the third and adds the fourth.
def try_corrections(shape, style, count, *settings):
    lines = [line for line in lines_for("corrections to", shape, style, count) if line != "\n"]
    quarter = count // 4
    right, batch = lines[2 * quarter : 3 * quarter], lines[quarter:]
    wrong = [without_parent_or_date(line) for line in right]
    run_on(lines[: 2 * quarter] + wrong, 256, 4, "issued")

    for setting in settings:
        check_refused(batch + wrong[:1], setting, "--issued", "issued", "--corrections")

    compare_with_ordinary(lines, batch, settings, "--corrections")
    check_count("issued", sum(old != new for old, new in zip(wrong, right)))
    check_count("out", 0)
