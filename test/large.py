#!/usr/bin/env python3
# Runs the built program, $PROGRAM, on large collections. It starts in an empty folder.
#
# The output is checked against the rules themselves, and not against another way of producing it.
import filecmp
import os
import random
import subprocess
import sys

MEGABYTE = 1 << 20
RUNTIME_BYTES = 8 * MEGABYTE  # The program's code, stacks and allocator aren't in --memory.
HEADER = "id\tparent\tdate\tpages\ttitle\n"


# Each shape gives the parent of a document, by number. A number beyond the count is missing.
def mailboxes(number, count, rng):
    roll = rng.random()
    if number == 0 or roll < 0.01:
        return None
    if roll < 0.02:
        return count + rng.randrange(100)
    if number % 1000 < 2 and number + 1 < count:
        return number ^ 1
    return rng.randrange(number)


def one_chain(number, count, rng):
    return number - 1 if number > 0 else None


def one_folder(number, count, rng):
    return 0 if number > 0 else None


def one_circle(number, count, rng):
    return (number + 1) % count


def own_parents(number, count, rng):
    return number


def small_circles(number, count, rng):
    size = 1 << (number * 10 // count)
    return number // size * size + (number + 1) % size


def name(number):
    return "" if number is None else f"<{number * 2654435761 % (1 << 32):x}@mail.example>"


# Lines are long at first and then short, which fills the program's buffers in different ways.
def generate(shape, count):
    rng = random.Random(1)
    numbers = list(range(count))
    rng.shuffle(numbers)
    with open("in", "w") as file:
        file.write(HEADER)
        for index, number in enumerate(numbers):
            date = "" if number % 13 == 0 else f"20{rng.randrange(10, 25)}-03-09T17:30:00Z"
            title = "x" * 3000 if index < count // 50 else "Re: lunch"
            parent = name(shape(number, count, rng))
            file.write(f"{name(number)}\t{parent}\t{date}\t{number % 5}\t{title}\n")


def check_placed(rows, parents):
    path = []  # For each open document: its id, its status and its latest child's sort key.
    latest_top, last_page = None, 0
    for depth, first, last, status, id, parent, date, pages in rows:
        depth = int(depth)
        assert depth <= len(path), id
        del path[depth:]
        key = (parent, date == "", date, id)
        if depth == 0:
            assert parent not in parents, id
            assert status == ("missing-parent" if parent else "ok"), id
            assert latest_top is None or latest_top < key, id
            latest_top = key
        else:
            above, above_status, latest = path[-1]
            assert parent == above and (latest is None or latest < key), id
            assert status == ("ok" if above_status == "ok" else "missing-ancestor"), id
            path[-1] = (above, above_status, key)
        path.append((id, status, None))

        numbers = (str(last_page + 1), str(last_page + int(pages))) if int(pages) else ("", "")
        assert (first, last) == numbers, id
        last_page += int(pages)


def check_unplaced(rows, parents):
    statuses = {row[4]: row[3] for row in rows}
    assert all(row[:3] == ["", "", ""] for row in rows)
    assert all(parents[id] in statuses for id in statuses)

    # What's left after peeling off childless documents is exactly the circles.
    children = dict.fromkeys(statuses, 0)
    for id in statuses:
        children[parents[id]] += 1
    childless = [id for id, count in children.items() if count == 0]
    for id in childless:
        children[parents[id]] -= 1
        if children[parents[id]] == 0:
            childless.append(parents[id])
    for id, status in statuses.items():
        assert status == ("circular" if children[id] else "circular-ancestor"), id


def check(exit_code):
    given, written = open("in").readlines(), open("out").readlines()
    assert written[0] == "depth\tfirst_page\tlast_page\tstatus\t" + HEADER
    assert sorted(line.split("\t", 4)[4] for line in written[1:]) == sorted(given[1:])

    rows = [line.split("\t")[:8] for line in written[1:]]
    parents = {row[4]: row[5] for row in rows}
    placed = sum(row[0] != "" for row in rows)
    check_placed(rows[:placed], parents)
    check_unplaced(rows[placed:], parents)
    assert exit_code == (0 if all(row[3] == "ok" for row in rows) else 1)


# A child's peak memory counts its parent's at the fork, so the large lists live in other processes.
def in_own_process(function, *arguments):
    sys.stdout.flush()
    child = os.fork()
    if child == 0:
        function(*arguments)
        sys.exit(0)
    assert os.waitpid(child, 0)[1] == 0


# Counts the reads and writes of a process that has ended. Only Linux says.
def count_transfers(pid):
    if sys.platform != "linux":
        return None
    os.waitid(os.P_PID, pid, os.WEXITED | os.WNOWAIT)
    counts = dict(line.split(":") for line in open(f"/proc/{pid}/io"))
    return int(counts["syscr"]) + int(counts["syscw"])


# Returns the program's peak memory in bytes, and its number of reads and writes.
def run(shape, count, megabytes):
    in_own_process(generate, shape, count)
    os.makedirs("spill", exist_ok=True)
    command = [os.environ["PROGRAM"], "in", "-o", "out", "-m", f"{megabytes}M", "-T", "spill"]
    process = subprocess.Popen(command, env=os.environ | {"STET_CORES": "4"})
    transfers = count_transfers(process.pid)
    _, status, usage = os.wait4(process.pid, 0)
    assert os.listdir("spill") == []
    in_own_process(check, os.waitstatus_to_exitcode(status))
    return usage.ru_maxrss * (1 if sys.platform == "darwin" else 1024), transfers


def run_within_bounds(shape, count, megabytes):
    peak, transfers = run(shape, count, megabytes)
    print(f"{shape.__name__}: {peak / MEGABYTE:.1f}M of {megabytes}M, {transfers} reads and writes")
    assert peak <= megabytes * MEGABYTE + RUNTIME_BYTES

    # Following links around the disk would take about one read for each document.
    assert transfers is None or transfers < count / 10


# A stream is copied before it's read, and is written by one core, so it takes other paths.
def pipes_give_the_last_output():
    command = 'cat in | "$PROGRAM" -m 16M -T spill | cat > piped'
    subprocess.run(command, shell=True, env=os.environ | {"STET_CORES": "4"})
    assert filecmp.cmp("out", "piped", shallow=False)


if __name__ == "__main__":
    run_within_bounds(mailboxes, 1_000_000, 32)
    pipes_give_the_last_output()
    run_within_bounds(own_parents, 300_000, 32)
    run_within_bounds(one_folder, 300_000, 16)
    for shape in [mailboxes, one_chain, one_folder, one_circle, small_circles]:
        run(shape, 100_000, 1)
