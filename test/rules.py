# Checks an output against the rules themselves, and not against another way of producing it.
import re
from datetime import date as Day
from functools import lru_cache

from samples import HEADER, open_bytewise

TIME = re.compile(r"T(\d\d):(\d\d):(\d\d)\.?(\d*)(?:Z|([+-])(\d\d):?(\d\d))")


# The seconds and nanoseconds since the calendar began, in UTC.
@lru_cache(1024)
def moment_of(date):
    midnight = Day.fromisoformat(date[:10]).toordinal() * 86_400
    if len(date) == 10:
        return midnight, 0
    hour, minute, second, fraction, sign, hours, minutes = TIME.fullmatch(date[10:]).groups()
    ahead = int(sign + "1") * (int(hours) * 60 + int(minutes)) if sign else 0
    seconds = (int(hour) * 60 + int(minute) - ahead) * 60 + int(second)
    return midnight + seconds, int(fraction.ljust(9, "0"))


def check_placed(rows, parents):
    path = []  # For each open document: its id, its status and its latest child's sort key.
    latest_top, last_page = None, 0
    for depth, first, last, status, id, parent, date, pages in rows:
        depth = int(depth)
        assert depth <= len(path), id
        del path[depth:]
        key = (parent, date == "", date and moment_of(date), id)
        if depth == 0:
            assert parent not in parents, id
            assert status == ("missing-parent" if parent else "ok"), id
            assert latest_top is None or latest_top < key, id
            latest_top = key
        else:
            above, above_status, latest = path[-1]
            assert parent == above and (latest is None or latest < key), id
            assert status == ("ok" if above_status == "ok" else "missing-ancestor"), id
            path[-1] = (above, above_status, key)
        path.append((id, status, None))

        numbers = (str(last_page + 1), str(last_page + int(pages))) if int(pages) else ("", "")
        assert (first, last) == numbers, id
        last_page += int(pages)


def check_unplaced(rows, parents):
    statuses = {row[4]: row[3] for row in rows}
    assert all(row[:3] == ["", "", ""] for row in rows)
    assert all(parents[id] in statuses for id in statuses)
    assert list(statuses) == sorted(statuses)

    # What's left after peeling off childless documents is exactly the circles.
    children = dict.fromkeys(statuses, 0)
    for id in statuses:
        children[parents[id]] += 1
    childless = [id for id, count in children.items() if count == 0]
    for id in childless:
        children[parents[id]] -= 1
        if children[parents[id]] == 0:
            childless.append(parents[id])
    for id, status in statuses.items():
        assert status == ("circular" if children[id] else "circular-ancestor"), id


def check(exit_code):
    given = [line.replace("\r\n", "\n") for line in open_bytewise("in") if line != "\n"]
    written = open_bytewise("out").readlines()
    assert written[0] == "depth\tfirst_page\tlast_page\tstatus\t" + HEADER
    assert sorted(line.split("\t", 4)[4] for line in written[1:]) == sorted(given[1:])

    rows = [line[:-1].split("\t")[:8] for line in written[1:]]
    parents = {row[4]: row[5] for row in rows}
    placed = sum(row[0] != "" for row in rows)
    check_placed(rows[:placed], parents)
    check_unplaced(rows[placed:], parents)
    assert exit_code == (0 if all(row[3] == "ok" for row in rows) else 1)


def rows_in(path):
    return (line.split("\t", 8) for line in open_bytewise(path))


# Adding a batch has to give an ordinary run's output, but for the page numbers.
def check_batch(issued, ordinary, out):
    kept = {row[4]: row[1:3] for row in rows_in(issued) if row[1].isdigit()}
    last_page = max((int(last) for _, last in kept.values()), default=0)
    for expected, row in zip(rows_in(ordinary), rows_in(out), strict=True):
        if row[4] in kept:
            expected[1:3] = kept.pop(row[4])
        elif expected[1].isdigit():
            expected[1:3] = str(last_page + 1), str(last_page + int(row[7]))
            last_page += int(row[7])
        assert row == expected, row[4]
    assert not kept
