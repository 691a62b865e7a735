#!/usr/bin/env python3
# Prints an inquiry's mailboxes in shuffled order, to time the program on: `mailboxes.py COUNT`.
#
# A few thousand nested folders hold messages, which are 40% of the documents. The rest are
# attachments and archives, up to six levels below those. One document in 500 has a missing parent,
# and about a hundred have circular ancestry.
import random
import sys
import time

ZONES = ["Z", "Z", "+01:00", "+02:00", "-05:00", "-08:00", "+05:30"]
WORDS = "Re: Fwd: draft minutes contract invoice budget review meeting final scan notes".split()


def name(number):
    return f"{(number + 1) * 0x9E3779B97F4A7C15 % (1 << 56):014x}"


def date(rng):
    roll = rng.random()
    if roll < 0.05:
        return ""
    moment = time.gmtime(rng.randrange(1_100_000_000, 1_700_000_000))
    if roll < 0.2:
        return time.strftime("%Y-%m-%d", moment)
    return time.strftime("%Y-%m-%dT%H:%M:%S", moment) + rng.choice(ZONES)


# Returns each document's parent, by number. A number beyond the count is missing.
def parents(count, rng):
    folders, messages = max(count // 3000, 1), count * 4 // 10
    found = [None if number < 20 else rng.randrange(number) for number in range(folders)]
    found += [int(folders * rng.random() ** 2) for _ in range(messages)]
    above = range(folders, len(found))
    for share in [0.6, 0.2, 0.1, 0.05, 0.03, 0.02]:
        start = len(found)
        found += rng.choices(above, k=int((count - folders - messages) * share))
        above = range(start, len(found))
    found += [0] * (count - len(found))
    for number in rng.sample(range(folders, count), count // 500):
        found[number] = count + rng.randrange(count)
    for number in range(count - min(count // 400 * 4, 100), count):
        found[number] = number ^ 1 if number % 4 < 2 else number - 2
    return found


def main(count):
    rng = random.Random(1)
    links = list(enumerate(parents(count, rng)))
    rng.shuffle(links)
    titles = [" ".join(rng.choices(WORDS, k=rng.randrange(3, 7))) for _ in range(10_000)]
    sys.stdout.write("id\tparent\tdate\tpages\ttitle\n")
    for number, parent in links:
        above = "" if parent is None else name(parent)
        pages = rng.randrange(41)
        sys.stdout.write(f"{name(number)}\t{above}\t{date(rng)}\t{pages}\t{rng.choice(titles)}\n")


main(int(sys.argv[1]))
