# Writes large collections for the scripts here. A collection has a shape, and a style of line.
import random
from datetime import datetime, timedelta

HEADER = "id\tparent\tdate\tpages\ttitle\tauthor\tnote\n"


# Each shape gives the parent of a document, by number. A number beyond the count is missing.
def mailboxes(number, count, rng):
    roll = rng.random()
    if number == 0 or roll < 0.01:
        return None
    if roll < 0.02:
        return count + rng.randrange(100)
    if number % 1000 < 2 and number + 1 < count:
        return number ^ 1
    return rng.randrange(number)


def one_chain(number, count, rng):
    return number - 1 if number > 0 else None


def one_folder(number, count, rng):
    return 0 if number > 0 else None


def one_circle(number, count, rng):
    return (number + 1) % count


def own_parents(number, count, rng):
    return number


def small_circles(number, count, rng):
    size = 1 << (number * 10 // count)
    return number // size * size + (number + 1) % size


# Ids of about one length, one form of date and a few pages. Lines are long at first and then short,
# which fills the program's buffers in different ways.
class Uniform:
    def name(number):
        return f"<{number * 2654435761 % (1 << 32):x}@mail.example>"

    def rest(number, is_early, rng):
        date = "" if number % 13 == 0 else f"20{rng.randrange(10, 25)}-03-09T17:30:00Z"
        return f"{date}\t{number % 5}\t{'x' * 3000 if is_early else 'Re: lunch'}\n"


# Every kind of id, date, page count and line ending that the program has its own way to handle.
class Varied:
    DIGITS = "\x01 0Aaz\x7f\x80\xff"
    STEM_SIZES = [0, 0, 0, 0, 1, 2, 8, 9, 10, 11, 26, 58, 245]
    PAGES = ["0", "1", "9", "007", "254", "255", "256", "10000", "99999999", "100000000", "9" * 12]
    ZONES = {"Z": 0, "+00:00": 0, "+05:30": 330, "-08:00": -480, "+23:59": 1439, "-0330": -210}
    FRACTIONS = ["", "", "", ".0", ".5", ".25", ".500", ".000000001", ".999999999"]
    TITLES = ["", "", "\t", "\tRe: lunch", "\t\xe9\0\t\tx", "\t" + "x" * 230]
    ENDINGS = ["\n", "\n", "\n", "\r\n", "\n\n"]
    BUSY_DAYS = [datetime(2024, 3, 1), datetime(2000, 1, 1), datetime(1970, 1, 1)]

    # From one byte to over 250. Many are the start of another, and many aren't UTF-8.
    def name(number):
        id = "s" * Varied.STEM_SIZES[number % len(Varied.STEM_SIZES)]
        number += 1
        while number > 0:
            number, digit = divmod(number - 1, len(Varied.DIGITS))
            id += Varied.DIGITS[digit]
        return id

    # Half are within a second of a few midnights, so that siblings tie, or nearly, across zones.
    def date(rng):
        if rng.random() < 0.5:
            moment = rng.choice(Varied.BUSY_DAYS) + timedelta(seconds=rng.randrange(-1, 2))
        else:
            moment = datetime(1, 1, 2) + timedelta(seconds=rng.randrange(3_652_057 * 86_400))
        roll = rng.random()
        if roll < 0.3:
            return "" if roll < 0.1 else moment.date().isoformat()
        zone = rng.choice(list(Varied.ZONES))
        local = moment + timedelta(minutes=Varied.ZONES[zone])
        return local.isoformat() + rng.choice(Varied.FRACTIONS) + zone

    def rest(number, is_early, rng):
        pages, title, ending = map(rng.choice, [Varied.PAGES, Varied.TITLES, Varied.ENDINGS])
        return f"{Varied.date(rng)}\t{pages}{title}{ending}"


# Each line is nearly as long as 44M allows, and its ids take nearly all of it.
class Longest:
    def name(number):
        return f"{number:x}".rjust(44 * 4096 // 2 - 10, "s")

    def rest(number, is_early, rng):
        return "\t1\tx\n"


# Latin-1 has a character for each byte, in the same order.
def open_bytewise(path, mode="r"):
    return open(path, mode, encoding="latin-1", newline="\n")


def generate(shape, style, count):
    rng = random.Random(1)
    numbers = list(range(count))
    rng.shuffle(numbers)
    with open_bytewise("in", "w") as file:
        file.write(HEADER)
        for index, number in enumerate(numbers):
            rest = style.rest(number, index < count // 50, rng)
            parent = shape(number, count, rng)
            above = "" if parent is None else style.name(parent)
            file.write(f"{style.name(number)}\t{above}\t{rest}")
