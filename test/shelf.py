#!/usr/bin/env python3
"""Plans crowded titles, and compares the shelf that each keeps with the narrowest plan that uses only
books without gaps. Its argument is the number of titles to draw of each kind.
"""
import collections
import csv
import math
import os
import random
import subprocess
import sys

# Issues are numbered from 0, twelve to a volume, and after the last come the volumes' supplements.
# Widths are in whole millimeters.
ISSUES = 312
Book = collections.namedtuple("Book", "issues width grade keep", defaults=["good", False])


def run_of(total, size, width_of, first=0):
    """One branch's books, of which the first may be short."""
    cuts = sorted({0, *range(first, total, size), total})
    return [Book(list(range(a, b)), width_of(b - a)) for a, b in zip(cuts, cuts[1:])]


def lacking(rng, books, share):
    held = [[issue for issue in book.issues if rng.random() > share] for book in books]
    return [Book(issues, book.width - len(book.issues) + len(issues)) for book, issues in zip(books, held) if issues]


def hard_titles():
    """The search alone keeps about a fifth too much of these: one has a thin run, and two have many gaps."""
    thick = [book for size in range(1, 37) for book in run_of(240, size, lambda count: 5 + 3 * count)]
    yield thick + run_of(240, 24, lambda count: 5 + count)
    for branches in (20, 60):
        rng = random.Random(1)
        runs = [run_of(312, [26, 52, 78][branch % 3], lambda count: 5 + count) for branch in range(branches)]
        yield runs[0] + runs[1] + [book for run in runs[2:] for book in lacking(rng, run, 0.1)]


def with_thin_run(rng):
    total, longest, books = rng.randint(40, 240), rng.choice([12, 32, 60]), []
    for branch in range(rng.choice([12, 36, 60])):
        size, boards, paper = rng.randint(2, longest), rng.randint(3, 12), 3 if branch else 1
        books += run_of(total, size, lambda count: boards + paper * count + rng.randrange(3), rng.randrange(size))
    return books


def mostly_lacking(rng):
    total, whole, share, books = rng.randint(40, 312), rng.randint(2, 7), rng.choice([0.05, 0.1, 0.2]), []
    sizes = rng.choice([[6, 12, 24], [13, 26, 32], [26, 52, 78]])
    for branch in range(rng.choice([12, 20, 60])):
        run = run_of(total, rng.choice(sizes), lambda count: 5 + count + rng.randrange(2))
        books += run if branch < whole else lacking(rng, run, share)
    return books


def worn(rng, books):
    """Some books aren't sound, and some have to stay."""
    grades = ["excellent"] * 9 + ["good"] * 30 + ["poor"]
    return [book._replace(grade=rng.choice(grades), keep=rng.random() < 0.005) for book in books]


def with_supplements(rng, books):
    """Most volumes' supplements are held, in books of their own."""
    volumes = [volume for volume in range(books[-1].issues[-1] // 12) if rng.random() < 0.8]
    return books + [Book([ISSUES + volume], rng.randint(3, 9)) for volume in volumes for _ in range(rng.randint(4, 12))]


def narrowest(books, copies):
    """The width of the best plan in which any book with gaps has to stay anyway, or else infinity.

    It finds `copies` paths from before the first issue to after the last. A book leads from its start
    to its end, for one path only, and going back is free.
    """
    sound = collections.Counter(issue for book in books if book.grade != "poor" for issue in book.issues)
    end, width, edges = max(book.issues[-1] for book in books) + 1, 0, []

    def add(start, stop, cost, room=1):
        edges.extend([[start, stop, cost, room], [stop, start, -cost, 0]])

    for issue in range(end):
        add(issue + 1, issue, 0, math.inf)
        add(issue, issue + 1, 0, max(copies - sound[issue], 0))
    for book in books:
        must_stay = book.keep or any(sound[issue] < copies for issue in book.issues)
        width += book.width * must_stay
        if book.grade != "poor" and must_stay:
            for issue in book.issues:
                add(issue, issue + 1, 0)
        elif book.grade != "poor" and book.issues[-1] - book.issues[0] < len(book.issues):
            add(book.issues[0], book.issues[-1] + 1, book.width)

    order = sorted(range(len(edges)), key=lambda at: edges[at][0])
    for _ in range(copies):
        costs, came_by, has_changed = [0] + [math.inf] * end, {}, True
        while has_changed:
            has_changed = False
            for at in order:
                start, stop, cost, room = edges[at]
                if room and costs[start] + cost < costs[stop]:
                    costs[stop], came_by[stop], has_changed = costs[start] + cost, at, True
            order.reverse()

        width, place = width + costs[end], end
        while place and width < math.inf:
            edges[came_by[place]][3] -= 1
            edges[came_by[place] ^ 1][3] += 1
            place = edges[came_by[place]][0]
    return width


def name(issue):
    return f"v.{issue // 12 + 1}:no.{issue % 12 + 1}" if issue < ISSUES else f"v.{issue - ISSUES + 1}:suppl.1"


def write(titles):
    with open("titles.csv", "w") as file:
        file.write("title,volumes,issues\n")
        for title, books in enumerate(titles):
            file.write(f"{title},v.1-26,no.1-12\n")
            file.write(f"{title},v.1-26,suppl.1\n" * any(book.issues[-1] >= ISSUES for book in books))
    with open("volumes.csv", "w") as file:
        file.write("barcode,title,holdings,condition,width_mm,keep\n")
        for title, books in enumerate(titles):
            for at, book in enumerate(books):
                holdings = ";".join(map(name, book.issues))
                file.write(f"{title}-{at},{title},{holdings},{book.grade},{book.width},{'yes' * book.keep}\n")


def kept_widths(titles, copies):
    arguments = [os.environ["PROGRAM"], "plan", "titles.csv", "volumes.csv", "--csv", "--copies", str(copies)]
    printed = subprocess.run(arguments, check=True, stdout=subprocess.PIPE, text=True).stdout
    widths = [sum(book.width for book in books) for books in titles]
    for row in csv.DictReader(printed.splitlines()):
        widths[int(row["title"])] -= float(row["width_mm"])
    return widths


def drawn_titles(count):
    rng = random.Random(1)
    titles = [kind(rng) for _ in range(count) for kind in (with_thin_run, mostly_lacking)]
    titles = [with_supplements(rng, books) if rng.random() < 0.3 else books for books in titles]
    return [worn(rng, books) if rng.random() < 0.5 else books for books in titles]


def main(count):
    titles, excesses = [*hard_titles(), *drawn_titles(count)], []
    write(titles)
    for copies in range(1, 6):
        for title, kept in enumerate(kept_widths(titles, copies)):
            if (best := narrowest(titles[title], copies)) < math.inf:
                excesses.append((kept / best - 1, f"title {title} at {copies} copies keeps {kept:g} mm for {best}"))

    over = sum(excess > 0 for excess, _ in excesses)
    summary = "{} of {} plans are over, and the worst by {:.1%}: {}".format(over, len(excesses), *max(excesses))
    assert not over and len(excesses) > 3 * len(titles), summary
    print(summary)


if __name__ == "__main__":
    main(int(sys.argv[1]) if len(sys.argv) > 1 else 60)
