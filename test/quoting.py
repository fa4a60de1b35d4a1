#!/usr/bin/env python3
"""Checks that CSV which is written directly is just what the CSV writer would have written.

Each depot is run twice, once with a change that sends every row through the writer. The barcodes
are every short one, so a rule of the writer's that nobody knew of shows up here.
"""
import collections
import csv
import itertools
import os
import re
import string
import subprocess

ALL = string.ascii_letters + string.digits + string.punctuation + " "
NEARLY_SIMPLE = string.ascii_letters + string.digits + " -./:_"
WORDS = "TRUE false NULL sep NaN Infinity 1e10 1E-5 2027-01-08 1/2/2027 12:30:00 MAR12 0012345".split()

# Ditto marks and rewritten numbers are bad records, so they're never printed.
REFUSED = re.compile(r"""["']+|\d+\.0+|'\d+""")


def spellings(alphabet, sizes):
    return ["".join(each) for size in sizes for each in itertools.product(alphabet, repeat=size)]


def barcode_lists():
    """A depot can't have two barcodes that differ only in case, spaces or leading zeros, so those go in
    different lists."""
    barcodes = spellings(ALL, [1, 2]) + spellings(NEARLY_SIMPLE, [3]) + spellings("aE1 -./:", [4, 5])
    barcodes += WORDS + ["7" * size + end for size in range(6, 34) for end in ["", "-1", " -1"]]
    lists, seen = collections.defaultdict(list), collections.Counter()
    for barcode in dict.fromkeys(barcodes):
        if barcode == barcode.strip() and not REFUSED.fullmatch(barcode.replace(" ", "")):
            key = barcode.lower().replace(" ", "").lstrip("0")
            lists[seen[key]].append(barcode)
            seen[key] += 1

    # A depot has whole titles of two or three volumes, and would leave out any that were left over.
    return [each + [f"filler{at}" for at in range(-len(each) % 6)] for each in lists.values()]


def run(volumes, *command):
    titles = dict.fromkeys(row[1] for row in volumes)
    with open("titles.csv", "w", newline="") as file:
        csv.writer(file).writerows([["title", "volumes", "issues"], *([t, "", "no.1-2"] for t in titles)])
    with open("volumes.csv", "w", newline="") as file:
        csv.writer(file).writerows([["barcode", "title", "holdings", "condition", "width_mm"], *volumes])
    arguments = [os.environ["PROGRAM"], *command, "titles.csv", "volumes.csv"]
    return subprocess.run(arguments, check=True, stdout=subprocess.PIPE, text=True).stdout


def expect_same(direct, through_writer):
    for row, expected in itertools.zip_longest(direct.splitlines(), through_writer.splitlines()):
        assert row == expected, (row, expected)


def depot(barcodes, size, withdrawn, width):
    """Each title has `size` copies of one issue, of which one is poor."""
    return [[barcode, f"T{at // size}", "no.1", "poor" if at % size == withdrawn else "good", width]
            for at, barcode in enumerate(barcodes[:len(barcodes) // size * size])]


for barcodes in barcode_lists():
    # Every barcode is withdrawn, and is a cover both alone and with another.
    for size, withdrawn in [(2, 0), (2, 1), (3, 0), (3, 1)]:
        command = ["plan", "--csv", "--copies", str(size - 1)]
        direct = run(depot(barcodes, size, withdrawn, 9), *command)
        assert direct.count("\n") == 1 + len(barcodes) // size

        # A width of ten meters is left to the writer.
        wide = run(depot(barcodes, size, withdrawn, 10009), *command)
        expect_same(direct, wide.replace("10009.0", "9.0"))

    # So is the comparison of a title that has an odd barcode, even if that one is in no pair.
    volumes = depot(barcodes, 3, 0, 9)
    odd = [[f"é{title}", title, "no.2", "good", 9] for _, title, *_ in volumes[::3]]
    direct = run(volumes, "compare")
    assert direct.count("\n") == 1 + len(volumes)
    expect_same(direct, run(volumes + odd, "compare"))
