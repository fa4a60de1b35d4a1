#!/usr/bin/env python3
"""Runs the built program on a made-up depot, and audits all that it prints with plain sets.

With a number as its argument, it only writes titles.csv and volumes.csv, with that many journals.
"""
import collections
import csv
import os
import random
import re
import subprocess
import sys

Volume = collections.namedtuple("Volume", "title issues grade width keep")
GRADES = ["excellent"] * 4 + ["good"] * 11 + ["fair"] * 3 + ["poor"] * 2
rng = random.Random(1)
patterns = {}  # Each title's number of years, and its number of issues in a year.
volumes = {}


def add_title(title, years, per_year, branches, sizes=(4, 6, 6, 8, 12, 12, 18, 24)):
    """Each branch binds a stretch of the run in its own way, and loses the odd issue."""
    patterns[title] = (years, per_year)
    total = years * per_year
    for _ in range(branches):
        size = rng.choice(sizes)
        start, stop = rng.randrange(total // 3 + 1), total - rng.randrange(total // 3 + 1)
        for first in range(start, stop, size):
            issues = [i for i in range(first, min(first + size, stop)) if rng.random() > 0.03]
            if issues:
                width = 5 + 3 * len(issues) + rng.randrange(5)
                volume = Volume(title, issues, rng.choice(GRADES), width, rng.random() < 0.01)
                volumes[f"B{len(volumes)}"] = volume


def statement(volume):
    per_year = patterns[volume.title][1]
    firsts = [i for i in volume.issues if i - 1 not in volume.issues]
    lasts = [i for i in volume.issues if i + 1 not in volume.issues]
    name = lambda issue: f"v.{issue // per_year + 1}:no.{issue % per_year + 1}"
    return ", ".join(f"{name(first)}-{name(last)}" for first, last in zip(firsts, lasts))


def expand(title, text):
    """Expands a statement in the form that the program prints."""
    per_year, issues = patterns[title][1], []
    for part in text.split(", "):
        if whole := re.fullmatch(r"v\.(\d+)(?:-(\d+))?", part):
            issues += range((int(whole[1]) - 1) * per_year, int(whole[2] or whole[1]) * per_year)
        else:
            year, first, last_year, last = re.fullmatch(
                r"v\.(\d+):no\.(\d+)(?:-(?:v\.(\d+):no\.)?(\d+))?", part).groups()
            start = (int(year) - 1) * per_year + int(first) - 1
            issues += range(start, (int(last_year or year) - 1) * per_year + int(last or first))
    return issues


def write_depot(journals):
    for number in range(journals):
        add_title(f"Journal {number}", rng.randint(5, 60), rng.choice([4, 6, 12]), rng.randint(1, 20))
    add_title("Daily", 100, 312, 6)
    add_title("Weekly", 12, 52, 12, sizes=[13, 26, 52, 104])  # These are too long for short masks.

    with open("titles.csv", "w", newline="") as file:
        out = csv.writer(file)
        out.writerow(["title", "volumes", "issues"])
        for title, (years, per_year) in patterns.items():
            out.writerow([title, f"v.1-{years}", f"no.1-{per_year}"])
    with open("volumes.csv", "w", newline="") as file:
        out = csv.writer(file)
        out.writerow(["barcode", "title", "holdings", "condition", "width_mm", "keep"])
        for barcode, v in rng.sample(list(volumes.items()), len(volumes)):
            out.writerow([barcode, v.title, statement(v), v.grade, v.width, "yes" * v.keep])


def run(command, *options):
    arguments = [os.environ["PROGRAM"], command, "titles.csv", "volumes.csv", *options]
    return subprocess.run(arguments, check=True, stdout=subprocess.PIPE, text=True).stdout


def is_sound(barcode):
    return volumes[barcode].grade in ("excellent", "good")


def listed_issues(title, section, heading):
    text = re.search(rf"  {heading}: (.*)", section)[1]
    return [] if text == "none" else expand(title, text.split(" (")[0])


def audit_plan(holders, copies):
    _, *sections, totals = run("plan", "--copies", str(copies)).split("\n\n")
    assert [section.split("\n")[0] for section in sections] == list(patterns)

    freed, withdrawals = 0, []
    for title, section in zip(patterns, sections):
        covers = {}
        for verb, barcode, text in re.findall(r"(Withdraw|covered by) (\w+) \[(.*)\]", section):
            assert expand(title, text) == volumes[barcode].issues and volumes[barcode].title == title
            if verb == "Withdraw":
                assert barcode not in covers and not volumes[barcode].keep
                named = covers[barcode] = set()
            else:
                named.add(barcode)

        for barcode, named in covers.items():
            assert all(is_sound(cover) and cover not in covers for cover in named), barcode
            for issue in volumes[barcode].issues:
                assert len(named.intersection(holders[title][issue])) >= copies, barcode

        withdrawals += covers.items()
        width = sum(volumes[barcode].width for barcode in covers)
        assert f"Shelf space freed: {width:,} mm of" in section
        freed += width

        held = list(enumerate(holders[title]))
        assert listed_issues(title, section, "Held by nobody") == [i for i, by in held if not by]
        short = [i for i, by in held if by and sum(map(is_sound, by)) < copies]
        assert listed_issues(title, section, "Short of sound copies") == short

    total = sum(volume.width for volume in volumes.values())
    assert f"Shelf space freed: {freed:,} mm of {total:,} mm" in totals
    assert f"Withdrawn: {len(withdrawals):,} of {len(volumes):,} volumes" in totals

    held = [by for title in holders.values() for by in title if by]
    unheld = sum(map(len, holders.values())) - len(held)
    assert f"Held by nobody: {unheld:,} issues" in totals
    short = sum(sum(map(is_sound, by)) < copies for by in held)
    assert f"Short of sound copies: {short:,} issues" in totals
    return withdrawals


def audit_withdrawal_list(withdrawals, copies):
    rows = list(csv.DictReader(run("plan", "--copies", str(copies), "--csv").splitlines()))
    assert [(row["barcode"], set(row["covered_by"].split(" + "))) for row in rows] == withdrawals
    for row in rows:
        found = (row["title"], expand(row["title"], row["holdings"]), row["condition"], float(row["width_mm"]))
        assert found == volumes[row["barcode"]][:4], row


def relation(own, other):
    return "same" if own == other else "contains" if own > other else "within" if own < other else "overlaps"


def audit_comparison(holders):
    shared = collections.Counter(
        (a, b) for title in holders.values() for by in title for a in by for b in by if a < b)
    for row in csv.DictReader(run("compare").splitlines()):
        assert shared.pop(tuple(sorted([row["volume"], row["other"]]))) == int(row["shared"]), row
        own, other = (set(volumes[row[column]].issues) for column in ("volume", "other"))
        assert row["title"] == volumes[row["volume"]].title and row["relation"] == relation(own, other), row
        assert (int(row["volume_issues"]), int(row["other_issues"])) == (len(own), len(other)), row
    assert not shared


if len(sys.argv) > 1:
    write_depot(int(sys.argv[1]))
else:
    write_depot(100)
    holders = {title: [[] for _ in range(y * n)] for title, (y, n) in patterns.items()}
    for barcode, volume in volumes.items():
        for issue in volume.issues:
            holders[volume.title][issue].append(barcode)

    audit_comparison(holders)
    for copies in (1, 2, 3, 4, 5):
        audit_withdrawal_list(audit_plan(holders, copies), copies)
