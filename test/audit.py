#!/usr/bin/env python3
"""Runs the built program on a made-up depot, and audits all that it prints with plain sets."""
import collections
import csv
import os
import random
import re
import subprocess

Volume = collections.namedtuple("Volume", "title issues grade width keep")
GRADES = ["excellent"] * 4 + ["good"] * 11 + ["fair"] * 3 + ["poor"] * 2
rng = random.Random(1)
patterns = {}  # Each title's number of years, and its number of issues in a year.
extras = collections.defaultdict(list)  # Each title's, in order. They're numbered after its issues.
partners = collections.Counter()  # How many copies of each title they keep.
volumes = {}

# An index has the number 0, and a supplement the first volume 0. So these sort in order.
Extra = collections.namedtuple("Extra", "volume first_volume number")


def add_title(title, years, per_year, branches, sizes=(4, 6, 6, 8, 12, 12, 18, 24)):
    """Each branch binds a stretch of the run in its own way, and loses the odd issue."""
    patterns[title] = (years, per_year)
    total = years * per_year
    for _ in range(branches):
        size = rng.choice(sizes)
        start, stop = rng.randrange(total // 3 + 1), total - rng.randrange(total // 3 + 1)
        for first in range(start, stop, size):
            issues = [i for i in range(first, min(first + size, stop)) if rng.random() > 0.03]
            if issues:
                width = 5 + 3 * len(issues) + rng.randrange(5)
                volume = Volume(title, issues, rng.choice(GRADES), width, rng.random() < 0.01)
                volumes[f"B{len(volumes)}"] = volume


def total_issues(title):
    years, per_year = patterns[title]
    return years * per_year


def add_extras(title):
    """Most are bound in the books that end their volumes, and some on their own or in any book."""
    years, per_year = patterns[title]
    listed = [Extra(v, 0, n + 1) for v in range(1, years + 1) for n in range(rng.choice([0, 1, 1, 3]))]
    listed += {Extra(v, rng.randint(1, v), 0) for v in rng.choices(range(1, years + 1), k=years // 2)}
    extras[title] = sorted(listed)
    books = [volume for volume in volumes.values() if volume.title == title]
    for number, extra in enumerate(extras[title], total_issues(title)):
        for book in books:
            if rng.random() < (0.7 if extra.volume * per_year - 1 in book.issues else 0.0005):
                book.issues.append(number)
        for _ in range(rng.choice([0, 0, 1, 2])):
            volumes[f"B{len(volumes)}"] = Volume(title, [number], rng.choice(GRADES), rng.randint(3, 9), False)


def index_volumes(extra):
    return f"v.{extra.first_volume}" + f"-{extra.volume}" * (extra.first_volume < extra.volume)


def statement(volume):
    """In a title with extras, it may say what's lacking, and add extras to a whole volume."""
    per_year, total = patterns[volume.title][1], total_issues(volume.title)
    issues = [i for i in volume.issues if i < total]
    firsts = [i for i in issues if i - 1 not in issues]
    lasts = [i for i in issues if i + 1 not in issues]
    name = lambda issue: f"v.{issue // per_year + 1}:no.{issue % per_year + 1}"
    parts, whole = [f"{name(first)}-{name(last)}" for first, last in zip(firsts, lasts)], None
    if extras[volume.title] and issues and rng.random() < 0.5:
        first, last = issues[0] // per_year + 1, issues[-1] // per_year + 1
        lacking = [i for i in range((first - 1) * per_year, last * per_year) if i not in issues]
        if first == last:
            parts, whole, lacks = [f"v.{first} (1990)"], first, "no." + ",".join(str(i % per_year + 1) for i in lacking)
        else:
            parts, lacks = [f"v.{first}-{last} (1990-92)"], ", ".join(map(name, lacking))
        parts[0] += f" (lacks {lacks})" * bool(lacking)

    for extra in (extras[volume.title][i - total] for i in volume.issues if i >= total):
        if extra.volume == whole and extra.first_volume in (0, whole):
            parts[0] += rng.choice([" + ", " & "]) + (f"suppl.{extra.number}" if extra.number else "index")
        elif extra.number:
            parts.append(f"v.{extra.volume}{rng.choice([':suppl.', ' Suppl '])}{extra.number}")
        else:
            parts.append(rng.choice(["{} index", "Index {} (1999)"]).format(index_volumes(extra)))
    rng.shuffle(parts)
    parts.sort(key=lambda part: part.startswith("Index"))  # No ordinary issues may follow one of these.
    return ", ".join(parts)


def place(title, issue):
    """What books are listed by."""
    total, per_year = total_issues(title), patterns[title][1]
    return (issue // per_year + 1, -1, issue) if issue < total else extras[title][issue - total]


def expand(title, text):
    """Expands a statement in the form that the program prints."""
    per_year, issues = patterns[title][1], []
    number_of = lambda *extra: total_issues(title) + extras[title].index(tuple(map(int, extra)))
    for part in text.split(", "):
        if found := re.fullmatch(r"v\.(\d+):suppl\.(\d+)(?:-(\d+))?", part):
            issues += range(number_of(found[1], 0, found[2]), number_of(found[1], 0, found[3] or found[2]) + 1)
        elif found := re.fullmatch(r"v\.(\d+)(?:-(\d+))? index", part):
            issues.append(number_of(found[2] or found[1], found[1], 0))
        elif whole := re.fullmatch(r"v\.(\d+)(?:-(\d+))?", part):
            issues += range((int(whole[1]) - 1) * per_year, int(whole[2] or whole[1]) * per_year)
        else:
            year, first, last_year, last = re.fullmatch(
                r"v\.(\d+):no\.(\d+)(?:-(?:v\.(\d+):no\.)?(\d+))?", part).groups()
            start = (int(year) - 1) * per_year + int(first) - 1
            issues += range(start, (int(last_year or year) - 1) * per_year + int(last or first))
    return issues


def write_depot(journals):
    for number in range(journals):
        add_title(f"Journal {number}", rng.randint(5, 60), rng.choice([4, 6, 12]), rng.randint(1, 20))
    add_title("Daily", 100, 312, 6)
    add_title("Weekly", 12, 52, 12, sizes=[13, 26, 52, 104])  # These are too long for short masks.
    for number in range(journals // 5):
        add_title(f"Annals {number}", rng.randint(5, 60), rng.choice([4, 6, 12]), rng.randint(1, 20))
        add_extras(f"Annals {number}")

    with open("titles.csv", "w", newline="") as file:
        out = csv.writer(file)
        out.writerow(["title", "volumes", "issues"])
        for title, (years, per_year) in patterns.items():
            out.writerow([title, f"v.1-{years}", f"no.1-{per_year}"])
            supplements = {extra.volume: extra.number for extra in extras[title] if extra.number}
            rows = [[title, f"v.{volume}", f"suppl.1-{count}"] for volume, count in supplements.items()]
            rows += [[title, index_volumes(extra), "index"] for extra in extras[title] if not extra.number]
            out.writerows(rng.sample(rows, len(rows)))
    with open("volumes.csv", "w", newline="") as file:
        out = csv.writer(file)
        out.writerow(["barcode", "title", "holdings", "condition", "width_mm", "keep"])
        for barcode, v in rng.sample(list(volumes.items()), len(volumes)):
            out.writerow([barcode, v.title, statement(v), v.grade, v.width, "yes" * v.keep])


def add_partners():
    """Gives titles.csv the column. Partners keep fewer copies than are required, as many or more."""
    for title in patterns:
        partners[title] = rng.choice([0, 0, 1, 1, 2, 3, 4, 5, 99])
    with open("titles.csv", newline="") as file:
        header, *rows = csv.reader(file)
    with open("titles.csv", "w", newline="") as file:
        out = csv.writer(file)
        out.writerow(header + ["partner_copies"])
        out.writerows(row + [partners[row[0]] or rng.choice(["", "0"])] for row in rows)


def run(command, *options):
    arguments = [os.environ["PROGRAM"], command, "titles.csv", "volumes.csv", *options]
    return subprocess.run(arguments, check=True, stdout=subprocess.PIPE, text=True).stdout


def is_sound(barcode):
    return volumes[barcode].grade in ("excellent", "good")


def listed_issues(title, section, heading):
    text = re.search(rf"  {heading}: (.*)", section)[1]
    return [] if text == "none" else expand(title, text.split(" (")[0])


def audit_plan(holders, copies):
    _, *sections, totals = run("plan", "--copies", str(copies)).split("\n\n")
    assert [section.split("\n")[0] for section in sections] == list(patterns)

    freed, withdrawals = 0, []
    for title, section in zip(patterns, sections):
        covers = {}
        for verb, barcode, text in re.findall(r"(Withdraw|covered by) (\w+) \[(.*)\]", section):
            assert expand(title, text) == volumes[barcode].issues and volumes[barcode].title == title
            if verb == "Withdraw":
                assert barcode not in covers and not volumes[barcode].keep
                named = covers[barcode] = set()
            else:
                named.add(barcode)

        for barcode, named in covers.items():
            assert all(is_sound(cover) and cover not in covers for cover in named), barcode
            for issue in volumes[barcode].issues:
                ours = len(named.intersection(holders[title][issue]))
                assert ours >= 1 and ours + partners[title] >= copies, barcode

        places = [[place(title, issue) for issue in volumes[barcode].issues] for barcode in covers]
        assert places == sorted(places, key=lambda each: (min(each), max(each))), title

        withdrawals += covers.items()
        width = sum(volumes[barcode].width for barcode in covers)
        assert f"Shelf space freed: {width:,} mm of" in section
        freed += width

        held = list(enumerate(holders[title]))
        assert listed_issues(title, section, "Held by nobody") == [i for i, by in held if not by]
        short = [i for i, by in held if by and sum(map(is_sound, by)) + partners[title] < copies]
        assert listed_issues(title, section, "Short of sound copies") == short

    total = sum(volume.width for volume in volumes.values())
    assert f"Shelf space freed: {freed:,} mm of {total:,} mm" in totals
    assert f"Withdrawn: {len(withdrawals):,} of {len(volumes):,} volumes" in totals

    held = [(title, by) for title in holders for by in holders[title] if by]
    unheld = sum(map(len, holders.values())) - len(held)
    assert f"Held by nobody: {unheld:,} issues" in totals
    short = sum(sum(map(is_sound, by)) + partners[title] < copies for title, by in held)
    assert f"Short of sound copies: {short:,} issues" in totals
    return withdrawals


def sections_of(copies):
    """The lines under each title's name."""
    _, *sections, _ = run("plan", "--copies", str(copies)).split("\n\n")
    return {name: lines for name, *lines in map(str.splitlines, sections)}


def audit_partners(alone, copies):
    """Each title gets the plan that fewer copies gave it when no title had partners."""
    for title, lines in sections_of(copies).items():
        kept = partners[title]
        if kept:
            assert lines.pop(0) == f"  Kept by partners: {kept} {'copy' if kept == 1 else 'copies'}", title
        if kept < copies:
            assert lines == alone[copies - kept][title], title
        else:
            assert lines == alone[1][title][:-1] + ["  Short of sound copies: none"], title


def audit_withdrawal_list(withdrawals, copies):
    rows = list(csv.DictReader(run("plan", "--copies", str(copies), "--csv").splitlines()))
    assert [(row["barcode"], set(row["covered_by"].split(" + "))) for row in rows] == withdrawals
    for row in rows:
        found = (row["title"], expand(row["title"], row["holdings"]), row["condition"], float(row["width_mm"]))
        assert found == volumes[row["barcode"]][:4], row


def relation(own, other):
    return "same" if own == other else "contains" if own > other else "within" if own < other else "overlaps"


def audit_comparison(holders):
    shared = collections.Counter(
        (a, b) for title in holders.values() for by in title for a in by for b in by if a < b)
    for row in csv.DictReader(run("compare").splitlines()):
        assert shared.pop(tuple(sorted([row["volume"], row["other"]]))) == int(row["shared"]), row
        own, other = (set(volumes[row[column]].issues) for column in ("volume", "other"))
        assert row["title"] == volumes[row["volume"]].title and row["relation"] == relation(own, other), row
        assert (int(row["volume_issues"]), int(row["other_issues"])) == (len(own), len(other)), row
    assert not shared


write_depot(100)
holders = {title: [[] for _ in range(total_issues(title) + len(extras[title]))] for title in patterns}
for barcode, volume in volumes.items():
    for issue in volume.issues:
        holders[volume.title][issue].append(barcode)

audit_comparison(holders)
for copies in (1, 2, 3, 4, 5):
    audit_withdrawal_list(audit_plan(holders, copies), copies)

alone, compared = {copies: sections_of(copies) for copies in range(1, 7)}, run("compare")
add_partners()
assert run("compare") == compared
for copies in (1, 3, 6):
    audit_withdrawal_list(audit_plan(holders, copies), copies)
    audit_partners(alone, copies)
