"""Writes titles.csv and volumes.csv in the current folder, for the depot that runplan is timed on.

The argument is the number of titles. The default of 4,500 makes 1,277,000 volumes.
"""
import collections
import csv
import random
import sys

Title = collections.namedtuple("Title", "name first_year years per_year has_volumes")
GRADES = ["excellent"] * 4 + ["good"] * 11 + ["fair"] * 3 + ["poor"] * 2
MONTHS = "Jan. Feb. Mar. Apr. May June July Aug. Sept. Oct. Nov. Dec.".split()
KINDS = ["Journal of {}", "Annals of {}", "{} Review", "Studies in {}", "{} Quarterly",
         "Bulletin of the Society for {}", "Zeitschrift für {}", "{}, Theory and Practice"]
FIELDS = ["Botany", "Geology", "Public Health", "Economic History", "Linguistics", "Optics"]
BRANCHES = [f"{place} {kind}"
            for place in "Central East West North South Harbor Hillside Riverside Malmö Lakeview".split()
            for kind in ["Branch", "College", "Public Library", "Annex", "Medical", "Law"]]
rng = random.Random(1)


def runs_of(issues):
    firsts = [i for i in issues if i - 1 not in issues]
    lasts = [i for i in issues if i + 1 not in issues]
    return zip(firsts, lasts)


def statement(title, issues, style):
    """Each branch has its own style: captions, a comma, and whether it gives dates."""
    volume_caption, issue_caption, comma, has_dates = style
    parts, current = [], None
    for first, last in runs_of(issues):
        (volume, low), (last_volume, high) = divmod(first, title.per_year), divmod(last, title.per_year)
        year, last_year = title.first_year + volume, title.first_year + last_volume
        date = f" ({year})" if year == last_year else f" ({year}-{last_year})"
        joiner = "/" if last == first + 1 and rng.random() < 0.3 else "-"
        if not title.has_volumes:
            part = f"{'' if parts else 'no.'}{first + 1}" + (f"{joiner}{last + 1}" if last > first else "")
        elif low == 0 and high == title.per_year - 1:
            part = f"{volume_caption}{volume + 1}" + (f"-{last_volume + 1}" if last_volume > volume else "")
            last_volume = None
        else:
            part = f"{low + 1}" if volume == current else f"{volume_caption}{volume + 1}{issue_caption}{low + 1}"
            if last_volume > volume:
                second = volume_caption if issue_caption != ":" else ""
                part += f"-{second}{last_volume + 1}{issue_caption}{high + 1}"
            elif high > low:
                part += f"{joiner}{high + 1}"
                if title.per_year == 12:
                    date = f" ({year}:{MONTHS[low]}-{MONTHS[high]})"
        current = last_volume
        parts.append(part + date * has_dates)
    return comma.join(parts)


STYLES = {branch: (*rng.choice([("v.", ":no.")] * 5 + [("v.", ":")] * 2 + [("Vol. ", " No. ")]),
                   rng.choice([",", ",", ", ", "; "]), rng.random() < 0.3)
          for branch in BRANCHES}
titles, rows = [], []


def add_title(name, years, per_year, branches):
    """Each branch binds a stretch of the run in its own way, and loses the odd issue."""
    title = Title(name, 2020 - years - rng.randrange(20), years, per_year, rng.random() > 0.05)
    titles.append(title)
    total = years * per_year
    for branch in rng.sample(BRANCHES, branches):
        size = rng.choice([4, 6, 6, 8, 12, 12, 18, 24])
        start, stop = rng.randrange(total // 3 + 1), total - rng.randrange(total // 3 + 1)
        if rng.random() < 0.5:
            start -= start % per_year
        for first in range(start, stop, size):
            issues = [i for i in range(first, min(first + size, stop)) if rng.random() > 0.03]
            if issues:
                width = 5 + 3 * len(issues) + rng.choice([0, 1, 2, 3, 4, 0.5, 2.5])
                rows.append([f"3901{len(rows) * 7919 % 10**10:010}", name, branch,
                             statement(title, issues, STYLES[branch]), rng.choice(GRADES), width,
                             "yes" * (rng.random() < 0.01)])


for number in range(int(sys.argv[1]) if len(sys.argv) > 1 else 4500):
    name = f"{rng.choice(KINDS).format(rng.choice(FIELDS))} {number}"
    if number % 1200 == 600:
        add_title(f"Daily Courier {number}", 100, 312, rng.randint(3, 10))
    else:
        per_year = rng.choice([4] * 10 + [6] * 6 + [12] * 6 + [24, 52])
        add_title(name, rng.randint(5, 60), per_year, 60 if number % 200 == 100 else rng.randint(1, 20))

with open("titles.csv", "w", newline="") as file:
    out = csv.writer(file)
    out.writerow(["title", "volumes", "issues"])
    for title in titles:
        out.writerow([title.name, f"v.1-{title.years}", f"no.1-{title.per_year}"] if title.has_volumes
                     else [title.name, "", f"no.1-{title.years * title.per_year}"])
with open("volumes.csv", "w", newline="") as file:
    out = csv.writer(file)
    out.writerow(["barcode", "title", "branch", "holdings", "condition", "width_mm", "keep"])
    rng.shuffle(rows)
    out.writerows(rows)
