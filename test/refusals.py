#!/usr/bin/env python3
"""Puts each record that could cost an only copy at the start of a large file, at its end, and where
the fast reader cuts it into blocks and pieces.
"""
import concurrent.futures
import os
import subprocess

HEADER = "barcode,title,branch,holdings,condition,width_mm\n"
ROWS = [f"{number:08},Botany,East,v.{number % 5 + 1}:no.{number % 9 + 1},good,40\n" for number in range(60_000)]
CUTS = [0xFF80, 1 << 20, 1 << 21]
BAD_ROWS = [
    ('B2,Botany,",v.2,good,40\nB3,Botany,",v.3,good,40\n', "ditto mark"),
    ('B2,Botany,",v.2,good,40\n' + "B,Botany,,v.1,good,40\n" * 4000 + 'B3,Botany,",v.3,good,40\n', "ditto mark"),
    ('B2,Botany,"""",v.2,good,40\n', "branch: it looks like a ditto mark"),
    ('B2,"""",East,v.2,good,40\n', "title: it looks like a ditto mark"),
    ("',Botany,East,v.2,good,40\n", "barcode: it looks like a ditto mark"),
    ("00000007.0,Botany,East,v.2,good,40\n", "import barcodes as text"),
    ("3.90150E+13,Botany,East,v.2,good,40\n", "import barcodes as text"),
    ("'00000007,Botany,East,v.2,good,40\n", "import barcodes as text"),
    ("B2,Botany,East,v.5-7,good,40\n", "passes over v.6"),
    ("B2,Botany,East,v.3:no.1/5,good,40\n", "use a hyphen"),
    ('B2,Botany,East,"index v.1-5, v.7-9",good,40\n', "write index before each"),
    ('B2,Botany,East,"v.3, 1-5 (1990)",good,40\n', "write v. or no."),
    ("B2,Botany,East,v.3:no.1-4;4-6,good,40\n", "write v. or no."),
    ("B2,Botany,East,v.3 (lacks no.7;2),good,40\n", "write v. or no."),
]


def run(command):
    arguments = [os.environ["PROGRAM"], *command, "titles.csv", "volumes.csv"]
    return subprocess.run(arguments, capture_output=True, text=True)


def expect_refused(rows, line, words, header=HEADER):
    with open("volumes.csv", "w") as file:
        file.write(header + "".join(rows))
    with concurrent.futures.ThreadPoolExecutor() as pool:
        runs = pool.map(run, (["plan", "--copies", "1"], ["compare"]))
    for ran in runs:
        assert (ran.returncode, ran.stdout, ran.stderr.count("\n")) == (1, "", 1), (line, words, ran.stderr)
        assert f"volumes.csv:{line}: " in ran.stderr and words in ran.stderr, (line, words, ran.stderr)


with open("titles.csv", "w") as file:
    file.write("title,volumes,issues\nBotany,v.1-5,no.1-12\nBotany,v.7-9,no.1-12\nBotany,v.1-5,index\n")

near_cuts = [(cut - len(HEADER)) // len(ROWS[0]) + step for cut in CUTS for step in (-1, 0, 1)]
for at in [0, *near_cuts, len(ROWS)]:
    for bad, words in BAD_ROWS:
        expect_refused([*ROWS[:at], bad, *ROWS[at:]], at + 2, words)

    # Whichever of the two comes second is the one that's refused.
    expect_refused([*ROWS[:at], "7,Botany,East,v.1,good,40\n", *ROWS[at:]], max(at, 8) + 2, "is already on line")

expect_refused(ROWS, 1, "Keep?", HEADER.replace("branch", "Keep?"))
