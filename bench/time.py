"""Times builds of runplan on titles.csv and volumes.csv in the current folder.

Its arguments are the builds. For each command it prints the median time, CPU time and peak memory,
with the output thrown away, and stops if two builds don't print the same.
"""
import os
import statistics
import subprocess
import sys
import time

RUNS = int(os.environ.get("RUNS", 7))
COMMANDS = [f"plan -c {n}{form}" for form in ("", " --csv") for n in (1, 2, 3)] + ["compare"]


def measure(arguments):
    start = time.perf_counter()
    program = subprocess.Popen(arguments, stdout=subprocess.DEVNULL)
    _, status, usage = os.wait4(program.pid, 0)
    assert status == 0, arguments
    seconds = time.perf_counter() - start
    return seconds * 1000, (usage.ru_utime + usage.ru_stime) * 1000, usage.ru_maxrss / 1024


def checksum(arguments):
    with subprocess.Popen(arguments, stdout=subprocess.PIPE) as program:
        return subprocess.check_output("cksum", stdin=program.stdout)


for command in COMMANDS:
    builds = [[build, *command.split(), "titles.csv", "volumes.csv"] for build in sys.argv[1:]]
    assert len(builds) == 1 or len({checksum(build) for build in builds}) == 1, command
    rounds = [[measure(build) for build in builds] for _ in range(RUNS)]
    cells = ["{:6.0f} ms {:6.0f} ms of CPU {:4.0f} MB".format(*map(statistics.median, zip(*runs)))
             for runs in zip(*rounds)]
    print(f"{command:16}", " | ".join(cells), flush=True)
