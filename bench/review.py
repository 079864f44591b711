#!/usr/bin/env python3
"""Times builds of `hull` on the fleet that make_fleet.py made, and checks that they write the same.

    python3 bench/review.py FOLDER PROGRAM...
"""
import collections
import hashlib
import pathlib
import subprocess
import sys
import time

SHIPS = 40


def run(program, fleet, number):
    """Returns the seconds that one ship took, and a digest of its report and any audit."""
    command = [program, *(fleet / f"{number}.{end}" for end in ["ship.json", "csv", "plan.json"])]
    command += ["--today", "2027-01-08"]
    audit = fleet / "audit.csv"
    if number % 4 == 3:
        command += ["--audit", audit]

    start = time.perf_counter()
    written = subprocess.run(command, check=True, stdout=subprocess.PIPE).stdout
    seconds = time.perf_counter() - start
    if audit.exists():
        written += audit.read_bytes()
        audit.unlink()
    return seconds, hashlib.sha256(written).digest()


def kind_of(fleet, number):
    with open(fleet / f"{number}.csv", "rb") as log:
        is_wide = log.readline().count(b",") > 5
    return ("wide" if is_wide else "usual") + (" with audit" if number % 4 == 3 else "")


def main():
    fleet, programs = pathlib.Path(sys.argv[1]), sys.argv[2:]
    times = {program: collections.defaultdict(list) for program in programs}
    for number in range(SHIPS):
        results = {program: run(program, fleet, number) for program in programs}
        if len({digest for _, digest in results.values()}) > 1:
            sys.exit(f"the programs differ on ship {number}")
        for program, (seconds, _) in results.items():
            times[program][kind_of(fleet, number)].append(seconds)

    for program, kinds in times.items():
        means = [f"{kind} {1000 * sum(each) / len(each):.1f} ms" for kind, each in sorted(kinds.items())]
        print(f"{program}: {sum(map(sum, kinds.values())):.2f} s ({', '.join(means)})")


main()
