#!/usr/bin/env python3
"""Fills a folder with a fleet to time `hull` on: 40 ships, each with five years of minutes.

It takes a few minutes and 6 GB. The ships share four simulated voyages, and differ in their curves,
their ports and the way that their logs were exported. review.py runs them.
"""
import datetime
import itertools
import json
import multiprocessing
import pathlib
import random
import subprocess
import sys

EXAMPLE = pathlib.Path(__file__).resolve().parent.parent / "example"
CLEANINGS = ["2021-12-20", "2023-01-15", "2024-02-03", "2025-01-06", "2026-02-16"]
SHIPS, VOYAGES = 40, 4
NOTES = ["", "", "", "at sea", '"rain, fog"', "São Luís"]


def voyage(seed):
    command = [sys.executable, EXAMPLE / "make_log.py", "--seed", str(seed)]
    command += ["--first-day", "2022-01-08", "--cleanings", *CLEANINGS]
    return subprocess.run(command, check=True, capture_output=True, text=True).stdout.splitlines()


def joined(rng, lines):
    """Each monthly export repeats the end of the last, and one month is in the wrong place."""
    months = [list(month) for _, month in itertools.groupby(lines, lambda line: line[:7])]
    exports = months[:1]
    for before, month in zip(months, months[1:]):
        exports.append(before[-rng.choice([1, 5, 30, 60, 180, 1440]):] + month)
    exports.insert(rng.randrange(len(exports)), exports.pop(rng.randrange(len(exports))))
    return [line for export in exports for line in export]


def widened(rng, lines):
    """Adds five columns, and quotes each time as it is in Singapore."""
    more = [
        f"{rng.uniform(60, 95):.1f},{rng.randrange(360)},{rng.uniform(-60, 60):.4f},"
        f"{rng.uniform(-180, 180):.4f},{rng.choice(NOTES)}"
        for _ in range(10_007)
    ]
    for index, line in enumerate(lines):
        local = datetime.datetime.fromisoformat(line[:19]) + datetime.timedelta(hours=8)
        yield f'"{local.isoformat()}+08:00"{line[20:]},{more[index % len(more)]}'


def ship_file(number):
    ship = json.loads((EXAMPLE / "ship.json").read_text())
    light, laden = ship["curves"]
    count = 2 + number % 3
    for step in range(1, count - 1):
        draft = 7 + 6.5 * step / (count - 1)
        scale = (draft / 13.5) ** 0.535
        points = [{**point, "power_kw": round(point["power_kw"] * scale)} for point in laden["points"]]
        ship["curves"].insert(step, {"draft_m": round(draft, 1), "points": points})
    return {**ship, "name": f"Carrier {number}", "cleanings": CLEANINGS}


def plan_file(rng):
    plan = json.loads((EXAMPLE / "plan.json").read_text())
    plan["ports"] = [
        {
            "name": f"Port {call + 1}",
            "date": str(datetime.date(2027, 1, 12) + datetime.timedelta(17 * call)),
            "cleaning_usd": 1000 * rng.randint(25, 95),
        }
        for call in range(12)
    ]
    return plan


def write_ships(folder, seed):
    usual_header, *usual_lines = voyage(seed)
    for number in range(seed * SHIPS // VOYAGES, (seed + 1) * SHIPS // VOYAGES):
        rng = random.Random(number)
        header, lines = usual_header, usual_lines
        # Each kind of log gets its share of the audits, which are every fourth run.
        kind = (number + number // 4) % 4
        if kind % 2 == 1:
            lines = joined(rng, lines)
        if kind == 2 + number // 20:
            header, lines = f"{header},rpm,heading,lat,lon,note", widened(rng, lines)
        (folder / f"{number}.csv").write_text("\n".join([header, *lines, ""]), encoding="utf-8")
        (folder / f"{number}.ship.json").write_text(json.dumps(ship_file(number)))
        (folder / f"{number}.plan.json").write_text(json.dumps(plan_file(rng)))


if __name__ == "__main__":
    fleet = pathlib.Path(sys.argv[1])
    fleet.mkdir(parents=True, exist_ok=True)
    with multiprocessing.Pool() as pool:
        pool.starmap(write_ships, [(fleet, seed) for seed in range(VOYAGES)])
