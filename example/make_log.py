#!/usr/bin/env python3
"""Prints two years of made-up readings for the ship in ship.json, up to 2027-01-07.

The hull fouls at a known rate, and the weather, the cargo and the sensors do their best to hide it.
Its winds and waves don't follow quite the formulas that `hull` uses, as a real sea's wouldn't.
"""
import argparse
import datetime
import math
import random

KNOT = 1852 / 3600
FIRST_DAY = datetime.date(2025, 1, 1)
LAST_DAY = datetime.date(2027, 1, 7)
CLEANINGS = [datetime.date(2023, 9, 1), datetime.date(2025, 1, 6), datetime.date(2026, 2, 16)]


def clean_kw(knots, draft):
    return 4590 * (knots / 11) ** 3 * (1 + 0.0035 * (knots - 9) ** 2) / 1.014 * (draft / 13.5) ** 0.535


def weather_kw(knots, draft, wind, off_bow):
    """Returns the added power, and the wind's speed and angle as they're felt on board."""
    speed = knots * KNOT
    ahead, abeam = wind * math.cos(off_bow) + speed, wind * math.sin(off_bow)
    felt = math.hypot(ahead, abeam)
    air = 0.55 * (640 + 32.26 * (13.5 - draft)) * (felt * ahead - speed * speed)
    waves = 8.0 * wind**4 * max(math.cos(off_bow), 0) ** 1.5
    return (air + waves) * speed / 700, felt / KNOT, math.degrees(math.atan2(abeam, ahead))


def schedule(rng, first_day, always_laden_from):
    """Yields each day, the speed that's ordered and the draft."""
    day, laden = first_day, False
    while True:
        laden = not laden or day >= always_laden_from
        draft = rng.uniform(12.4, 13.6) if laden else rng.uniform(7.0, 7.8)
        for knots in [rng.uniform(10.5, 13.5)] * rng.randint(12, 24) + [0] * rng.randint(4, 9):
            if day > LAST_DAY:
                return
            yield day, knots, draft
            day += datetime.timedelta(1)


def main():
    parser = argparse.ArgumentParser(description=__doc__)
    parser.add_argument("--growth", type=float, default=1.2, help="percent of power in 30 days")
    parser.add_argument("--hard-winter", action="store_true", help="end laden, in head winds")
    parser.add_argument("--first-day", type=datetime.date.fromisoformat, default=FIRST_DAY)
    parser.add_argument("--cleanings", type=datetime.date.fromisoformat, default=CLEANINGS, nargs="+")
    parser.add_argument("--seed", type=int, default=1)
    options = parser.parse_args()
    winter = datetime.date(2026, 9, 1) if options.hard_winter else datetime.date.max

    rng = random.Random(options.seed)
    knots, wind, off_bow, unexplained = 0.0, 6.0, 0.0, 0.0
    print("time,speed_kn,power_kw,wind_kn,wind_deg,draft_m")
    for day, ordered, draft in schedule(rng, options.first_day, winter):
        fouling = options.growth / 3000 * min((day - c).days for c in options.cleanings if c <= day)
        unexplained = 0.6 * unexplained + rng.gauss(0, 0.015)
        usual_wind = rng.weibullvariate(8.5 if day >= winter else 7.0, 2.2)
        slowdown = rng.randrange(3000)
        stuck = rng.randrange(40_000)
        for minute in range(1440):
            wanted = ordered * 0.7 if slowdown <= minute < slowdown + 45 else ordered
            knots += min(max(wanted - knots, -0.25), 0.15)
            wind = abs(wind + 0.004 * (usual_wind - wind) + rng.gauss(0, 0.05))
            off_bow = off_bow * (0.997 if day >= winter else 1) + rng.gauss(0, 0.025)
            added, felt, angle = weather_kw(knots, draft, wind, off_bow)
            power = max(clean_kw(knots, draft) * (1 + fouling + unexplained) + added, 0)
            cells = [
                f"{day}T{minute // 60:02}:{minute % 60:02}:00Z",
                f"{knots + rng.gauss(0, 0.06):.2f}",
                f"{power * rng.gauss(1, 0.012):.0f}",
                "7.7" if stuck <= minute else f"{abs(felt + rng.gauss(0, 0.6)):.1f}",
                f"{(angle + rng.gauss(0, 3)) % 360:.0f}",
                f"{draft:.2f}",
            ]
            fault = rng.randrange(2000)
            if fault < 5:
                cells[1 + fault] = rng.choice(["", "NaN", "-999"])
            print(",".join(cells[:3] if fault == 5 else cells))


main()
