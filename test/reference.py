#!/usr/bin/env python3
"""Compares the built program's whole report with exact arithmetic over every state, for random
stations whose probabilities go far below what a double can hold."""
import decimal
import itertools
import math
import os
import random
import re
import subprocess
from decimal import Decimal
from fractions import Fraction

decimal.getcontext().prec = 300
HOURS = {"h": 1, "d": 24, "w": 168, "mo": 730, "y": 8760}


def random_part(rng):
    """Returns a part's text and its probability."""
    number = f"{rng.randint(1, 99)}e-{rng.choice([3, 4, 6, 12, 20, 150, 200])}"
    kind = rng.randrange(10)
    if kind == 0:
        certainty = rng.randrange(2)
        return f"chance {certainty}", Fraction(certainty)
    if kind < 5:
        demands = rng.choice([1, 2, 30])
        return f"chance {number}, {demands} demands", Fraction(1 - (1 - Decimal(number)) ** demands)
    length = rng.randint(1, 9)
    unit, per = sorted(rng.choices(list(HOURS), k=2), key=HOURS.get)
    hazard = Decimal(number) * length * HOURS[unit] / HOURS[per]
    return f"rate {number}/{per}, tested every {length}{unit}", Fraction(1 - (-hazard).exp())


def random_gate(rng, names, required):
    """Returns a gate's text, and how many of which inputs it needs."""
    others = [name for name in names if name not in required]
    inputs = required + rng.sample(others, rng.randint(0 if required else 1, min(3, len(others))))
    rng.shuffle(inputs)
    needed = rng.randint(1, len(inputs))
    word = {1: "any", len(inputs): "all"}.get(needed, needed)
    return f"{word} of {', '.join(inputs)}", (needed, inputs)


def is_part(definition):
    return isinstance(definition[1], Fraction)


def written(definitions):
    return "".join(f"{'part' if is_part(d) else 'gate'} {n} = {d[0]}\n" for n, d in definitions.items())


def random_station(rng):
    design = {f"p{i}": random_part(rng) for i in range(rng.randint(1, 5))}
    unused = list(design)
    for name in [f"g{i}" for i in range(rng.randrange(4))] + ["stopped"]:
        design[name] = random_gate(rng, list(design), unused if name == "stopped" else [])
        unused = [n for n in unused if n not in design[name][1][1]] + [name]

    upgrades = {}
    for title in ["A", "B", "C"]:
        target = rng.choice(list(design))
        if rng.random() < 0.5:
            upgrades[title] = {target: random_part(rng)}
        else:
            earlier = list(design)[: list(design).index(target)]
            upgrades[title] = {target: random_gate(rng, earlier, ["new"]), "new": random_part(rng)}
    return design, upgrades


def occurs(design, name, failed):
    if is_part(design[name]):
        return name in failed
    needed, inputs = design[name][1]
    return sum(occurs(design, each, failed) for each in inputs) >= needed


def solve(design):
    """Returns the probability of stopping, and the minimal cuts."""
    parts = {name: d[1] for name, d in design.items() if is_part(d)}
    states = [set(s) for n in range(len(parts) + 1) for s in itertools.combinations(parts, n)]
    cuts = [state for state in states if occurs(design, "stopped", state)]
    total = sum(math.prod(p if name in cut else 1 - p for name, p in parts.items()) for cut in cuts)
    return total, [cut for cut in cuts if not any(other < cut for other in cuts)]


def check_number(text, exact):
    """The text has to be right to half of its last digit. Only 0 may be written as 0."""
    if exact == 0:
        assert text == "0", text
    else:
        last_digit = Fraction(10) ** (int(text.split("e")[1]) - 3)
        assert abs(Fraction(text) - exact) <= last_digit * Fraction(50001, 100000), text


def check_descending(values):
    assert all(b - a <= abs(a) / 10**9 for a, b in zip(values, values[1:]))


def check_report(report, design, upgrades):
    headline, listing, ranking = [section.splitlines() for section in report.split("\n\n")]
    probability, cuts = solve(design)
    check_number(headline[0].split()[4], probability)

    rows = [re.split(r"  +", line.strip()) for line in listing[2:]]
    listed = [row[2].split(", ") for row in rows]
    chances = [math.prod(design[name][1] for name in cut) for cut in listed]
    assert f"(all {len(cuts)})" in listing[0]
    assert sorted(listed) == sorted(sorted(cut) for cut in cuts)
    assert [int(row[0]) for row in rows] == [len(cut) for cut in listed] == sorted(map(len, cuts))
    for row, chance in zip(rows, chances):
        check_number(row[1], chance)
    for size in set(map(len, cuts)):
        check_descending([chance for cut, chance in zip(listed, chances) if len(cut) == size])

    rows = [re.split(r"  +", line.strip()) for line in ranking[2:]]
    assert sorted(row[3] for row in rows) == sorted(upgrades)
    savings = []
    for _, after, change, title in rows:
        upgraded, _ = solve(design | upgrades[title])
        check_number(after, upgraded)
        saving = probability - upgraded
        if change == "none":
            assert saving == 0
        elif change == "cancels out":
            assert abs(saving) <= (probability + upgraded) / 10**10
            saving = 0
        else:
            assert change[0] == ("-" if saving > 0 else "+")
            check_number(change.split()[0][1:], abs(saving))
        savings.append(saving)
    check_descending(savings)


for seed in range(300):
    design, upgrades = random_station(random.Random(seed))
    text = "top stopped\n" + written(design)
    text += "".join(f'upgrade "{title}" {{\n{written(d)}}}\n' for title, d in upgrades.items())
    run = subprocess.run([os.environ["PROGRAM"], "-"], input=text, capture_output=True, text=True)
    try:
        assert run.returncode == 0
        check_report(run.stdout, design, upgrades)
    except AssertionError:
        print(f"seed {seed}:\n{text}\n{run.stdout}{run.stderr}")
        raise
