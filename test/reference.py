#!/usr/bin/env python3
"""Compares the built program's whole report with exact arithmetic, on five kinds of drawn station.
Each trial here draws one from exact/stations.py, and has exact/checks.py hold its report to the
answers in exact/model.py."""
import multiprocessing
import random

from exact import checks, stations
from exact.checks import run, shown_on_failure
from exact.model import probability_of
from exact.stations import written


def try_small_station(seed):
    rng = random.Random(seed)
    try_station(seed, rng, part_count=rng.randint(1, 5))


def try_large_station(seed):
    """Many of its combinations compete for a shortened list."""
    try_station(seed, random.Random(seed), part_count=7)


def try_station(seed, rng, part_count):
    design, upgrades = stations.random_station(rng, part_count)
    text = written(rng, design, upgrades)
    for down in [[], stations.random_down(random.Random(f"down {seed}"), design)]:
        with shown_on_failure(seed, text, down, "-n", 99):
            checks.check_station(rng, text, design, upgrades, down)


def try_close_calls(seed):
    rng = random.Random(seed)
    design, upgrades = stations.random_close_calls(rng)
    text = written(rng, design, upgrades)
    report = run(text, []).stdout
    upgraded = {title: probability_of(design | changes, []) for title, changes in upgrades.items()}
    with shown_on_failure(seed, text, []):
        checks.check_ranking(checks.ranking_in(report), probability_of(design, []), upgraded)


def try_worn_out(seed):
    text = stations.worn_out_station(random.Random(seed))
    report = run(text, []).stdout
    with shown_on_failure(seed, text, []):
        ranks = " ".join(row.number + row.title for row in checks.table_rows(checks.ranking_in(report)))
        assert ranks == ("1less 2a 2b 2c 2d" if "(worse)" in report else "1a 1b 1c 1d 5less")


def try_plans(seed):
    rng = random.Random(seed)
    design, upgrades, costs = stations.random_proposals(rng)
    text, budget = written(rng, design, upgrades, costs), rng.randrange(20)
    for down in [[], stations.random_down(random.Random(f"down {seed}"), design)]:
        with shown_on_failure(seed, text, down, "--budget", budget):
            checks.check_plans(rng, text, design, upgrades, costs, budget, down)


def try_near_bound(seed):
    rng = random.Random(seed)
    design, upgrades = stations.random_near_bound(rng)
    costs = {title: rng.randrange(3) for title in upgrades}
    text = written(rng, design, upgrades, costs)
    with shown_on_failure(seed, text, [], "--budget", 2):
        checks.check_station(rng, text, design, upgrades, [])
        checks.check_plans(rng, text, design, upgrades, costs, 2, [])


SEEDS = {
    try_small_station: range(300),
    try_large_station: range(300, 340),
    try_close_calls: range(300),
    try_worn_out: range(300),
    try_plans: range(300),
    try_near_bound: range(200),
}

if __name__ == "__main__":
    with multiprocessing.Pool() as pool:
        for trial, seeds in SEEDS.items():
            list(pool.imap(trial, seeds))
