#!/usr/bin/env python3
"""Compares the built program's whole report with exact arithmetic over every state, for random
stations whose probabilities go far closer to 0, and to 1, than a double can. Then it does the
same for plans within a budget, by trying every set of upgrades. Each station is also checked with
some of its parts down. Other stations are drawn to be close calls, for a rank or a percentage."""
import contextlib
import decimal
import itertools
import math
import multiprocessing
import os
import random
import re
import subprocess
from dataclasses import dataclass, field
from decimal import Decimal
from fractions import Fraction

decimal.getcontext().prec = 300
HOURS = {"h": 1, "d": 24, "w": 168, "mo": 730, "y": 8760}


# A design is a dict from each name to its Part or Gate, and an upgrade is one of those that it replaces
# or adds. Two definitions are equal if they mean the same, however they're written.
@dataclass
class Part:
    text: str = field(compare=False)
    chance: Fraction


@dataclass
class Gate:
    text: str
    needed: int
    inputs: list

    def __eq__(self, other):
        return isinstance(other, Gate) and (self.needed, set(self.inputs)) == (other.needed, set(other.inputs))


@dataclass
class Plan:
    cost: int
    probability: Fraction
    titles: tuple
    design: dict


def parts_of(design):
    return {name: each for name, each in design.items() if isinstance(each, Part)}


def gate(quantity, *inputs):
    """Takes "any", "all" or a number."""
    needed = {"any": 1, "all": len(inputs)}.get(quantity, quantity)
    return Gate(f"{quantity} of {', '.join(inputs)}", needed, list(inputs))


def random_part(rng):
    number = f"{rng.randint(1, 99)}e-{rng.choice([3, 4, 6, 12, 20, 150, 200])}"
    is_worn_out = rng.random() < 0.25  # It's anything from fairly likely to almost certain to fail.
    if is_worn_out:
        number = f"{rng.randint(1, 99)}e-2"
    kind = rng.randrange(10)
    if kind == 0:
        certainty = rng.randrange(2)
        return Part(f"chance {certainty}", Fraction(certainty))
    if kind < 5:
        demands = rng.choice([1, 2, 30, 100] if is_worn_out else [1, 2, 30])
        return Part(f"chance {number}, {demands} demands", Fraction(1 - (1 - Decimal(number)) ** demands))
    length = rng.randint(1, 400 if is_worn_out else 9)
    unit, per = sorted(rng.choices(list(HOURS), k=2), key=HOURS.get)
    hazard = Decimal(number) * length * HOURS[unit] / HOURS[per]
    return Part(f"rate {number}/{per}, tested every {length}{unit}", Fraction(1 - (-hazard).exp()))


def restated(part):
    """Returns the same part, written with a tenth of the rate and ten times the interval."""
    text = re.sub(r"e-(\d+)(/.* \d+)", lambda found: f"e-{int(found[1]) + 1}{found[2]}0", part.text)
    return Part(text, part.chance)


def remodeled(rng, part):
    """Returns the same part to 30 digits, written as a rate or with any number of demands."""
    working = 1 - Decimal(part.chance.numerator) / part.chance.denominator
    demands = rng.choice([1, 2, 7, 1000])
    each_time = working ** (1 / Decimal(demands))

    # Only a rate can say that a part works less often than a double can tell from never.
    if working > 0 and (each_time < Decimal("1e-15") or rng.random() < 0.25):
        return Part(f"rate {abs(working.ln()):.30e}/h, tested every 1h", part.chance)
    return Part(f"chance {1 - each_time:.30e}, {demands} demands", part.chance)


def random_gate(rng, names, required):
    """Returns a gate over all that's required, and up to three of the other names."""
    others = [name for name in names if name not in required]
    inputs = required + rng.sample(others, rng.randint(0 if required else 1, min(3, len(others))))
    rng.shuffle(inputs)
    needed = rng.randint(1, len(inputs))
    return gate({1: "any", len(inputs): "all"}.get(needed, needed), *inputs)


def statements(rng, definitions):
    lines = [f"{'part' if isinstance(d, Part) else 'gate'} {n} = {d.text}\n" for n, d in definitions.items()]
    return rng.sample(lines, len(lines))


def written(rng, design, upgrades, costs=None):
    """Statements may come in any order, so only the upgrades keep theirs."""
    heads = {title: f'"{title}" costs {costs[title]}' if costs else f'"{title}"' for title in upgrades}
    blocks = [f'upgrade {heads[title]} {{\n{"".join(statements(rng, d))}}}\n' for title, d in upgrades.items()]
    lines = statements(rng, design)
    lines.insert(rng.randint(0, len(lines)), "top stopped\n")
    at = rng.randint(0, len(lines))
    return "".join(lines[:at] + blocks + lines[at:])


def random_station(rng, part_count):
    design = {f"p{i}": random_part(rng) for i in range(part_count)}
    unused = list(design)
    for name in [f"g{i}" for i in range(rng.randrange(4))] + ["stopped"]:
        design[name] = random_gate(rng, list(design), unused if name == "stopped" else [])
        unused = [n for n in unused if n not in design[name].inputs] + [name]

    upgrades = {}
    for title in ["A", "B", "C"]:
        target = rng.choice(list(design))
        if rng.random() < 0.5:
            upgrades[title] = {target: random_part(rng)}
        else:
            earlier = list(design)[: list(design).index(target)]
            upgrades[title] = {target: random_gate(rng, earlier, ["new"]), "new": random_part(rng)}

    # One upgrade changes several parts at once, and another repeats it, so that the two tie.
    changed = rng.sample(range(part_count), min(part_count, 3))
    upgrades["D"] = upgrades["E"] = {f"p{i}": random_part(rng) for i in changed}
    upgrades["F"] = {name: restated(d) for name, d in parts_of(design).items()}
    upgrades["G"] = {name: remodeled(rng, d) for name, d in parts_of(design).items()}
    return design, upgrades


def occurs(design, name, failed):
    if isinstance(design[name], Part):
        return name in failed
    return sum(occurs(design, each, failed) for each in design[name].inputs) >= design[name].needed


def certain(down):
    """Returns definitions that make each name a part with a chance of 1."""
    return {name: Part("chance 1", Fraction(1)) for name in down}


def random_down(rng, design):
    """Returns one to three of the parts, which may repeat."""
    return rng.choices(list(parts_of(design)), k=rng.choice([1, 1, 2, 3]))


def solve(design, down):
    """Returns the probability of stopping, and the minimal cuts of further faults."""
    design = design | certain(down)
    parts = {name: part.chance for name, part in parts_of(design).items()}
    states = [set(s) for n in range(len(parts) + 1) for s in itertools.combinations(parts, n)]
    cuts = [state for state in states if occurs(design, "stopped", state)]
    total = sum(math.prod(p if name in cut else 1 - p for name, p in parts.items()) for cut in cuts)
    further = [cut - set(down) for cut in cuts if cut >= set(down)]
    return total, [cut for cut in further if not any(other < cut for other in further)]


def probability_of(design, down):
    return solve(design, down)[0]


def check_number(text, exact):
    """The text has to be right to half of its last digit. Only 0 may be written as 0."""
    if exact == 0:
        assert text == "0", text
    else:
        last_digit = Fraction(10) ** (int(text.split("e")[1]) - 3)
        assert abs(Fraction(text) - exact) <= last_digit * Fraction(50001, 100000), text


def check_descending(values):
    assert all(b - a <= abs(a) / 10**9 for a, b in zip(values, values[1:]))


def table_rows(lines):
    return [re.split(r"  +", line.strip()) for line in lines[2:]]


def check_headline(line, probability):
    number, odds = re.fullmatch(r"Probability that pumping stops: (\S+)(?: \(about 1 in (\S+)\))?", line).groups()
    check_number(number, probability)
    if odds:
        assert Fraction(9999, 10**13) < probability < Fraction(10001, 10**5)
        assert abs(int(odds.replace(",", "")) - 1 / probability) <= Fraction(50001, 100000)
    else:
        assert not Fraction(10001, 10**13) < probability < Fraction(9999, 10**5)


def check_listing(lines, design, cuts, limit):
    if cuts == [set()]:
        assert lines == ["The parts that are down stop it by themselves."]
        return

    rows = table_rows(lines)
    listed = [set(row[2].split(", ")) for row in rows]
    left_out = [cut for cut in cuts if cut not in listed]
    assert f"({'all' if len(cuts) <= limit else f'{limit} of'} {len(cuts)})" in lines[0]
    assert len(listed) == min(limit, len(cuts)) == len(cuts) - len(left_out)
    assert [row[2] for row in rows] == [", ".join(sorted(cut)) for cut in listed]
    assert [int(row[0]) for row in rows] == [len(cut) for cut in listed] == sorted(map(len, cuts))[:limit]

    def chance(cut):
        return math.prod(design[name].chance for name in cut)

    for row, cut in zip(rows, listed):
        check_number(row[1], chance(cut))

    # What was left out has to belong after all that's listed.
    in_order = listed + sorted(left_out, key=chance, reverse=True)
    for size in set(map(len, cuts)):
        check_descending([chance(cut) for cut in in_order if len(cut) == size])


def check_percentage(text, share):
    """A bound has to be true to eleven digits, and has to be shown if it's true to nine."""
    low, high = Fraction("0.001"), Fraction("0.999")
    if text == "(<0.1%)":
        assert share < low - low / 10**11, text
    elif text == "(>99.9%)":
        assert share > high + high / 10**11, text
    else:
        shown = Fraction(text[1:-2]) / 100
        assert low <= shown <= high and low - low / 10**9 <= share <= high + high / 10**9, text
        assert abs(shown - share) <= Fraction("0.00050001"), text


def check_ranking(lines, probability, upgraded):
    rows = table_rows(lines)
    assert sorted(row[3] for row in rows) == sorted(upgraded)
    savings = []
    for _, after, change, title in rows:
        check_number(after, upgraded[title])
        saving = probability - upgraded[title]
        if change == "none":
            assert saving == 0
        elif change == "cancels out":
            assert abs(saving) <= (probability + upgraded[title]) / 10**10
            saving = 0
        else:
            amount, remark = change.split()
            assert amount[0] == ("-" if saving > 0 else "+")
            check_number(amount[1:], abs(saving))
            if saving > 0:
                check_percentage(remark, saving / probability)
            else:
                assert remark == "(worse)"
        savings.append(saving)
    check_descending(savings)
    check_ranks([(int(row[0]), row[3], saving) for row, saving in zip(rows, savings)], probability)


def check_ranks(rows, probability):
    """Takes each row's rank, title and exact saving. The titles' order is the file's."""

    def agree(a, b, digits):
        """Whether two savings agree to this many digits, and so do the probabilities that they leave."""
        return abs(a - b) * 10**digits <= min(abs(a), abs(b), probability - a, probability - b)

    assert rows == sorted(rows)
    for rank, _, saving in rows:
        assert rank == 1 + sum(other[0] < rank for other in rows)
        assert all(other[2] > saving and not agree(other[2], saving, 11) for other in rows if other[0] < rank)
        run_of_ties = sorted(other[2] for other in rows if other[0] == rank)
        assert all(agree(a, b, 9) for a, b in zip(run_of_ties, run_of_ties[1:]))


def run(text, down, *options):
    command = [os.environ["PROGRAM"], "-", *(f"--down={name}" for name in down), *map(str, options)]
    return subprocess.run(command, input=text, capture_output=True, text=True)


@contextlib.contextmanager
def shown_on_failure(seed, text, down, *options):
    """Prints the station and its report if a check fails."""
    try:
        yield
    except AssertionError:
        print(f"seed {seed}:\n{text}\n{run(text, down, *options).stdout}", flush=True)
        raise


def check_station(rng, text, design, upgrades, down):
    probability, cuts = solve(design, down)
    upgraded = {title: probability_of(design | changes, down) for title, changes in upgrades.items()}

    # The list is shortened once at random, and then just has room for every combination.
    for limit in [rng.randrange(len(cuts)), len(cuts) + rng.randrange(2)]:
        result = run(text, down, "-n", limit)
        assert result.returncode == 0, result.stderr
        headline, listing, ranking = [section.splitlines() for section in result.stdout.split("\n\n")]
        assert headline[:-1] == ([f"Down for repair: {', '.join(sorted(set(down)))}"] if down else [])
        check_headline(headline[-1], probability)
        check_listing(listing, design, cuts, limit)
        check_ranking(ranking, probability, upgraded)

    # A limit on size may stop the report, but can't change it.
    cramped = run(text, down, "-n", limit, "--max-size", rng.randrange(40))
    assert (cramped.returncode, cramped.stdout) in [(0, result.stdout), (3, "")]


def try_small_station(seed):
    rng = random.Random(seed)
    try_station(seed, rng, part_count=rng.randint(1, 5))


def try_large_station(seed):
    """Many of its combinations compete for a shortened list."""
    try_station(seed, random.Random(seed), part_count=7)


def try_station(seed, rng, part_count):
    design, upgrades = random_station(rng, part_count)
    text = written(rng, design, upgrades)
    for down in [[], random_down(random.Random(f"down {seed}"), design)]:
        with shown_on_failure(seed, text, down, "-n", 99):
            check_station(rng, text, design, upgrades, down)


def plain(number):
    return Part(f"chance {number:e}", Fraction(number))


def random_close_calls(rng):
    """Returns a station with three pumps, and one change to each of them in turn. The three are
    exactly equal, though their arithmetic differs. Other upgrades leave next to no risk."""
    needed, usual = rng.choice([1, 2, 3, 3]), Decimal(rng.randint(100, 999)) / 4000

    # If all three have to fail, the same factor on any of them has the same effect.
    pumps = {name: usual * (rng.randint(1, 3) if needed == 3 else 1) for name in "abc"}
    design = {name: plain(number) for name, number in pumps.items()}
    design |= {"seal": plain(Decimal(10) ** -rng.choice([4, 20, 40]))}
    design["pumps"] = gate(needed, "a", "b", "c")
    design["stopped"] = gate("any", "pumps", "seal")

    slightly = 1 + rng.choice([-1, 1]) * Decimal(rng.randint(1, 9)) / 10 ** rng.randint(2, 8)
    factor = rng.choice([slightly, slightly, Decimal("0.3"), Decimal("1e-12")])
    is_swapped = rng.random() < 0.5  # A new part both gains and loses, and the two nearly cancel.
    changes = []
    for name, number in pumps.items():
        part = plain(number * factor)
        changes.append({name: gate("any", "new"), "new": part} if is_swapped else {name: part})
    for left in rng.sample(["0", "1e-30", "1.000001e-30", "1e-15", "2e-15"], 3):
        changes.append({"pumps": plain(Decimal(left)), "seal": plain(Decimal(0))})
    return design, dict(zip("ABCDEF", rng.sample(changes, 6)))


def try_close_calls(seed):
    rng = random.Random(seed)
    design, upgrades = random_close_calls(rng)
    text = written(rng, design, upgrades)
    report = run(text, []).stdout
    upgraded = {title: probability_of(design | changes, []) for title, changes in upgrades.items()}
    with shown_on_failure(seed, text, []):
        check_ranking(report.split("\n\n")[2].splitlines(), probability_of(design, []), upgraded)


def random_worn_out(rng):
    """Returns four parts, most of them all but certain to fail, each as it is, after one step and after
    part of one. A step multiplies any part's probability of working by the same factor."""
    if rng.random() < 0.3:
        step = rng.choice([-1, 1]) * Decimal(rng.randint(1, 9)) / 10
        rates = [2 + Decimal(rng.randrange(10 ** rng.randint(1, 9))) / 10 for _ in range(4)]
        return [[f"rate {rate + n * step}/d, tested every 1w" for n in [0, 1, Decimal("0.5")]] for rate in rates]
    demands, factor = rng.choice([1, 1, 2, 30]), rng.choice([2, 3, Decimal("0.5")])
    working = [Decimal(rng.randint(1, 99)) / 10 ** rng.randint(3, 13) for _ in range(4)]
    steps = [0, 1, Decimal("0.5") / demands]
    return [[f"chance {1 - each * factor**n:.30f}, {demands} demands" for n in steps] for each in working]


# The station needs all four parts, so one step on any of them is exactly as good, and part of one isn't.
def try_worn_out(seed):
    parts = dict(zip("abcd", random_worn_out(random.Random(seed))))
    text = "top stopped gate stopped = any of a, b, c, d\n"
    for name, versions in parts.items():
        text += f'part {name} = {versions[0]} upgrade "{name}" {{ part {name} = {versions[1]} }}\n'
    text += f'upgrade "less" {{ part a = {parts["a"][2]} }}\n'
    report = run(text, []).stdout
    ranks = " ".join(row[0] + row[3] for row in table_rows(report.split("\n\n")[2].splitlines()))
    expected = "1less 2a 2b 2c 2d" if "(worse)" in report else "1a 1b 1c 1d 5less"
    with shown_on_failure(seed, text, []):
        assert ranks == expected


# There are so few of these that plans often tie, and two that don't are far enough apart to tell.
# Some are one part written in two ways.
PLAIN_PARTS = [Part(f"chance {text}", Fraction(text)) for text in ["0", "1", "0.01", "0.1", "0.19", "0.5", "0.75"]]
PLAIN_PARTS += [Part("chance 0.1, 2 demands", Fraction("0.19")), Part("chance 0.5, 2 demands", Fraction("0.75"))]


def used_by(design, name, path=()):
    """Returns the definitions that the name depends on, or None if there's a loop among them."""
    if name in path:
        return None
    used = {name: design[name]}
    for each in [] if isinstance(design[name], Part) else design[name].inputs:
        below = used_by(design, each, (*path, name))
        if below is None:
            return None
        used |= below
    return used


def random_upgrade(rng, design):
    """Returns one that's valid alone. With others, it may share a new part or make a loop."""
    while True:
        changes = {}
        for target in rng.sample(list(design), rng.choice([1, 1, 1, 2])):
            if rng.random() < 0.5 and target != "stopped":
                changes[target] = rng.choice(PLAIN_PARTS)
            else:
                added = rng.sample(["New", "extra"], rng.randrange(2))
                changes[target] = random_gate(rng, list(design), added)
                changes |= {name: rng.choice(PLAIN_PARTS[3:5] + PLAIN_PARTS[7:8]) for name in added}
        if changes.keys() <= (used_by(design | changes, "stopped") or {}).keys():
            return changes


def random_proposals(rng):
    design, _ = random_station(rng, rng.randint(2, 5))
    design |= {name: rng.choice(PLAIN_PARTS) for name in parts_of(design)}
    upgrades = {title: random_upgrade(rng, design) for title in rng.sample("ABCDEFG", rng.randint(1, 7))}
    return design, upgrades, {title: rng.randrange(6) for title in upgrades}


def differences(a, b):
    return sorted(name for name in a if name in b and a[name] != b[name])


def all_plans(design, upgrades, costs, budget, down):
    plans = []
    for size in range(1, len(upgrades) + 1):
        for titles in itertools.combinations(upgrades, size):
            cost = sum(costs[title] for title in titles)
            if cost > budget or any(differences(upgrades[a], upgrades[b]) for a in titles for b in titles):
                continue
            changes = {name: d for title in titles for name, d in upgrades[title].items()}
            if used_by(design | changes, "stopped"):  # It has to work once every part is back.
                station = used_by(design | changes | certain(down), "stopped")
                plans.append(Plan(cost, probability_of(station, []), titles, station))
    return plans


def plans_to_show(plans, probability, upgrades):
    shown = []
    for cost in sorted({plan.cost for plan in plans}):
        best = min(
            (plan for plan in plans if plan.cost == cost),
            key=lambda plan: (plan.probability, len(plan.titles), [title not in plan.titles for title in upgrades]),
        )
        cheaper = [plan.probability for plan in plans if plan.cost < cost]
        if all(best.probability < other for other in [probability] + cheaper):
            shown.append(best)
    return shown


def check_plans(rng, text, design, upgrades, costs, budget, down):
    probability = probability_of(design, down)
    shown = plans_to_show(all_plans(design, upgrades, costs, budget, down), probability, upgrades)
    pairs = [
        f"{a} / {b} (both define {names[0]})"
        for a, b in itertools.combinations(upgrades, 2)
        if (names := differences(upgrades[a], upgrades[b]))
    ]

    result, usual = run(text, down, "--budget", budget), run(re.sub(r" costs \d+", "", text), down).stdout
    assert result.returncode == 0, result.stderr
    assert run(text, down).stdout == usual and result.stdout.startswith(usual + "\n")
    table, *rest = [section.splitlines() for section in result.stdout[len(usual) + 1 :].split("\n\n")]
    assert rest == ([["Alternatives, which no plan combines:", *pairs]] if pairs else [])
    if not shown:
        assert table == [f"No plan within a budget of {budget} lowers the probability."]

    rows = table_rows(table)
    assert [(row[0], row[3]) for row in rows] == [(str(plan.cost), " + ".join(plan.titles)) for plan in shown]
    for row, plan in zip(rows, shown):
        after = plan.probability
        check_number(row[1], after)
        check_number(row[2].split()[0].removeprefix("-"), probability - after)
        check_percentage(row[2].split()[1], (probability - after) / probability)

        # One upgrade that makes all of the plan's changes has the same probability and change.
        alone = run(written(rng, design, {"All": plan.design}), down).stdout.split("\n\n")[2].splitlines()
        assert table_rows(alone)[0][1:3] == row[1:3]

    cramped = run(text, down, "--budget", budget, "--max-size", rng.randrange(60))
    assert (cramped.returncode, cramped.stdout) in [(0, result.stdout), (3, "")]


def try_plans(seed):
    rng = random.Random(seed)
    design, upgrades, costs = random_proposals(rng)
    text, budget = written(rng, design, upgrades, costs), rng.randrange(20)
    for down in [[], random_down(random.Random(f"down {seed}"), design)]:
        with shown_on_failure(seed, text, down, "--budget", budget):
            check_plans(rng, text, design, upgrades, costs, budget, down)


def random_near_bound(rng):
    """Returns a station, and upgrades that each take off 0.1% or 99.9% of its risk, or nearly that."""
    design, _ = random_station(rng, rng.randint(1, 3))
    design |= {name: rng.choice(PLAIN_PARTS[1:]) for name in parts_of(design)}
    mains = Decimal(rng.randint(1, 999)) / 10 ** rng.choice([3, 4, 9, 200])
    design |= {"mains": plain(mains), "rest": design["stopped"]}
    design["stopped"] = gate("all", "mains", "rest")

    off_by = rng.choice([-1, 1]) * Decimal(rng.choice(["0", "0", "1e-11", "2e-9", "4e-4"]))
    left = 1 - Decimal(rng.choice(["0.001", "0.999"])) * (1 + off_by)
    return design, {
        "A": {"mains": plain(mains * left)},
        "B": {"mains": gate("any", "new"), "new": plain(mains * left)},
        "C": {"mains": gate("all", "grid", "standby"), "grid": plain(mains), "standby": plain(left)},
    }


def try_near_bound(seed):
    rng = random.Random(seed)
    design, upgrades = random_near_bound(rng)
    costs = {title: rng.randrange(3) for title in upgrades}
    text = written(rng, design, upgrades, costs)
    with shown_on_failure(seed, text, [], "--budget", 2):
        check_station(rng, text, design, upgrades, [])
        check_plans(rng, text, design, upgrades, costs, 2, [])


SEEDS = {
    try_small_station: range(300),
    try_large_station: range(300, 340),
    try_close_calls: range(300),
    try_worn_out: range(300),
    try_plans: range(300),
    try_near_bound: range(200),
}

if __name__ == "__main__":
    with multiprocessing.Pool() as pool:
        for trial, seeds in SEEDS.items():
            list(pool.imap(trial, seeds))
