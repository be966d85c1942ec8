"""Draws the stations, and writes them in the program's notation."""
import decimal
import re
from decimal import Decimal
from fractions import Fraction

from .model import Gate, Part, parts_of, used_by

decimal.getcontext().prec = 300
HOURS = {"h": 1, "d": 24, "w": 168, "mo": 730, "y": 8760}


def gate(quantity, *inputs):
    """Takes "any", "all" or a number."""
    needed = {"any": 1, "all": len(inputs)}.get(quantity, quantity)
    return Gate(f"{quantity} of {', '.join(inputs)}", needed, list(inputs))


def plain(number):
    return Part(f"chance {number:e}", Fraction(number))


def statements(rng, definitions):
    lines = [f"{'part' if isinstance(d, Part) else 'gate'} {n} = {d.text}\n" for n, d in definitions.items()]
    return rng.sample(lines, len(lines))


def written(rng, design, upgrades, costs=None):
    """Statements may come in any order, so only the upgrades keep theirs."""
    heads = {title: f'"{title}" costs {costs[title]}' if costs else f'"{title}"' for title in upgrades}
    blocks = [f'upgrade {heads[title]} {{\n{"".join(statements(rng, d))}}}\n' for title, d in upgrades.items()]
    lines = statements(rng, design)
    lines.insert(rng.randint(0, len(lines)), "top stopped\n")
    at = rng.randint(0, len(lines))
    return "".join(lines[:at] + blocks + lines[at:])


def random_down(rng, design):
    """Returns one to three of the parts, which may repeat."""
    return rng.choices(list(parts_of(design)), k=rng.choice([1, 1, 2, 3]))


# Ordinary stations, whose probabilities go far closer to 0, and to 1, than a double can.


def random_part(rng):
    number = f"{rng.randint(1, 99)}e-{rng.choice([3, 4, 6, 12, 20, 150, 200])}"
    is_worn_out = rng.random() < 0.25  # It's anything from fairly likely to almost certain to fail.
    if is_worn_out:
        number = f"{rng.randint(1, 99)}e-2"
    kind = rng.randrange(10)
    if kind == 0:
        certainty = rng.randrange(2)
        return Part(f"chance {certainty}", Fraction(certainty))
    if kind < 5:
        demands = rng.choice([1, 2, 30, 100] if is_worn_out else [1, 2, 30])
        return Part(f"chance {number}, {demands} demands", Fraction(1 - (1 - Decimal(number)) ** demands))
    length = rng.randint(1, 400 if is_worn_out else 9)
    unit, per = sorted(rng.choices(list(HOURS), k=2), key=HOURS.get)
    hazard = Decimal(number) * length * HOURS[unit] / HOURS[per]
    return Part(f"rate {number}/{per}, tested every {length}{unit}", Fraction(1 - (-hazard).exp()))


def restated(part):
    """Returns the same part, written with a tenth of the rate and ten times the interval."""
    text = re.sub(r"e-(\d+)(/.* \d+)", lambda found: f"e-{int(found[1]) + 1}{found[2]}0", part.text)
    return Part(text, part.chance)


def remodeled(rng, part):
    """Returns the same part to 30 digits, written as a rate or with any number of demands."""
    working = 1 - Decimal(part.chance.numerator) / part.chance.denominator
    demands = rng.choice([1, 2, 7, 1000])
    each_time = working ** (1 / Decimal(demands))

    # Only a rate can say that a part works less often than a double can tell from never.
    if working > 0 and (each_time < Decimal("1e-15") or rng.random() < 0.25):
        return Part(f"rate {abs(working.ln()):.30e}/h, tested every 1h", part.chance)
    return Part(f"chance {1 - each_time:.30e}, {demands} demands", part.chance)


def random_gate(rng, names, required):
    """Returns a gate over all that's required, and up to three of the other names."""
    others = [name for name in names if name not in required]
    inputs = required + rng.sample(others, rng.randint(0 if required else 1, min(3, len(others))))
    rng.shuffle(inputs)
    needed = rng.randint(1, len(inputs))
    return gate({1: "any", len(inputs): "all"}.get(needed, needed), *inputs)


def random_station(rng, part_count):
    design = {f"p{i}": random_part(rng) for i in range(part_count)}
    unused = list(design)
    for name in [f"g{i}" for i in range(rng.randrange(4))] + ["stopped"]:
        design[name] = random_gate(rng, list(design), unused if name == "stopped" else [])
        unused = [n for n in unused if n not in design[name].inputs] + [name]

    upgrades = {}
    for title in ["A", "B", "C"]:
        target = rng.choice(list(design))
        if rng.random() < 0.5:
            upgrades[title] = {target: random_part(rng)}
        else:
            earlier = list(design)[: list(design).index(target)]
            upgrades[title] = {target: random_gate(rng, earlier, ["new"]), "new": random_part(rng)}

    # One upgrade changes several parts at once, and another repeats it, so that the two tie.
    changed = rng.sample(range(part_count), min(part_count, 3))
    upgrades["D"] = upgrades["E"] = {f"p{i}": random_part(rng) for i in changed}
    upgrades["F"] = {name: restated(d) for name, d in parts_of(design).items()}
    upgrades["G"] = {name: remodeled(rng, d) for name, d in parts_of(design).items()}
    return design, upgrades


# Stations that are full of ties.


def random_close_calls(rng):
    """Returns a station with three pumps, and one change to each of them in turn. The three are
    exactly equal, though their arithmetic differs. Other upgrades leave next to no risk."""
    needed, usual = rng.choice([1, 2, 3, 3]), Decimal(rng.randint(100, 999)) / 4000

    # If all three have to fail, the same factor on any of them has the same effect.
    pumps = {name: usual * (rng.randint(1, 3) if needed == 3 else 1) for name in "abc"}
    design = {name: plain(number) for name, number in pumps.items()}
    design |= {"seal": plain(Decimal(10) ** -rng.choice([4, 20, 40]))}
    design["pumps"] = gate(needed, "a", "b", "c")
    design["stopped"] = gate("any", "pumps", "seal")

    slightly = 1 + rng.choice([-1, 1]) * Decimal(rng.randint(1, 9)) / 10 ** rng.randint(2, 8)
    factor = rng.choice([slightly, slightly, Decimal("0.3"), Decimal("1e-12")])
    is_swapped = rng.random() < 0.5  # A new part both gains and loses, and the two nearly cancel.
    changes = []
    for name, number in pumps.items():
        part = plain(number * factor)
        changes.append({name: gate("any", "new"), "new": part} if is_swapped else {name: part})
    for left in rng.sample(["0", "1e-30", "1.000001e-30", "1e-15", "2e-15"], 3):
        changes.append({"pumps": plain(Decimal(left)), "seal": plain(Decimal(0))})
    return design, dict(zip("ABCDEF", rng.sample(changes, 6)))


# Stations whose parts are all but certain to fail.


def random_worn_out(rng):
    """Returns four parts, most of them all but certain to fail, each as it is, after one step and after
    part of one. A step multiplies any part's probability of working by the same factor."""
    if rng.random() < 0.3:
        step = rng.choice([-1, 1]) * Decimal(rng.randint(1, 9)) / 10
        rates = [2 + Decimal(rng.randrange(10 ** rng.randint(1, 9))) / 10 for _ in range(4)]
        return [[f"rate {rate + n * step}/d, tested every 1w" for n in [0, 1, Decimal("0.5")]] for rate in rates]
    demands, factor = rng.choice([1, 1, 2, 30]), rng.choice([2, 3, Decimal("0.5")])
    working = [Decimal(rng.randint(1, 99)) / 10 ** rng.randint(3, 13) for _ in range(4)]
    steps = [0, 1, Decimal("0.5") / demands]
    return [[f"chance {1 - each * factor**n:.30f}, {demands} demands" for n in steps] for each in working]


def worn_out_station(rng):
    """Returns its text. It needs all four parts, so one step on any of them is exactly as good, and part
    of one isn't."""
    parts = dict(zip("abcd", random_worn_out(rng)))
    text = "top stopped gate stopped = any of a, b, c, d\n"
    for name, (before, after_step, _) in parts.items():
        text += f'part {name} = {before} upgrade "{name}" {{ part {name} = {after_step} }}\n'
    _, _, after_less = parts["a"]
    return text + f'upgrade "less" {{ part a = {after_less} }}\n'


# Stations whose upgrades have costs.

# There are so few of these that plans often tie, and two that don't are far enough apart to tell.
# Some are one part written in two ways.
PLAIN_PARTS = [Part(f"chance {text}", Fraction(text)) for text in ["0", "1", "0.01", "0.1", "0.19", "0.5", "0.75"]]
PLAIN_PARTS += [Part("chance 0.1, 2 demands", Fraction("0.19")), Part("chance 0.5, 2 demands", Fraction("0.75"))]


def random_upgrade(rng, design):
    """Returns one that's valid alone. With others, it may share a new part or make a loop."""
    while True:
        changes = {}
        for target in rng.sample(list(design), rng.choice([1, 1, 1, 2])):
            if rng.random() < 0.5 and target != "stopped":
                changes[target] = rng.choice(PLAIN_PARTS)
            else:
                added = rng.sample(["New", "extra"], rng.randrange(2))
                changes[target] = random_gate(rng, list(design), added)
                changes |= {name: rng.choice(PLAIN_PARTS[3:5] + PLAIN_PARTS[7:8]) for name in added}
        if changes.keys() <= (used_by(design | changes, "stopped") or {}).keys():
            return changes


def random_proposals(rng):
    design, _ = random_station(rng, rng.randint(2, 5))
    design |= {name: rng.choice(PLAIN_PARTS) for name in parts_of(design)}
    upgrades = {title: random_upgrade(rng, design) for title in rng.sample("ABCDEFG", rng.randint(1, 7))}
    return design, upgrades, {title: rng.randrange(6) for title in upgrades}


# Stations whose upgrades are at or beside a bound of the percentages.


def random_near_bound(rng):
    """Returns a station, and upgrades that each take off 0.1% or 99.9% of its risk, or nearly that."""
    design, _ = random_station(rng, rng.randint(1, 3))
    design |= {name: rng.choice(PLAIN_PARTS[1:]) for name in parts_of(design)}
    mains = Decimal(rng.randint(1, 999)) / 10 ** rng.choice([3, 4, 9, 200])
    design |= {"mains": plain(mains), "rest": design["stopped"]}
    design["stopped"] = gate("all", "mains", "rest")

    off_by = rng.choice([-1, 1]) * Decimal(rng.choice(["0", "0", "1e-11", "2e-9", "4e-4"]))
    left = 1 - Decimal(rng.choice(["0.001", "0.999"])) * (1 + off_by)
    return design, {
        "A": {"mains": plain(mains * left)},
        "B": {"mains": gate("any", "new"), "new": plain(mains * left)},
        "C": {"mains": gate("all", "grid", "standby"), "grid": plain(mains), "standby": plain(left)},
    }
