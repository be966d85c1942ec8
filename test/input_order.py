#!/usr/bin/env python3
"""The order in which a gate's inputs are written means nothing, so it mustn't decide how long plans
take. This draws stations of sixteen lines whose parts are also watched across the lines, and runs the
built program on each, as it was drawn and with every gate's inputs shuffled."""
import os
import random
import resource
import subprocess

LINES = range(16)
KINDS = ["pump", "valve", "starter"]


def random_gates(rng):
    """Returns each gate's quantity and inputs. The lines come first, which keeps diagrams small."""
    gates = {"too_few": (rng.choice([3, 4, 5]), [f"line{n}" for n in LINES])}
    gates |= {f"line{n}": ("any", [f"{kind}{n}" for kind in KINDS]) for n in LINES}
    watched = rng.sample(KINDS, rng.choice([1, 1, 2]))
    for kind in watched:
        gates[f"{kind}_tripped"] = (rng.choice(["any", 2]), [f"{kind}{n}" for n in LINES])
        gates[f"{kind}_unnoticed"] = ("all", [f"{kind}_tripped", "alarm", "operator"])
    gates["lost"] = ("any", ["too_few"] + [f"{kind}_unnoticed" for kind in watched])
    gates["stop"] = (rng.choice(["any", "all"]), ["lost"] + rng.sample(["operator", "alarm"], 1))
    return gates


def random_rest(rng):
    """Returns the parts, and an upgrade for each line, which improves a part or twins it."""
    parts = ["alarm", "operator"] + [f"{kind}{n}" for kind in KINDS for n in LINES]
    text = "".join(f"part {name} = chance {rng.randint(100, 999)}e-5\n" for name in parts)
    for n in LINES:
        name = f"{rng.choice(KINDS)}{n}"
        twins = f"gate {name} = all of a{n}, b{n} part a{n} = chance 0.01 part b{n} = chance 0.02"
        change = rng.choice([f"part {name} = chance 1e-4", twins])
        text += f'upgrade "U{n}" costs {rng.randint(20, 21)} {{ {change} }}\n'
    return text


def written(gates):
    return "top stop\n" + "".join(f"gate {n} = {q} of {', '.join(i)}\n" for n, (q, i) in gates.items())


def run(text, *options):
    """Returns the report and its seconds of processor time, which other work hardly changes."""
    before = resource.getrusage(resource.RUSAGE_CHILDREN).ru_utime
    command = [os.environ["PROGRAM"], "-", "-n", "0", *options]
    result = subprocess.run(command, input=text, capture_output=True, text=True, timeout=60, check=True)
    return result.stdout, resource.getrusage(resource.RUSAGE_CHILDREN).ru_utime - before


for seed in range(10):
    rng = random.Random(seed)
    gates, rest = random_gates(rng), random_rest(rng)
    shuffled = {name: (quantity, rng.sample(inputs, len(inputs))) for name, (quantity, inputs) in gates.items()}

    # The budget buys any five upgrades, which makes 6,884 plans.
    expected, tidy_time = run(written(gates) + rest, "--budget", "105")
    report, time = run(written(shuffled) + rest, "--budget", "105")
    _, time_without_plans = run(written(shuffled) + rest)
    assert report == expected, f"seed {seed}:\n{report}\n{expected}"
    assert time <= 4 * (tidy_time + time_without_plans), f"seed {seed}: {time:.1f} s against {tidy_time:.1f} s"
