"""The right answers, by exact arithmetic over every state of a station's parts and every set of its
upgrades. It shares nothing with the program.

A design is a dict from each name to its Part or Gate, and its top event is "stopped". An upgrade is a
dict of the definitions that it replaces or adds. Two definitions are equal if they mean the same,
however they're written."""
import itertools
import math
from dataclasses import dataclass, field
from fractions import Fraction


@dataclass
class Part:
    text: str = field(compare=False)
    chance: Fraction


@dataclass
class Gate:
    text: str
    needed: int
    inputs: list

    def __eq__(self, other):
        return isinstance(other, Gate) and (self.needed, set(self.inputs)) == (other.needed, set(other.inputs))


@dataclass
class Plan:
    cost: int
    probability: Fraction
    titles: tuple
    design: dict


def parts_of(design):
    return {name: each for name, each in design.items() if isinstance(each, Part)}


def occurs(design, name, failed):
    if isinstance(design[name], Part):
        return name in failed
    return sum(occurs(design, each, failed) for each in design[name].inputs) >= design[name].needed


def certain(down):
    """Returns definitions that make each name a part with a chance of 1."""
    return {name: Part("chance 1", Fraction(1)) for name in down}


def solve(design, down):
    """Returns the probability of stopping, and the minimal cuts of further faults."""
    design = design | certain(down)
    parts = {name: part.chance for name, part in parts_of(design).items()}
    states = [set(s) for n in range(len(parts) + 1) for s in itertools.combinations(parts, n)]
    cuts = [state for state in states if occurs(design, "stopped", state)]
    total = sum(math.prod(p if name in cut else 1 - p for name, p in parts.items()) for cut in cuts)
    further = [cut - set(down) for cut in cuts if cut >= set(down)]
    return total, [cut for cut in further if not any(other < cut for other in further)]


def probability_of(design, down):
    return solve(design, down)[0]


def used_by(design, name, path=()):
    """Returns the definitions that the name depends on, or None if there's a loop among them."""
    if name in path:
        return None
    used = {name: design[name]}
    for each in [] if isinstance(design[name], Part) else design[name].inputs:
        below = used_by(design, each, (*path, name))
        if below is None:
            return None
        used |= below
    return used


def differences(a, b):
    return sorted(name for name in a if name in b and a[name] != b[name])


def all_plans(design, upgrades, costs, budget, down):
    plans = []
    for size in range(1, len(upgrades) + 1):
        for titles in itertools.combinations(upgrades, size):
            cost = sum(costs[title] for title in titles)
            if cost > budget or any(differences(upgrades[a], upgrades[b]) for a in titles for b in titles):
                continue
            changes = {name: d for title in titles for name, d in upgrades[title].items()}
            if used_by(design | changes, "stopped"):  # It has to work once every part is back.
                station = used_by(design | changes | certain(down), "stopped")
                plans.append(Plan(cost, probability_of(station, []), titles, station))
    return plans


def plans_to_show(plans, probability, upgrades):
    def best_first(plan):
        return plan.probability, len(plan.titles), [title not in plan.titles for title in upgrades]

    shown = []
    for cost in sorted({plan.cost for plan in plans}):
        best = min((plan for plan in plans if plan.cost == cost), key=best_first)
        cheaper = [plan.probability for plan in plans if plan.cost < cost]
        if all(best.probability < other for other in [probability] + cheaper):
            shown.append(best)
    return shown
