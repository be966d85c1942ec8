"""Runs the built program, $PROGRAM, and holds its reports to the model."""
import contextlib
import itertools
import math
import os
import re
import subprocess
from collections import namedtuple
from fractions import Fraction

from .model import all_plans, differences, plans_to_show, probability_of, solve
from .stations import written

CombinationRow = namedtuple("CombinationRow", "faults probability parts")
UpgradeRow = namedtuple("UpgradeRow", "number probability change title")  # A rank, or a plan's cost.
Ranked = namedtuple("Ranked", "rank title saving")


def run(text, down, *options):
    command = [os.environ["PROGRAM"], "-", *(f"--down={name}" for name in down), *map(str, options)]
    return subprocess.run(command, input=text, capture_output=True, text=True)


@contextlib.contextmanager
def shown_on_failure(seed, text, down, *options):
    """Prints the station and its report if a check fails."""
    try:
        yield
    except AssertionError:
        print(f"seed {seed}:\n{text}\n{run(text, down, *options).stdout}", flush=True)
        raise


def table_rows(lines, row_type=UpgradeRow):
    return [row_type(*re.split(r"  +", line.strip())) for line in lines[2:]]


def ranking_in(report):
    _headline, _listing, ranking = report.split("\n\n")
    return ranking.splitlines()


def check_number(text, exact):
    """The text has to be right to half of its last digit. Only 0 may be written as 0."""
    if exact == 0:
        assert text == "0", text
    else:
        last_digit = Fraction(10) ** (int(text.split("e")[1]) - 3)
        assert abs(Fraction(text) - exact) <= last_digit * Fraction(50001, 100000), text


def check_descending(values):
    assert all(b - a <= abs(a) / 10**9 for a, b in zip(values, values[1:]))


def check_headline(line, probability):
    number, odds = re.fullmatch(r"Probability that pumping stops: (\S+)(?: \(about 1 in (\S+)\))?", line).groups()
    check_number(number, probability)
    if odds:
        assert Fraction(9999, 10**13) < probability < Fraction(10001, 10**5)
        assert abs(int(odds.replace(",", "")) - 1 / probability) <= Fraction(50001, 100000)
    else:
        assert not Fraction(10001, 10**13) < probability < Fraction(9999, 10**5)


def check_listing(lines, design, cuts, limit):
    if cuts == [set()]:
        assert lines == ["The parts that are down stop it by themselves."]
        return

    rows = table_rows(lines, CombinationRow)
    listed = [set(row.parts.split(", ")) for row in rows]
    left_out = [cut for cut in cuts if cut not in listed]
    assert f"({'all' if len(cuts) <= limit else f'{limit} of'} {len(cuts)})" in lines[0]
    assert len(listed) == min(limit, len(cuts)) == len(cuts) - len(left_out)
    assert [row.parts for row in rows] == [", ".join(sorted(cut)) for cut in listed]
    assert [int(row.faults) for row in rows] == [len(cut) for cut in listed] == sorted(map(len, cuts))[:limit]

    def chance(cut):
        return math.prod(design[name].chance for name in cut)

    for row, cut in zip(rows, listed):
        check_number(row.probability, chance(cut))

    # What was left out has to belong after all that's listed.
    in_order = listed + sorted(left_out, key=chance, reverse=True)
    for size in set(map(len, cuts)):
        check_descending([chance(cut) for cut in in_order if len(cut) == size])


def check_percentage(text, share):
    """A bound has to be true to eleven digits, and has to be shown if it's true to nine."""
    low, high = Fraction("0.001"), Fraction("0.999")
    if text == "(<0.1%)":
        assert share < low - low / 10**11, text
    elif text == "(>99.9%)":
        assert share > high + high / 10**11, text
    else:
        shown = Fraction(text[1:-2]) / 100
        assert low <= shown <= high and low - low / 10**9 <= share <= high + high / 10**9, text
        assert abs(shown - share) <= Fraction("0.00050001"), text


def check_ranking(lines, probability, upgraded):
    rows = table_rows(lines)
    assert sorted(row.title for row in rows) == sorted(upgraded)
    savings = []
    for _, after, change, title in rows:
        check_number(after, upgraded[title])
        saving = probability - upgraded[title]
        if change == "none":
            assert saving == 0
        elif change == "cancels out":
            assert abs(saving) <= (probability + upgraded[title]) / 10**10
            saving = 0
        else:
            amount, remark = change.split()
            assert amount[0] == ("-" if saving > 0 else "+")
            check_number(amount[1:], abs(saving))
            if saving > 0:
                check_percentage(remark, saving / probability)
            else:
                assert remark == "(worse)"
        savings.append(saving)
    check_descending(savings)
    check_ranks([Ranked(int(row.number), row.title, saving) for row, saving in zip(rows, savings)], probability)


def check_ranks(rows, probability):
    """Takes each row with its exact saving. The titles' order is the file's."""

    def agree(a, b, digits):
        """Whether two savings agree to this many digits, and so do the probabilities that they leave."""
        return abs(a - b) * 10**digits <= min(abs(a), abs(b), probability - a, probability - b)

    assert rows == sorted(rows)
    for rank, _, saving in rows:
        assert rank == 1 + sum(other.rank < rank for other in rows)
        above = [other.saving for other in rows if other.rank < rank]
        assert all(other > saving and not agree(other, saving, 11) for other in above)
        run_of_ties = sorted(other.saving for other in rows if other.rank == rank)
        assert all(agree(a, b, 9) for a, b in zip(run_of_ties, run_of_ties[1:]))


def check_station(rng, text, design, upgrades, down):
    probability, cuts = solve(design, down)
    upgraded = {title: probability_of(design | changes, down) for title, changes in upgrades.items()}

    # The list is shortened once at random, and then just has room for every combination.
    for limit in [rng.randrange(len(cuts)), len(cuts) + rng.randrange(2)]:
        result = run(text, down, "-n", limit)
        assert result.returncode == 0, result.stderr
        headline, listing, ranking = [section.splitlines() for section in result.stdout.split("\n\n")]
        assert headline[:-1] == ([f"Down for repair: {', '.join(sorted(set(down)))}"] if down else [])
        check_headline(headline[-1], probability)
        check_listing(listing, design, cuts, limit)
        check_ranking(ranking, probability, upgraded)

    # A limit on size may stop the report, but can't change it.
    cramped = run(text, down, "-n", limit, "--max-size", rng.randrange(40))
    assert (cramped.returncode, cramped.stdout) in [(0, result.stdout), (3, "")]


def check_plans(rng, text, design, upgrades, costs, budget, down):
    probability = probability_of(design, down)
    shown = plans_to_show(all_plans(design, upgrades, costs, budget, down), probability, upgrades)
    pairs = [
        f"{a} / {b} (both define {names[0]})"
        for a, b in itertools.combinations(upgrades, 2)
        if (names := differences(upgrades[a], upgrades[b]))
    ]

    result, usual = run(text, down, "--budget", budget), run(re.sub(r" costs \d+", "", text), down).stdout
    assert result.returncode == 0, result.stderr
    assert run(text, down).stdout == usual and result.stdout.startswith(usual + "\n")
    table, *rest = [section.splitlines() for section in result.stdout[len(usual) + 1 :].split("\n\n")]
    assert rest == ([["Alternatives, which no plan combines:", *pairs]] if pairs else [])
    if not shown:
        assert table == [f"No plan within a budget of {budget} lowers the probability."]

    rows = table_rows(table)
    expected = [(str(plan.cost), " + ".join(plan.titles)) for plan in shown]
    assert [(row.number, row.title) for row in rows] == expected
    for row, plan in zip(rows, shown):
        after = plan.probability
        check_number(row.probability, after)
        check_number(row.change.split()[0].removeprefix("-"), probability - after)
        check_percentage(row.change.split()[1], (probability - after) / probability)

        # One upgrade that makes all of the plan's changes has the same probability and change.
        [alone] = table_rows(ranking_in(run(written(rng, design, {"All": plan.design}), down).stdout))
        assert (alone.probability, alone.change) == (row.probability, row.change)

    cramped = run(text, down, "--budget", budget, "--max-size", rng.randrange(60))
    assert (cramped.returncode, cramped.stdout) in [(0, result.stdout), (3, "")]
