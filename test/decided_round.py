#!/usr/bin/env python3
"""Plans 400 proposals around 40 decisions with $PROGRAM, and checks the printed report."""
import re

from rounds import (
    after_changes, check_decisions, check_minimums, check_payable, check_report, plan, proposals, rng,
    table, total_score, write_round, write_sheet,
)

PRICE = re.compile(
    r"  (\w+) (\w+)(?: \((\w+)\))?: lifting it (?:gains nothing|raises the score by (\d+))\."
    r"(?: The search stopped early, and another portfolio may score up to (\d+) more\.)?"
)


def check_prices(sections, decisions):
    """Returns the score and the ceiling that are printed for lifting each decision."""
    awards = {name: version for name, version, *_ in table(sections["AWARDS"])}
    bounds = []
    for decision, entry in zip(decisions, sections["DECISIONS"].rstrip().split("\n\n"), strict=True):
        heading, _, changes = entry.partition("\n")
        word, name, version, gain, room = PRICE.fullmatch(heading).groups("")
        after = after_changes(awards, changes)
        assert (name, word, version) == decision
        assert total_score(after) - total_score(awards) == int(gain or 0), entry
        check_minimums(after)
        check_decisions(after, [other for other in decisions if other != decision])
        check_payable(after)
        bounds.append((total_score(after), total_score(after) + int(room or 0)))

    return bounds


def plan_around(decisions, *options):
    write_sheet("d.csv", ["proposal", "decision", "version"], decisions)
    return plan("--decisions", "d.csv", *options)


write_round(400)
decisions = [
    (name, *rng.choice([("fund", ""), ("fund", "v0"), ("decline", "")]))
    for name in rng.sample(sorted(proposals), 40)
]
decided = plan_around(decisions)
check_report(decided, decisions)
prices = check_prices(decided, decisions)
assert "None scores more, or as much" in decided["PORTFOLIO"]

undecided = re.search(r"scores (\d+)\. None scores more", plan()["PORTFOLIO"])[1]
assert f"With no decisions, the best scores {undecided}.\n" in decided["PORTFOLIO"]

# What a hurried search says that it may have missed has to cover what the full one finds.
hurried = plan_around(decisions, "--effort", "0")
check_report(hurried, decisions)
for (score, ceiling), (found, most) in zip(check_prices(hurried, decisions), prices):
    assert score <= most and found <= ceiling

# The dearest decision's price is what a run without it gains.
dearest = prices.index(max(prices))
lifted = plan_around(decisions[:dearest] + decisions[dearest + 1:])
assert f"This portfolio scores {prices[dearest][0]}. None scores more" in lifted["PORTFOLIO"]
