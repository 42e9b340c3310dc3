#!/usr/bin/env python3
"""Gives $PROGRAM ten seconds for each of many rounds with one fund and 25 small minimums."""
import os
import subprocess

from rounds import write_sheet

VARIED = [(p % 25, 40 + p * 7 % 60, (20 + p * p % 181) * 1000) for p in range(75)]
ALIKE = [(region, *kind) for region in range(25) for kind in [(50, 20_000), (70, 50_000), (90, 90_000)]]


def best_score(proposals, dollars):
    """Works from a table of the least that each score costs. Returns None if there's no portfolio."""
    costs = {0: 0}
    for region in range(25):
        awarded = {}
        for _, score, cost in (each for each in proposals if each[0] == region):
            for total, spent in [*costs.items(), *awarded.items()]:
                awarded[total + score] = min(spent + cost, awarded.get(total + score, spent + cost))
        costs = awarded

    return max((total for total, spent in costs.items() if spent <= dollars), default=None)


write_sheet("m.csv", ["region", "minimum"], [[f"R{region}", 10_000] for region in range(25)])
for proposals in VARIED, ALIKE:
    write_sheet("p.csv", ["proposal", "region", "purpose", "score", 2027], [
        [f"P{p}", f"R{region}", "water", score, cost] for p, (region, score, cost) in enumerate(proposals)
    ])
    for dollars in range(490_000, 4_000_000, 400_000):
        write_sheet("f.csv", ["fund", "amount", "purposes", "last_year"], [["General", dollars, "any", ""]])
        command = [os.environ["PROGRAM"], "p.csv", "f.csv", "--minimums", "m.csv"]

        # The other scripts run at the same time, so this counts the program's own time, on all cores.
        before = os.times().children_user
        run = subprocess.run(command, capture_output=True, text=True)
        assert os.times().children_user - before < 10, dollars
        assert "stopped" not in run.stdout + run.stderr, dollars
        if best := best_score(proposals, dollars):
            assert f"This portfolio scores {best}. None scores more, or as much" in run.stdout, dollars
        else:
            assert run.returncode == 1, dollars
