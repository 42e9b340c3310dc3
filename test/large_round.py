#!/usr/bin/env python3
"""Plans a round of 1,000 proposals with $PROGRAM, and checks the printed report against the input."""
from rounds import check_report, plan, write_round

write_round(1000)
finished = plan()
assert "None scores more, or as much" in finished["PORTFOLIO"]
assert "stopped early" not in finished["RUNNERS-UP"]
best = check_report(finished)

# What a hurried search says that it may have missed has to cover what the full one finds.
hurried = plan("--effort", "0")
assert "stopped early" in hurried["PORTFOLIO"]
for name, (score, ceiling) in check_report(hurried).items():
    assert score <= best[name][0] <= ceiling, name
