#!/usr/bin/env python3
"""Plans 1,000 proposals that all have sponsors with $PROGRAM, and checks the printed payments."""
import csv
from collections import Counter

from rounds import (
    cents_in, check_accounts, funds, is_payable, plan, pooled, proposals, rng, table, versions,
    write_round, write_sheet,
)


def money(cents):
    return f"{cents // 100:,}.{cents % 100:02}"


write_round(1000)
plain = plan()

sponsors = {name: rng.choice(sorted(funds)) for name in proposals}
with open("p.csv") as sheet:
    header, *rows = csv.reader(sheet)
write_sheet("p.csv", [*header, "sponsor"], [[*row, sponsors[row[0]]] for row in rows])
sponsored = plan()
for title in ["PORTFOLIO", "AWARDS", "REGIONS", "RUNNERS-UP"]:
    assert sponsored[title] == plain[title], title

awards = {name: version for name, version, *_ in table(sponsored["AWARDS"])}
check_accounts(sponsored, awards)
shares = Counter({
    (name, int(year)): cents_in(amount)
    for name, year, fund, amount, _ in table(sponsored["PAYMENTS"]) if fund == sponsors[name]
})

# Wherever a sponsor could have paid one more cent in its turn, that would leave something unpaid.
owed, left = pooled(awards), Counter({name: fund[0] for name, fund in funds.items()})
notes, held_back = [], 0
for name, version in awards.items():
    sponsor, purpose, costs = sponsors[name], proposals[name][1], versions[name, version][1]
    _, purposes, first, last = funds[sponsor]
    for year, cost in costs.items():
        owed[purpose, year] -= shares[name, year]
        left[sponsor] -= shares[name, year]
        if shares[name, year] < cost and left[sponsor] and purpose in purposes and first <= year <= last:
            held_back += 1
            assert not is_payable(owed - Counter([(purpose, year)]), left - Counter([sponsor])), name

    paid, total = sum(shares[name, year] for year in costs), sum(costs.values())
    if paid < total:
        notes.append(f"  Note: {sponsor} sponsors {name}, and pays {money(paid)} of its {money(total)}.")

assert held_back, "the round should have sponsors that hold back"
assert notes == [line for line in sponsored["PAYMENTS"].splitlines() if "Note:" in line]
