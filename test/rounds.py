"""Generates a large round, plans it with $PROGRAM, and checks a printed report against the input."""
import os
import random
import re
import subprocess
from collections import Counter

YEARS = range(2027, 2032)
PURPOSES = ["water", "clinic", "sanitation", "training"]
REGIONS = ["North", "South", "East", "West", "Coast", "Hills"]
rng = random.Random(2027)
proposals, versions, funds, minimums = {}, {}, {}, {}


def dollars(cents):
    return f"{cents // 100}.{cents % 100:02}"


def cents_in(cell):
    return int(cell.replace(",", "").replace(".", ""))


def write_sheet(name, header, rows):
    with open(name, "w") as sheet:
        for row in [header, *rows]:
            print(*row, sep=",", file=sheet)


def write_round(count):
    for number in range(count):
        name, start, score = f"P{number}", rng.choice(YEARS[:3]), rng.randint(40, 100)
        costs = {year: rng.randint(20_000_00, 200_000_00) for year in range(start, start + rng.randint(1, 3))}
        proposals[name] = (rng.choice(REGIONS), rng.choice(PURPOSES))
        for step in range(rng.randint(1, 3)):
            smaller = {year: cost * (10 - 3 * step) // 10 for year, cost in costs.items()}
            versions[name, f"v{step}"] = (score * (9 - 2 * step) // 9, smaller)

    for number in range(30):
        first = rng.choice(YEARS[:3])
        purposes = PURPOSES if number < 5 else rng.sample(PURPOSES, rng.randint(1, 2))
        funds[f"F{number}"] = (rng.randint(1_000_000_00, 4_000_000_00) * count // 1000, purposes, first, rng.randint(first, 2031))

    minimums = {region: rng.randint(5_000_000_00, 14_000_000_00) * count // 1000 for region in REGIONS}

    write_sheet("p.csv", ["proposal", "version", "region", "purpose", "score", *YEARS], [
        [name, version, *proposals[name], score, *(dollars(costs.get(year, 0)) for year in YEARS)]
        for (name, version), (score, costs) in versions.items()
    ])
    write_sheet("f.csv", ["fund", "amount", "purposes", "first_year", "last_year"], [
        [name, dollars(amount), ";".join(purposes), first, last]
        for name, (amount, purposes, first, last) in funds.items()
    ])
    write_sheet("m.csv", ["region", "minimum"], [[region, dollars(cents)] for region, cents in minimums.items()])


def plan(*options):
    """Returns the report's sections by title."""
    command = [os.environ["PROGRAM"], "p.csv", "f.csv", "--minimums", "m.csv", *options]
    report = subprocess.run(command, check=True, stdout=subprocess.PIPE, text=True).stdout
    parts = re.split(r"^([A-Z][A-Z -]+)\n", report, flags=re.M)
    return dict(zip(parts[1::2], parts[2::2]))


def table(text):
    """Returns the rows between the header and any notes."""
    lines = text.partition("\n  Note: ")[0].strip().splitlines()
    return [re.split(r" {2,}", line.strip()) for line in lines[1:]]


def total_score(portfolio):
    return sum(versions[award][0] for award in portfolio.items())


def check_minimums(portfolio):
    received = Counter()
    for name, version in portfolio.items():
        received[proposals[name][0]] += sum(versions[name, version][1].values())
    assert all(received[region] >= cents for region, cents in minimums.items())


def pooled(portfolio):
    """Returns what's owed for each purpose and year."""
    owed = Counter()
    for name, version in portfolio.items():
        for year, cost in versions[name, version][1].items():
            owed[proposals[name][1], year] += cost

    return owed


def check_payable(portfolio):
    assert is_payable(pooled(portfolio), {name: fund[0] for name, fund in funds.items()}), portfolio


def is_payable(owed, held):
    """Pays by shortest augmenting paths, until nothing is owed or some cost is left with no path."""
    left, paid = Counter(held), Counter()
    payers = {
        (purpose, year): [name for name, (_, purposes, first, last) in funds.items()
                          if purpose in purposes and first <= year <= last]
        for purpose, year in owed
    }

    def shortest_path(start):
        """In each step a fund pays a slot, and pays the next step's slot that much less."""
        queue, seen = [(start, [])], {start}
        for slot, path in queue:
            for fund in payers[slot]:
                if left[fund]:
                    return [*path, (slot, fund)]
                for other in owed:
                    if other not in seen and paid[other, fund]:
                        seen.add(other)
                        queue.append((other, [*path, (slot, fund)]))

        return None

    for slot, cents in owed.items():
        while cents:
            path = shortest_path(slot)
            if not path:
                return False
            undone = [(other, fund) for (_, fund), (other, _) in zip(path, path[1:])]
            last_fund = path[-1][1]
            found = min(cents, left[last_fund], *(paid[step] for step in undone))
            for step in path:
                paid[step] += found
            for step in undone:
                paid[step] -= found
            left[last_fund] -= found
            cents -= found

    return True


def check_accounts(sections, awards):
    paid, spent = Counter(), Counter()
    for name, year, fund, amount, _ in table(sections["PAYMENTS"]):
        _, purposes, first, last = funds[fund]
        assert proposals[name][1] in purposes and first <= int(year) <= last, (name, year, fund)
        paid[name, int(year)] += cents_in(amount)
        spent[fund] += cents_in(amount)

    owed = {(award[0], year): cost for award in awards.items() for year, cost in versions[award][1].items()}
    assert dict(paid) == owed

    unspent = {row[0]: cents_in(row[-1]) for row in table(sections["UNSPENT BALANCES"])}
    assert all(unspent[name] == fund[0] - spent[name] >= 0 for name, fund in funds.items())


HEADING = re.compile(
    r"  (\w+): including it (?:gives the same score|lowers the score by (\d+))\."
    r"(?: The search stopped early, and another trade may score up to (\d+) more\.)?"
)


def after_changes(awards, changes):
    after = dict(awards)
    for verb, changed, version, *_ in table(changes)[:-1]:
        if verb == "drop":
            assert after.pop(changed) == version
        else:
            after[changed] = version.split(" -> ")[-1]

    return after


def check_decisions(portfolio, decisions):
    for name, word, version in decisions:
        assert (name in portfolio) == (word == "fund") and (not version or portfolio[name] == version), name


def check_report(sections, decisions=()):
    """Returns the score and the ceiling that are printed for the best portfolio with each proposal."""
    awards = {name: version for name, version, *_ in table(sections["AWARDS"])}
    assert len(awards) == len(table(sections["AWARDS"])), "a proposal is awarded twice"
    check_minimums(awards)
    check_decisions(awards, decisions)
    check_accounts(sections, awards)

    score = total_score(awards)
    verdict = rf"scores {score}\. (?:None scores more|The search stopped early, and one may score up to (\d+))"
    ceiling = int(re.search(verdict, sections["PORTFOLIO"])[1] or score)
    bounds, losses = {name: (score, ceiling) for name in awards}, []
    for entry in sections["RUNNERS-UP"].split("\n\n"):
        heading, changes = entry.split("\n", 1)
        name, printed_loss, room = HEADING.fullmatch(heading).groups()
        after = after_changes(awards, changes)
        loss = score - total_score(after)
        assert name in after and name not in bounds and loss == int(printed_loss or 0), entry
        check_minimums(after)
        check_decisions(after, decisions)
        check_payable(after)
        bounds[name] = (score - loss, score - loss + int(room or 0))
        losses.append(loss)

    declined = [name for name, word, _ in decisions if word == "decline"]
    assert sorted([*bounds, *declined]) == sorted(proposals)
    assert losses == sorted(losses)
    return bounds
