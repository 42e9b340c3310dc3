# Reviews

## 2027-01-07, at dc2daa7, after the sponsor column
One bug, in how names match. None was found in the awards, payments, sponsors' notes, trades or prices.

### What was tried
- About 120,000 random rounds of up to 7 proposals went through the built program, and were held
  against a model, written for this review, that tries every portfolio. They had sponsors, minimums,
  decisions, many ties, and amounts from a cent to 10^15, at efforts 0 and 10. Every portfolio,
  tie-break, trade, price, sponsor's share, note and spending order agreed, as did which were refused.
- About 80,000 rounds of 15 to 100 proposals at effort 0, and 3,000 at the default, watched only for
  panics and time. None panicked, and the slowest took 32 seconds.
- Identical proposals, minimums that add up to the whole budget, and one core against four. 1,000
  sponsored proposals with 1,000 funds took 13 seconds.
- Odd files: a byte-order mark, UTF-16, stray quotes, invisible cells, no rows, the same content twice,
  a file cut short, a pipe, the largest amounts, and a full disk for the report.

### Bug: a name with the Turkish ı or İ doesn't match itself in another case, so a proposal is funded twice
The proposals, and then the funds:

    proposal,version,region,purpose,score,2027
    Işık Clinic,full,North,clinic,80,100000
    IŞIK CLINIC,small,North,clinic,50,60000

    fund,amount,purposes,last_year
    General,200000,any,

**Right answer:** one award, of the full version, for 100,000.00. `IŞIK` is `Işık` in capitals, NOTES.md
says that names match "whatever their case", and SPEC.md funds a proposal in exactly one version.
`Isik Clinic` and `ISIK CLINIC` do get that answer.

**What it did:** "Funds 2 of 2 proposals", with both versions awarded, for 160,000.00. It exited with 0,
and gave no warning. `İzmir Clinic` and `izmir clinic` are both funded too. Likewise a fund that's
listed as `Işık Trust` and again as `IŞIK TRUST` is counted twice instead of refused, and the sponsor
`IŞIK TRUST` is refused as unknown when the fund is `Işık Trust`.

### For the owner to decide
Each of these was seen. They look deliberate or allowed, but could hurt a user.
1. **Should names that differ only in the kind of apostrophe be one proposal?** `St Mary's` (full) and
   `St Mary’s` (small) are both funded, with no warning. NOTES.md says that punctuation counts, but
   pasting from a letter makes this slip, and it's hard to see.
2. **Should a sponsor's note say why it fell short?** Take General (1,000, any) and Trust (100, water),
   with A (water, 100) sponsored by General, and B (clinic, 1,000). The note says that General "pays 0.00
   of its 100.00", while all of General goes to B. That follows the first open question in NOTES.md,
   but it reads just like a sponsor that ran out, and it's what staff tell the donor.
3. **Should a proposal's purpose that no fund may pay for be pointed out?** With only a water fund, a
   proposal whose purpose is typed `watr` is reported as "short of money", and its purpose isn't
   printed anywhere. The same slip in the funds file gets a note.
4. **Should a file that ends without a line break get a warning?** If it's cut short in its last cell, a
   cost of `80` is read as `8`, and the award is paid at that cost. Such a file is still valid CSV.
5. **Is it acceptable that a small round can get no answer at the default effort?** With 40 proposals,
   one fund, and four minimums that added up to all of it, one round exited with 3 after 10 seconds.
   `--effort 100` then refused it, rightly.
6. **Should a line break or tab in a name be printed as a space?** It matches as one, but is printed
   as `Hill�Springs`, in the sponsor's note too.

## 2027-01-07, at 7e4060c, a second look
Two more bugs: one in finding a portfolio, and one in how names match. The Turkish one above is still
open. The payments and the sponsors' notes were read in the code, but not held against a model again.

### What was tried
- Rounds with a shape, in place of random ones: scores that are all equal, from 1 to 5, or in
  proportion to cost, yearly budgets, gifts for a single project, and a small minimum for every region.
- 1,000 such rounds of 200 proposals at effort 0, watched for panics and time. None panicked, and the
  slowest took 4 seconds.
- 150 rounds of 25 proposals, each run again with its rows shuffled and its amounts about 10^8 times
  as large. The best score, and what each trade loses and each price gains, stayed the same.
- 40 versions of each proposal, 30 years, 1,000 purposes, 5,000 proposals with money for all or for
  none, and 600 decisions that are all `fund` or all `decline`. Each took under 5 seconds.
- 24 pairs of spellings of a name, row numbers after blank lines and line breaks in a cell, CR and
  CRLF, a link, a folder, the wrong file for an option, and the report piped back in.

### Bug 1: with a small minimum for each of many regions, an easy round gets no portfolio
This makes 75 proposals of 20,000 to 200,000, three in each of 25 regions, for one year and one fund.
Each region's minimum is 10,000, so it only asks that every region get some award.

    awk 'BEGIN {
      print "proposal,region,purpose,score,2027" > "p.csv"; print "region,minimum" > "m.csv"
      for (i = 0; i < 75; i++)
        print "P" i ",R" i % 25 ",water," 40 + i * 7 % 60 "," (20 + i * i % 181) * 1000 > "p.csv"
      for (r = 0; r < 25; r++) print "R" r ",10000" > "m.csv" }'
    printf 'fund,amount,purposes,last_year\nGeneral,1700000,any,\n' > f.csv
    grants p.csv f.csv --minimums m.csv

**Right answer:** a portfolio, within seconds. Each region's cheapest proposal meets every minimum for
1,540,000.00 in all, which leaves 160,000.00 to spare. The best portfolio scores 1910, by a table
over regions and money. Given those 25 proposals as `fund` decisions, the program itself prints a
portfolio, and finds the 1910.

**What it did:** it exited with 3 after 19 seconds, with "the search stopped before it found a way to
meet the minimums. Try a higher --effort". `--effort 100` said the same after 3 minutes, and
`--effort 1000` had printed nothing when it was stopped after 40. README.md allows exit 3, but this is
minutes of work for no answer, on a round that staff could fill by hand. Unlike in question 5 above,
the minimums come to only 15% of the money, and a higher effort didn't help.

Other rounds of this kind go wrong too, at the default effort:
- With 1,850,000 in the fund, it takes 69 seconds, and prints a portfolio that scores 2002 where the
  best scores 2087. None of its 46 trades is settled. It does say that it stopped early.
- Take 25 regions with that minimum, each with one proposal of 20,000 (score 50) and one of 50,000
  (score 70). A fund of 490,000 should be refused with exit 1, since 25 awards cost at least 500,000.
  It exits with 3. With 500,000, none of the 25 runners-up can have a trade, but each gets "the search
  stopped before it found a trade" in place of "no trade helps".

### Bug 2: a control character in a name makes it another name, so a proposal is funded twice
The second row has U+001F inside `Springs`, which is how Word keeps an optional hyphen.

    printf 'proposal,version,region,purpose,score,2027\n' > p.csv
    printf 'Hill Springs,full,North,water,80,100000\n' >> p.csv
    printf 'Hill Spr\037ings,small,North,water,50,60000\n' >> p.csv
    printf 'fund,amount,purposes,last_year\nGeneral,200000,any,\n' > f.csv
    grants p.csv f.csv

**Right answer:** one award, of the full version, for 100,000.00, or else a refusal of the row. The
character has no glyph, NOTES.md says that names match whatever "invisible characters" they have, and
SPEC.md funds one version. Unicode's own optional hyphen, U+00AD, does get one award.

**What it did:** "Funds 2 of 2 proposals", for 160,000.00, with exit 0. The only sign is that the second
is printed as `Hill Spr�ings`. U+0000, U+0002, U+007F and U+009D do the same. A fund that's listed
again with U+0002 after its name is counted twice instead of refused.

### For the owner to decide
Each of these was seen, with exit 0 and no warning. The numbers go on from the list above.

7. **Should a fund called `Total` be refused?** Funds of 100 and 100, and a spreadsheet's last row
   `Total,200,any,`, count as 400, and an award of 300 is paid. It's refused if its purposes are blank.
8. **Should a ditto mark in `notes` be caught?** If two rows in a row have just `"` there, the second
   row becomes part of the first one's note, and its proposal is in no part of the report. That's valid
   CSV, and only a file that's typed by hand would have it.
9. **Should a cost of `000` be refused?** Under `2027,2028,notes`, the hand-typed `120,000,` is read as
   120.00 in 2027 and nothing in 2028, and the award is paid at that cost.
10. **Should a region with no minimum be pointed out, when others have one?** A proposal in `Nroth`
    doesn't count toward North, and can be told "With it, the regional minimums can't be met". The only
    sign is an extra line under REGIONS.
11. **Should look-alike characters match, as question 1 asks of apostrophes?** Each of these pairs is
    funded twice: `Al-Noor` with a plain and a non-breaking hyphen, Romanian `Ș` and `Ş`, and Greek
    `Κλινική` and `ΚΛΙΝΙΚΗ`, whose capitals are properly written without the accent.
12. **Should README.md say that gifts for single projects are slow?** 300 proposals with one general
    fund took under a second. 200 with 60 such gifts as well took 86 seconds, and the portfolio
    was only known to be within 3% of the best. The report does say that it stopped early.
