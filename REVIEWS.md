# Reviews

## 2027-01-07, at dc2daa7, after the sponsor column
One bug, in how names match. None was found in the awards, payments, sponsors' notes, trades or prices.

### What was tried
- About 120,000 random rounds of up to 7 proposals went through the built program, and were held
  against a model, written for this review, that tries every portfolio. They had sponsors, minimums,
  decisions, many ties, and amounts from a cent to 10^15, at efforts 0 and 10. Every portfolio,
  tie-break, trade, price, sponsor's share, note and spending order agreed, as did which were refused.
- About 80,000 rounds of 15 to 100 proposals at effort 0, and 3,000 at the default, watched only for
  panics and time. None panicked, and the slowest took 32 seconds.
- Identical proposals, minimums that add up to the whole budget, and one core against four. 1,000
  sponsored proposals with 1,000 funds took 13 seconds.
- Odd files: a byte-order mark, UTF-16, stray quotes, invisible cells, no rows, the same content twice,
  a file cut short, a pipe, the largest amounts, and a full disk for the report.

### Bug: a name with the Turkish ı or İ doesn't match itself in another case, so a proposal is funded twice
The proposals, and then the funds:

    proposal,version,region,purpose,score,2027
    Işık Clinic,full,North,clinic,80,100000
    IŞIK CLINIC,small,North,clinic,50,60000

    fund,amount,purposes,last_year
    General,200000,any,

**Right answer:** one award, of the full version, for 100,000.00. `IŞIK` is `Işık` in capitals, NOTES.md
says that names match "whatever their case", and SPEC.md funds a proposal in exactly one version.
`Isik Clinic` and `ISIK CLINIC` do get that answer.

**What it did:** "Funds 2 of 2 proposals", with both versions awarded, for 160,000.00. It exited with 0,
and gave no warning. `İzmir Clinic` and `izmir clinic` are both funded too. Likewise a fund that's
listed as `Işık Trust` and again as `IŞIK TRUST` is counted twice instead of refused, and the sponsor
`IŞIK TRUST` is refused as unknown when the fund is `Işık Trust`.

### For the owner to decide
Each of these was seen. They look deliberate or allowed, but could hurt a user.
1. **Should names that differ only in the kind of apostrophe be one proposal?** `St Mary's` (full) and
   `St Mary’s` (small) are both funded, with no warning. NOTES.md says that punctuation counts, but
   pasting from a letter makes this slip, and it's hard to see.
2. **Should a sponsor's note say why it fell short?** Take General (1,000, any) and Trust (100, water),
   with A (water, 100) sponsored by General, and B (clinic, 1,000). The note says that General "pays 0.00
   of its 100.00", while all of General goes to B. That follows the first open question in NOTES.md,
   but it reads just like a sponsor that ran out, and it's what staff tell the donor.
3. **Should a proposal's purpose that no fund may pay for be pointed out?** With only a water fund, a
   proposal whose purpose is typed `watr` is reported as "short of money", and its purpose isn't
   printed anywhere. The same slip in the funds file gets a note.
4. **Should a file that ends without a line break get a warning?** If it's cut short in its last cell, a
   cost of `80` is read as `8`, and the award is paid at that cost. Such a file is still valid CSV.
5. **Is it acceptable that a small round can get no answer at the default effort?** With 40 proposals,
   one fund, and four minimums that added up to all of it, one round exited with 3 after 10 seconds.
   `--effort 100` then refused it, rightly.
6. **Should a line break or tab in a name be printed as a space?** It matches as one, but is printed
   as `Hill�Springs`, in the sponsor's note too.
