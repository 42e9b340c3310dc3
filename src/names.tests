// Names that are typed in more than one way: first through the real main, and then by their keys.
import csv
import random
import server/scenarios { CommandResult }
import ./command { Sheets, fund_header, minimum_header, table_in, with_main }
import ./model
import ./printout
import ./round { Round }
import ./typist { blank_looking, disguised, unspelled }

test "the kind of apostrophe, quotation mark or hyphen doesn't make another name" with scenarios {
  with_main(() => {
    proposals = """
      proposal,version,region,purpose,score,2027
      St Mary's,full,North,clinic,80,100000
      St Mary’s,small,North,clinic,50,60000
      Al-Noor,full,North-East,water,70,90000
      Al\u{2011}Noor,small,North-East,water,45,50000
      St Marys,full,North,clinic,30,20000
      The “Hope” Well,full,North,water,60,10000
      """
    result = Sheets {
      proposals,
      funds: fund_header + "General,400000,any,,",
      minimums: minimum_header + "North\u{2013}East,50000\n",
      decisions: "proposal,decision\n\"The \"\"Hope\"\" Well\",decline\n",
    }.run()

    expect table_in(result, "AWARDS") == [
      "St Mary's | full | North | clinic | 80 | 100,000.00",
      "Al-Noor | full | North-East | water | 70 | 90,000.00",
      "St Marys | full | North | clinic | 30 | 20,000.00",
    ]
    expect table_in(result, "REGIONS")[0] == "North-East | 50,000.00 | 90,000.00"
    expect result.stdout.contains("decline The “Hope” Well: lifting it raises the score by 60.")
  })
}

test "a Turkish name is the same in capitals" with scenarios {
  with_main(() => {
    proposals = """
      proposal,version,region,purpose,score,2027,sponsor
      Işık Clinic,full,North,clinic,80,100000,IŞIK TRUST
      IŞIK CLINIC,small,North,clinic,50,60000,Işık Trust
      İzmir Clinic,full,South,clinic,70,90000,
      izmir clinic,small,South,clinic,45,50000,
      """
    funds = fund_header + "General,250000,any,,2027\nIşık Trust,100000,clinic,,\n"
    expect table_in(Sheets { proposals, funds }.run(), "PAYMENTS") == [
      "Işık Clinic | 2027 | Işık Trust | 100,000.00 | 100,000.00",
      "İzmir Clinic | 2027 | General | 90,000.00 | 90,000.00",
    ]
    expect Sheets { proposals, funds: funds + "IŞIK TRUST,100000,clinic,," }.run()
      == CommandResult {
        exit_code: 2,
        stderr: "grants: f.csv, row 4: \"IŞIK TRUST\" is listed twice\n",
      }
  })
}

test "a control character doesn't make another name" with scenarios {
  with_main(() => {
    control = each("\u{0}", "\u{2}", "\u{1f}", "\u{7f}", "\u{9d}")
    proposals = """
      proposal,version,region,purpose,score,2027
      Hill Springs,full,North,water,80,300
      Hill Spr{control}ings,small,North,water,50,60
      """
    once = Sheets { proposals, funds: fund_header + "Water Trust,400,any,," }.run()
    expect table_in(once, "AWARDS") == ["Hill Springs | full | North | water | 80 | 300.00"]

    funds = fund_header + "Water Trust,200,any,,\nWater Trust{control},200,any,,"
    twice = Sheets { proposals, funds }.run()
    expect twice.exit_code == 2
      and twice.stdout == ""
      and twice.stderr.ends_with("is listed twice\n")
  })
}

test "a cell or a row that looks blank is blank" with scenarios {
  with_main(() => {
    proposals = """
      proposal,version,region,purpose,score,2027,2028,sponsor
      Hill Springs,\u{200b},North,water,80,100000,\u{200b},\u{200b}
      \u{200b},,,,,,,
      Hill Spr\u{1f}ings,small,North,water,50,60000,,
      """
    funds = fund_header + "General,200000,any,,\u{200b}"
    result = Sheets { proposals, funds }.run()
    expect table_in(result, "AWARDS") == ["Hill Springs | full | North | water | 80 | 100,000.00"]
    expect table_in(result, "UNSPENT BALANCES")[0].starts_with("General | any | any | 200,000.00")

    nameless = "proposal,region,purpose,score,2027\n\u{200b},North,water,80,100000"
    expect Sheets { proposals: nameless, funds }.run()
      == CommandResult { exit_code: 2, stderr: "grants: p.csv, row 2: the proposal is blank\n" }
  })
}

test "a version's capitals don't decide which one is said to come nearest" with scenarios {
  with_main(() => {
    late = each("late", "Late")
    proposals = "proposal,version,region,purpose,score,2027\nA,{late},N,w,1,15\nA,early,N,w,2,15"
    report = Sheets { proposals, funds: fund_header + "General,10,any,," }.run().stdout
    expect report.contains(`its "early" version is 5.00 short`)
  })
}

// The model's names are plain, so each gets an ending with more to retype.
fn lengthened(column: Str, cell: Str) -> Text {
  is_name =
    column is "proposal" | "version" | "region" | "purpose" | "sponsor" | "fund" | "purposes"
  if not is_name or cell is "" | "any" { return cell }
  cell.split(';').map(name => "{name} d'el-rei \"são joão\"").join(";")
}

// Puts every cell through `retype`, and a blank row above each row.
fn retyped_sheet(sheet: Str, retype: fn(Str) -> Text) -> Text {
  table = csv.rows(sheet, ',')
  var text = ""
  for number, row in table {
    cells = List.filled_by(row.size, at => {
      retype(if number == 0 { copy row[at] } else { lengthened(table[0][at], row[at]) })
    })

    csv.add_exact_row(edit text, row.map(_ => retype("")), ',')
    csv.add_exact_row(edit text, cells, ',')
  }

  text
}

// There are always four sheets, even if the last has only its header.
fn retyped_sheets(round: Round, retype: fn(Str) -> Text) -> Sheets {
  Sheets {
    proposals: retyped_sheet(printout.proposal_sheet(round), retype),
    funds: retyped_sheet(printout.fund_sheet(round), retype),
    minimums: retyped_sheet(printout.minimum_sheet(round), retype),
    decisions: retyped_sheet(printout.decision_sheet(round), retype),
  }
}

test "retyping the names in all four files changes nothing but their spelling" (
  seed: u32,
  is_poor: Bool,
) with scenarios {
  set_time_limit(120s)
  with_main(() => {
    var rng = random.new(seed)
    round = if is_poor {
      model.random_round(seed, 6, 2, 3)
    } else {
      model.with_sponsors(seed, model.decided_round(seed, 6, :many_ties))
    }

    plain = retyped_sheets(round, cell => copy cell).run()
    retyped = retyped_sheets(round, cell => {
      if cell.to_float() is none { disguised(cell, edit rng) } else { copy cell }
    }).run()

    expect plain.exit_code is 0 | 1 and retyped.exit_code == plain.exit_code
    expect unspelled(retyped.stdout) == unspelled(plain.stdout)
  })
}

test "in any column of any file, what looks blank acts just as a blank does" (seed: u32)
    with scenarios {
  set_time_limit(120s)
  with_main(() => {
    round = model.with_sponsors(seed, model.decided_round(seed, 3, :many_ties))
    results = [false, true].map(is_hidden => {
      // A few more cells are wiped, the same ones each time, which is often a mistake.
      var wiper = random.new(seed), rng = random.new(seed + 1)
      retyped_sheets(round, cell => {
        if cell != "" and not wiper.chance(0.01) { return copy cell }
        if is_hidden { blank_looking(edit rng) } else { "" }
      }).run()
    })

    expect results[1] == results[0]
  })
}

fn all_chars() -> List<Char> {
  List.filled_by(0x20000, code => u32(code)).filter_map(code => Char.of(code))
}

test "every letter matches itself in another case" {
  strays = all_chars().filter(char => {
    others = [unicode.upper_char(char), unicode.lower_char(char), unicode.title_char(char)]
    others.any(other => other != char and name_key("{other}") != name_key("{char}"))
  })

  expect strays == []
}

// Unicode takes İ for an I with a dot above, which other marks may come before or after.
test "the four kinds of i match under any marks, and so do names that Unicode matches" {
  var names: List<Text> = [""]
  for _ in 0..4 {
    names = names.flat_map(name => {
      ["i", "İ", "ı", "ﬁ", "z", "\u{301}", "\u{307}", "\u{323}"].map(next => "{name}{next}")
    })

    for name in names {
      expect name_key(unicode.name_key(name)) == name_key(name)
      for other in ["I", "İ", "ı"] { expect name_key(name.replace("i", other)) == name_key(name) }
    }
  }
}

test "whatever a terminal can't show counts as a space, or as nothing" {
  strays = all_chars().filter(char => {
    char.is_unsafe_to_print() and name_key("a{char}b") != if char.is_space() { "a b" } else { "ab" }
  })

  expect strays == []
}
