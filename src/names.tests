// These tests run the real main on names that are typed in more than one way.
import server/scenarios { CommandResult, run_command, write_file }
import ./main
import ./printout { lines_under, rows }

fn with_main(scene: fn()) { scenarios.run(main.main, autostart: false, scene) }

// Of the two sheets, only `proposals` includes its header.
fn run(proposals: Str, funds: Str, options: Str = "") -> CommandResult {
  write_file("p.csv", proposals)
  write_file("f.csv", "fund,amount,purposes,last_year\n{funds}")
  run_command("p.csv f.csv {options}".trim())
}

// The rows of one of the report's tables, with " | " between their cells.
fn table_in(result: CommandResult, title: Str) -> List<Text> {
  expect result.stderr == ""
  rows(lines_under(result.stdout, title)).map(cells => cells.join(" | "))
}

test "the kind of apostrophe, quotation mark or hyphen doesn't make another name" with scenarios {
  with_main(() => {
    proposals = """
      proposal,version,region,purpose,score,2027
      St Mary's,full,North,clinic,80,100000
      St Mary’s,small,North,clinic,50,60000
      Al-Noor,full,North-East,water,70,90000
      Al\u{2011}Noor,small,North-East,water,45,50000
      St Marys,full,North,clinic,30,20000
      The “Hope” Well,full,North,water,60,10000
      """
    write_file("m.csv", "region,minimum\nNorth\u{2013}East,50000\n")
    write_file("d.csv", "proposal,decision\n\"The \"\"Hope\"\" Well\",decline\n")
    result = run(proposals, "General,400000,any,", "--minimums m.csv --decisions d.csv")
    expect table_in(result, "AWARDS") == [
      "St Mary's | full | North | clinic | 80 | 100,000.00",
      "Al-Noor | full | North-East | water | 70 | 90,000.00",
      "St Marys | full | North | clinic | 30 | 20,000.00",
    ]
    expect table_in(result, "REGIONS")[0] == "North-East | 50,000.00 | 90,000.00"
    expect result.stdout.contains("decline The “Hope” Well: lifting it raises the score by 60.")
  })
}
