// Rounds with one fund and many regions, where any one award meets its region's minimum.
import server/scenarios { CommandResult, run_command, write_file }
import ./main

// Runs the real main with a minimum of 10,000 for each of 25 regions.
fn run(proposal_rows: [Text], dollars: Int) -> CommandResult {
  write_file("p.csv", "proposal,region,purpose,score,2027\n" + proposal_rows.join(""))
  write_file("f.csv", "fund,amount,purposes,last_year\nGeneral,{dollars},any,\n")
  write_file("m.csv", "region,minimum\n" + List.filled_by(25, r => "R{r},10000\n").join(""))
  run_command("p.csv f.csv --minimums m.csv")
}

fn three_in_each_region() -> List<Text> {
  List.filled_by(75, p => "P{p},R{p % 25},water,{40 + p * 7 % 60},{(20 + p * p % 181) * 1000}\n")
}

fn small_and_large_in_each_region() -> List<Text> {
  List.filled_by(25, r => "S{r},R{r},water,50,20000\nL{r},R{r},water,70,50000\n")
}

const shut_out = "no trade helps. With it, the regional minimums can't be met.\n"

test "75 proposals in 25 regions get their best portfolio, and every trade" with scenarios {
  scenarios.run(main.main, autostart: false, () => {
    tight = run(three_in_each_region(), 1_690_000).stdout
    expect tight.starts_with("""
      PORTFOLIO
        Funds 28 of 75 proposals, with 1,690,000.00 of the 1,690,000.00 available.
        This portfolio scores 1903. None scores more, or as much for less money.
      """)
    expect tight.count("including it") == 45 and not tight.contains("stopped")
    expect tight.ends_with("  P30: {shut_out}\n  P52: {shut_out}")

    looser = run(three_in_each_region(), 1_850_000).stdout
    expect looser.contains("This portfolio scores 2087. None scores more, or as much")
    expect not looser.contains("stopped")
  })
}

test "money for just each region's cheapest proposal leaves no trade" with scenarios {
  scenarios.run(main.main, autostart: false, () => {
    printed = run(small_and_large_in_each_region(), 500_000).stdout
    expect printed.contains("Funds 25 of 50 proposals, with 500,000.00 of the 500,000.00")
    expect printed.contains("This portfolio scores 1250. None scores more, or as much")
    expect printed.ends_with(
      "RUNNERS-UP\n" + List.filled_by(25, r => "  L{r}: {shut_out}").join("\n")
    )
  })
}

test "too little for each region's cheapest proposal is refused" with scenarios {
  scenarios.run(main.main, autostart: false, () => {
    named = List.filled_by(25, r => "R{r} (10,000.00)").join(", ")
    expect run(small_and_large_in_each_region(), 490_000) == CommandResult {
      exit_code: 1,
      stderr: "grants: the funds can't meet these minimums together: {named}\n",
    }
  })
}
