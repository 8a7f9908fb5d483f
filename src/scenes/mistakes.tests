// Mistakes in the command or the trades, which have the run refused.
import server/scenarios { read_file, run_command, write_file }
import /src/main {
  in_pairs, records, refusal, release_all, release_years, saved_tables, with_tool, write_two_years,
}

with scenarios

test "a mistake in the command or the trades releases nothing" {
  with_tool(() => {
    expect run_command("release none.csv --table a,b --out out")
      == refusal(`"none.csv": no such file or folder`)
    expect run_command("{release_all} --table port,year")
      == refusal(`--table "port,year" uses a column that --each uses too`)
    expect run_command("{release_all} --jobs 0").exit_code == 2
    expect run_command("{release_all} --margin 0").exit_code == 2
    expect run_command("release trades.csv --out out").exit_code == 2

    write_file("trades.csv", "{records}\nAcme,2027,tea,north,Quay,-1")
    expect run_command(release_all)
      == refusal("line 11: the value isn't a whole number from 0 to 10^15")
    expect saved_tables() == [false, false, false, false]
  })
}

test "a ring of tables releases nothing" {
  with_tool(() => {
    write_two_years()
    ring = "--table product,partner --table partner,year --table year,product"
    expect run_command("release trades.csv {ring} --out out") == refusal(
      `--table "year,product" joins columns that other tables already link, which can't be checked`
    )

    expect read_file("out/product+partner.csv") is none
  })
}

test "trades that add up to more than 10^15 release nothing" {
  with_tool(() => {
    write_file(
      "trades.csv",
      "company,year,product,partner,value\nAcme,2024,tin,North,999999999999999\n"
        + in_pairs(["2024,tin,North,1"]),
    )
    expect run_command(release_years) == refusal("line 4: the values add up to more than 10^15")
    expect read_file("out/2024+product+partner.csv") is none
  })
}
