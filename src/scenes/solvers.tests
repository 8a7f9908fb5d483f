// Faulty solvers, and the deadline. main.tests has the programs in /bin.
import server/scenarios { CommandResult, read_file, run_command, write_file }
import /src/main {
  records, release_all, release_years, report_for_2025, saved_tables, with_tool, write_two_years,
}

with scenarios

fn only_2025(reason: Str) -> CommandResult {
  withheld = ["partner", "port"].map(name => "withheld 2026+product+{name}.csv: {reason}\n")
  CommandResult { exit_code: 1, stdout: report_for_2025 + withheld.join("") }
}

test "tables are withheld if every solver times out or fails" {
  with_tool(() => {
    expect run_command("{release_all} -j 1 --solver /bin/stuck --solver /bin/broken") == only_2025(
      "no answer for product=tin, partner=north: solver 1 timed out; solver 2 ended with code 7"
    )

    expect saved_tables() == [true, true, false, false]
  })
}

test "a solver that's named twice is tried twice" {
  with_tool(() => {
    write_two_years()
    expect run_command("{release_years} --solver /bin/false --solver /bin/false") == CommandResult {
      exit_code: 1,
      stdout: "released 2024+product+partner.csv: 4 cells, 0 sensitive, 0 more hidden\n"
        + "withheld 2025+product+partner.csv: no answer for product=tin, partner=North: "
        + "solver 1 ended with code 1; solver 2 ended with code 1\n",
    }

    expect read_file("out/2024+product+partner.csv")
      == "product / partner,North,Total\ntin,100,100\nTotal,100,100\n"
    expect read_file("out/2025+product+partner.csv") is none
  })
}

test "a solver that hangs doesn't use up a sound spare's time" {
  with_tool(() => {
    write_file("trades.csv", run_command("invent").stdout)
    result = run_command(
      "{release_all} --solver /bin/stuck --solver /bin/sound --timeout 300ms --deadline 6s"
    )
    expect result.exit_code == 0 and result.stdout.count("released ") == 6
  })
}

test "a solver that fails slowly or finds too little doesn't use up a sound one's time" {
  (faulty, is_first) = (each("/bin/failing", "/bin/narrow"), each(true, false))
  (first, second) = if is_first { (faulty, "/bin/sound") } else { ("/bin/sound", faulty) }
  with_tool(() => {
    write_file("trades.csv", run_command("invent").stdout)
    start = Clock.monotonic()
    alone = run_command("{release_all} --solver /bin/sound --margin 80")

    // It may take a second to find out that a solver fails.
    time = (Clock.monotonic() - start) * 3 + if first == "/bin/failing" { 1s } else { 0s }
    options = "--solver {first} --solver {second} --margin 80 --deadline {time.ms()}ms"
    expect run_command("{release_all}2 {options}") == alone
    for line in alone.stdout.lines() {
      name = line.trim_prefix("released ").cut(':').0
      expect read_file("out2/{name}") == read_file("out/{name}")
    }
  })
}

test "the tables that passed are released at the deadline" {
  with_tool(() => {
    start = Clock.monotonic()
    expect run_command("{release_all} --solver /bin/stuck --deadline 20s")
      == only_2025("the deadline came before its checks had passed")
    expect 20s <= Clock.monotonic() - start < 21s
    expect saved_tables() == [true, true, false, false]
  })
}

test "a deadline of 0s withholds even a year that needs no solver" {
  with_tool(() => {
    write_two_years()
    names = [2024, 2025].map(year => "{year}+product+partner.csv")
    lines = names.map(name => "withheld {name}: the deadline came before its checks had passed\n")
    expect run_command("{release_years} --deadline 0s")
      == CommandResult { exit_code: 1, stdout: lines.join("") }
    expect names.all(name => read_file("out/{name}") is none)
  })
}

test "a year that needs no solver is released behind four that are stuck" {
  with_tool(() => {
    stuck_years = [2021, 2022, 2023, 2024].map(year => "\nAcme,{year},tin,north,Quay,100")
    write_file("trades.csv", records + stuck_years.join(""))
    result = run_command("{release_all} --solver /bin/stuck --deadline 2s")
    expect result.exit_code == 1 and result.stdout.contains(report_for_2025)
    expect saved_tables() == [true, true, false, false]
  })
}
