// These tests run the real main on a simulated machine.
import tasks
import server/scenarios { CommandResult, read_file, run_command, write_file }
import ./questions { Answer }

// In 2025 nothing is sensitive. In 2026 all the tin is Acme's.
pub const records = """
  company,year,product,partner,port,value
  Acme,2025,tea,north,Quay,30
  Bolt,2025,tea,north,Quay,20
  Acme,2026,tin,north,Quay,100
  Bolt,2026,tea,north,Quay,50
  Cole,2026,tea,north,Quay,50
  Bolt,2026,tea,north,Dock,40
  Cole,2026,tea,north,Dock,40
  Bolt,2026,tea,south,Dock,30
  Cole,2026,tea,south,Dock,30
  """

pub const release_all =
  "release trades.csv --each year --table product,partner --table product,port --out out"

const expected_files: List<(Text, Text)> = [
  ("2025+product+partner.csv", "product / partner,north,Total\ntea,50,50\nTotal,50,50\n"),
  ("2025+product+port.csv", "product / port,Quay,Total\ntea,50,50\nTotal,50,50\n"),
  (
    "2026+product+partner.csv",
    "product / partner,north,south,Total\ntea,x,60,x\ntin,x,0,x\nTotal,280,60,340\n",
  ),
  (
    "2026+product+port.csv",
    "product / port,Dock,Quay,Total\ntea,140,x,x\ntin,0,x,x\nTotal,140,200,340\n",
  ),
]

pub const report_for_2025 = """
  released 2025+product+partner.csv: 4 cells, 0 sensitive, 0 more hidden
  released 2025+product+port.csv: 4 cells, 0 sensitive, 0 more hidden

  """

pub const product_header = "company,value,product,partner\n"
pub const release_products = "release trades.csv --table product,partner"
pub const release_against_insiders = "{release_products} --insiders --out out"

// A table of two products by three partners, which still lacks its tin to North and South.
pub const tin_and_tea =
  product_header + in_threes(["900,tin,West", "500,tea,North", "500,tea,South", "900,tea,West"])

pub const nothing_hidden = "9 cells, 0 sensitive, 0 more hidden"

// The programs that the command may start. Any but these is the command itself.
fn other_program(name: Str) -> u8 {
  if name.ends_with("broken") { return 7 }
  if name.ends_with("false") { return 1 }
  if name.ends_with("sound") {
    return solve() catch _ { 1 }
  }

  if name.ends_with("failing") {
    _ = tasks.sleep(1s)
    return 1
  }

  if name.ends_with("narrow") {
    return solve_narrowly() catch _ { 1 }
  }

  if name.ends_with("stuck") {
    _ = tasks.sleep(24h)
    return 0
  }

  main()
}

// Gives the lowest figures for both ends.
fn solve_narrowly() -> u8 {
  answer = simplex.solve(json.decode<Question>(io.read_stdin())) else return 1
  io.write_stdout(json.encode(Answer { ..answer, highest: answer.lowest }))
  0
}

pub fn with_tool(scene: fn()) {
  files: [(Str, [u8])] = [("trades.csv", records)]
  scenarios.run(main, autostart: false, files: files, other_programs: other_program, scene)
}

// Says which of the expected files are there, and checks that each of those is whole and right.
pub fn saved_tables() -> List<Bool> {
  expected_files.map(((name, expected)) => {
    text = read_file("out/{name}") else return false
    expect text == expected
    true
  })
}

pub fn refusal(message: Str) -> CommandResult {
  CommandResult { exit_code: 2, stderr: "hide-cells: {message}\n" }
}

// Returns each of these trades twice, once as Bolt's and once as Cole's, so that neither dominates.
pub fn in_pairs(lines: [Str]) -> Text { lines.map(line => "Bolt,{line}\nCole,{line}\n").join("") }

// Returns the trades of three companies that each have a third of these cells.
pub fn in_threes(lines: [Str]) -> Text {
  lines.map(line => "Cole,{line}\nDale,{line}\nEton,{line}\n").join("")
}

// In 2024 nothing is sensitive. In 2025 the tin to North is all Acme's.
pub fn write_two_years() {
  write_file(
    "trades.csv",
    "company,year,product,partner,value\n"
      + in_pairs(["2024,tin,North,50"])
      + "Acme,2025,tin,North,100\n"
      + in_pairs(["2025,tin,South,100", "2025,tea,North,100", "2025,tea,South,100"]),
  )
}

pub const release_years = "release trades.csv --each year --table product,partner --out out"

test "a total that's hidden in one table is hidden and protected in the other" with scenarios {
  with_tool(() => {
    expect run_command(release_all) == CommandResult {
      stdout: report_for_2025
        + "released 2026+product+partner.csv: 9 cells, 2 sensitive, 2 more hidden\n"
        + "released 2026+product+port.csv: 9 cells, 2 sensitive, 2 more hidden\n",
    }

    expect saved_tables() == [true, true, true, true]
  })
}

test "the policy's options are used" with scenarios {
  with_tool(() => {
    expect run_command("{release_all}1 --dominance 60").stdout
      .starts_with("released 2025+product+partner.csv: 4 cells, 4 sensitive")
    write_file(
      "trades.csv",
      "company,a,b,value\n"
        + "A,1,1,100\n"
        + ["1,2", "2,1", "2,2"].map(cell => "B,{cell},25\nC,{cell},25\n").join(""),
    )
    expect run_command("release trades.csv --table a,b --out 49 --margin 49").stdout
      == "released a+b.csv: 9 cells, 1 sensitive, 3 more hidden\n"
    expect run_command("release trades.csv --table a,b --out 50 --margin 50").exit_code == 0
    expect read_file("50/a+b.csv") != read_file("49/a+b.csv")
  })
}

test "a company dominates from just the share given, and a label is encoded in a file's name"
    with scenarios {
  with_tool(() => {
    write_file(
      "trades.csv",
      "company,year,product,partner,value\n"
        + "Acme,2024/25,tin,North,60\nBolt,2024/25,tin,North,40\n"
        + "Acme,2025/26,tin,North,59\nBolt,2025/26,tin,North,41\n",
    )
    expect run_command("{release_years} --dominance 60") == CommandResult {
      stdout: "released 2024%2F25+product+partner.csv: 4 cells, 4 sensitive, 0 more hidden\n"
        + "released 2025%2F26+product+partner.csv: 4 cells, 0 sensitive, 0 more hidden\n",
    }
  })
}

test "four figures of 1 aren't given away by totals of 2" with scenarios {
  with_tool(() => {
    write_file("trades.csv", "company,a,b,value\nA,1,1,1\nB,1,2,1\nC,2,1,1\nD,2,2,1\n")
    expect run_command("release trades.csv --table a,b --out out").exit_code == 0
    expect read_file("out/a+b.csv") == "a / b,1,2,Total\n1,x,x,x\n2,x,x,x\nTotal,x,x,x\n"
  })
}

test "a chain is released once each total is as low as it can go" with scenarios {
  with_tool(() => {
    labels = ["a1,b1,c1,d0", "a0,b0,c1,d1", "a1,b2,c2,d1", "a1,b1,c2,d2", "a1,b2,c2,d0"]
    write_file(
      "trades.csv",
      "company,value,a,b,c,d\n" + labels.map(line => "Acme,1,{line}\n").join(""),
    )
    expect run_command("release trades.csv --table a,b --table b,c --table c,d --out out")
      == CommandResult {
        stdout: "released a+b.csv: 12 cells, 9 sensitive, 0 more hidden\n"
          + "released b+c.csv: 12 cells, 10 sensitive, 0 more hidden\n"
          + "released c+d.csv: 12 cells, 11 sensitive, 0 more hidden\n",
      }
  })
}

test "a mistake in the command or the trades releases nothing" with scenarios {
  with_tool(() => {
    expect run_command("release none.csv --table a,b --out out")
      == refusal(`"none.csv": no such file or folder`)
    expect run_command("{release_all} --table port,year")
      == refusal(`--table "port,year" uses a column that --each uses too`)
    expect run_command("{release_all} --jobs 0").exit_code == 2
    expect run_command("{release_all} --margin 0").exit_code == 2
    expect run_command("release trades.csv --out out").exit_code == 2

    write_file("trades.csv", "{records}\nAcme,2027,tea,north,Quay,-1")
    expect run_command(release_all)
      == refusal("line 11: the value isn't a whole number from 0 to 10^15")
    expect saved_tables() == [false, false, false, false]
  })
}

test "a ring of tables releases nothing" with scenarios {
  with_tool(() => {
    write_two_years()
    ring = "--table product,partner --table partner,year --table year,product"
    expect run_command("release trades.csv {ring} --out out") == refusal(
      `--table "year,product" joins columns that other tables already link, which can't be checked`
    )

    expect read_file("out/product+partner.csv") is none
  })
}

test "trades that add up to more than 10^15 release nothing" with scenarios {
  with_tool(() => {
    write_file(
      "trades.csv",
      "company,year,product,partner,value\nAcme,2024,tin,North,999999999999999\n"
        + in_pairs(["2024,tin,North,1"]),
    )
    expect run_command(release_years) == refusal("line 4: the values add up to more than 10^15")
    expect read_file("out/2024+product+partner.csv") is none
  })
}

test "a folder that has an earlier table is left as it is" with scenarios {
  with_tool(() => {
    write_two_years()
    write_file("out/old.csv", "an earlier table\n")
    expect run_command(release_years) == refusal("the folder for --out isn't empty")
    expect read_file("out/old.csv") == "an earlier table\n"
    expect [2024, 2025].all(year => read_file("out/{year}+product+partner.csv") is none)
  })
}

test "a table that can't be saved is reported, and doesn't stop the others" with scenarios {
  with_tool(() => {
    write_file("trades.csv", "{records}\nAcme,{"1".repeat(300)},tea,north,Quay,0")
    result = run_command(release_all)
    expect result.exit_code == 3 and result.stdout.starts_with("unsaved 111")
    expect saved_tables() == [true, true, true, true]
  })
}

test "of two runs with one folder, only one releases anything" with scenarios {
  with_tool(() => {
    codes = simulate(only: [], () => tasks.map_index(2, _ => run_command(release_all).exit_code))
    expect codes.sorted() == [0, 2]
    expect saved_tables() == [true, true, true, true]
    expect run_command(release_all) == refusal("the folder for --out isn't empty")
  })
}

test "whatever fails, each table is right or missing, and the report is true" with scenarios {
  with_tool(() => {
    result = simulate(() => run_command(release_all))
    for index, is_saved in saved_tables() {
      name = expected_files[index].0
      if result.exit_code == 0 or result.stdout.contains("released {name}") { expect is_saved }
      if result.stdout.contains("withheld {name}") { expect not is_saved }
    }
  })
}
