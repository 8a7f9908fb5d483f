// What the tests in scenes/ share. Those run the real main on a simulated machine.
import tasks
import server/scenarios { CommandResult, read_file, write_file }
import ./questions { Answer }

// Runs the scene on a machine whose trades.csv has `records`.
pub fn with_tool(scene: fn()) {
  files: [(Str, [u8])] = [("trades.csv", records)]
  scenarios.run(main, autostart: false, files: files, other_programs: other_program, scene)
}

// The programs that the command may start. Any but these is the command itself.
fn other_program(name: Str) -> u8 {
  if name.ends_with("broken") { return 7 }
  if name.ends_with("false") { return 1 }
  if name.ends_with("sound") {
    return solve() catch _ { 1 }
  }

  if name.ends_with("failing") {
    _ = tasks.sleep(1s)
    return 1
  }

  if name.ends_with("narrow") {
    return solve_narrowly() catch _ { 1 }
  }

  if name.ends_with("stuck") {
    _ = tasks.sleep(24h)
    return 0
  }

  main()
}

// Gives the lowest figures for both ends.
fn solve_narrowly() -> u8 {
  answer = simplex.solve(json.decode<Question>(io.read_stdin())) else return 1
  io.write_stdout(json.encode(Answer { ..answer, highest: answer.lowest }))
  0
}

pub fn refusal(message: Str) -> CommandResult {
  CommandResult { exit_code: 2, stderr: "hide-cells: {message}\n" }
}

// Returns each of these trades twice, once as Bolt's and once as Cole's, so that neither dominates.
pub fn in_pairs(lines: [Str]) -> Text { lines.map(line => "Bolt,{line}\nCole,{line}\n").join("") }

// Returns the trades of three companies that each have a third of these cells.
pub fn in_threes(lines: [Str]) -> Text {
  lines.map(line => "Cole,{line}\nDale,{line}\nEton,{line}\n").join("")
}

// In 2025 nothing is sensitive. In 2026 all the tin is Acme's.
pub const records = """
  company,year,product,partner,port,value
  Acme,2025,tea,north,Quay,30
  Bolt,2025,tea,north,Quay,20
  Acme,2026,tin,north,Quay,100
  Bolt,2026,tea,north,Quay,50
  Cole,2026,tea,north,Quay,50
  Bolt,2026,tea,north,Dock,40
  Cole,2026,tea,north,Dock,40
  Bolt,2026,tea,south,Dock,30
  Cole,2026,tea,south,Dock,30
  """

pub const release_all =
  "release trades.csv --each year --table product,partner --table product,port --out out"

// What `release_all` makes of `records`.
pub const expected_files: List<(Text, Text)> = [
  ("2025+product+partner.csv", "product / partner,north,Total\ntea,50,50\nTotal,50,50\n"),
  ("2025+product+port.csv", "product / port,Quay,Total\ntea,50,50\nTotal,50,50\n"),
  (
    "2026+product+partner.csv",
    "product / partner,north,south,Total\ntea,x,60,x\ntin,x,0,x\nTotal,280,60,340\n",
  ),
  (
    "2026+product+port.csv",
    "product / port,Dock,Quay,Total\ntea,140,x,x\ntin,0,x,x\nTotal,140,200,340\n",
  ),
]

pub const report_for_2025 = """
  released 2025+product+partner.csv: 4 cells, 0 sensitive, 0 more hidden
  released 2025+product+port.csv: 4 cells, 0 sensitive, 0 more hidden

  """

// Says which of the expected files are there, and checks that each of those is whole and right.
pub fn saved_tables() -> List<Bool> {
  expected_files.map(((name, expected)) => {
    text = read_file("out/{name}") else return false
    expect text == expected
    true
  })
}

// In 2024 nothing is sensitive. In 2025 the tin to North is all Acme's.
pub fn write_two_years() {
  write_file(
    "trades.csv",
    "company,year,product,partner,value\n"
      + in_pairs(["2024,tin,North,50"])
      + "Acme,2025,tin,North,100\n"
      + in_pairs(["2025,tin,South,100", "2025,tea,North,100", "2025,tea,South,100"]),
  )
}

pub const release_years = "release trades.csv --each year --table product,partner --out out"

pub const product_header = "company,value,product,partner\n"
pub const release_products = "release trades.csv --table product,partner"
pub const release_against_insiders = "{release_products} --insiders --out out"

// A table of two products by three partners, which still lacks its tin to North and South.
pub const tin_and_tea =
  product_header + in_threes(["900,tin,West", "500,tea,North", "500,tea,South", "900,tea,West"])

pub const nothing_hidden = "9 cells, 0 sensitive, 0 more hidden"
