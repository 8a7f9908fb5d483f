import tasks
import ./plans { Plan }
import ./samples { Layout, SmallTrade, SmallTrades }
import ./trades { Trade }

fn passes(edit audit: Audit, at: Size) -> Bool {
  answer = samples.solved(audit.question(at))
  if audit.judge(at, answer) is some(pass) { audit.record(pass) }
  audit.has_passed[at]
}

// Checks and hides, one cell at a time, until every cell has passed or nothing more is proposed.
fn protected(group: Group) -> Audit {
  finder = Finder.new(group)
  var audit = Audit.new(group)
  while audit.pending().first() is some(at) {
    if passes(edit audit, at) { continue }

    more = finder.cells_to_hide(audit, at)
    if more.is_empty() { break }
    for cell in more {
      expect not audit.is_hidden[cell] and group.cells[cell].value > 0
      audit.hide(cell)
    }
  }

  audit
}

// Hides all that's ever proposed for one cell, and only then checks it.
fn is_safe_unaided(edit audit: Audit, at: Size) -> Bool {
  finder = Finder.new(audit.group)
  loop {
    more = finder.cells_to_hide(audit, at)
    if more.is_empty() { break }
    for cell in more { audit.hide(cell) }
  }

  passes(edit audit, at)
}

fn drawn(audit: Audit, table: Size = 0) -> List<Text> {
  audit.group.tables[table].grid.map(row => {
    row.map(at => if audit.published(at) is some(figure) { "{figure}" } else { "x" }).join(" ")
  })
}

test "the smallest rectangle that has enough room is hidden" {
  expect drawn(protected(samples.group_of(["100* 80 20", "20 80 4", "30 80 30"])))
    == ["x 80 x 200", "20 80 4 104", "x 80 x 140", "150 240 54 444"]
}

test "a rectangle is chosen for corners that are hidden anyway" {
  expect drawn(protected(samples.group_of(["100* 20 80", "20 20 20", "80 20 100*"])))
    == ["x 20 x 200", "20 20 20 60", "x 20 x 200", "200 60 200 460"]
}

test "two small rectangles can add up to the margin" {
  expect drawn(protected(samples.group_of(["100* 12 12 12 12", "60 60 60 60 60"])))
    == ["x x x 12 12 148", "x x x 60 60 300", "160 72 72 72 72 448"]
}

test "totals are hidden where the inner cells are empty" {
  expect drawn(protected(samples.group_of(["100* 0", "0 60"]))) == ["x 0 x", "0 60 60", "x 60 x"]
}

test "a cell of 1 gets a rectangle that lets it rise" {
  expect drawn(protected(samples.group_of(["1* 2 9", "2 2 9", "9 9 9"])))
    == ["x x 9 12", "x x 9 13", "9 9 9 27", "12 13 27 52"]

  // The cell of 1 at the far corner would rise with it, so it's no obstacle.
  expect drawn(protected(samples.group_of(["1* 2 9", "2 1* 9", "9 9 9"])))
    == ["x x 9 12", "x x 9 12", "9 9 9 27", "12 12 27 51"]
}

const shared_totals = """
  company,product,partner,port,value
  Acme,tin,north,Quay,100
  Bolt,tea,north,Quay,50
  Cole,tea,north,Quay,50
  Bolt,tea,north,Dock,40
  Cole,tea,north,Dock,40
  Bolt,tea,south,Dock,30
  Cole,tea,south,Dock,30
  """

test "a hidden total gets a rectangle in each table that shows it" {
  plan = Plan.new(["product,partner", "product,port"], [])
  var audit = Audit.new(
    samples.groups_from(trades.read(shared_totals, plan.columns), plan, samples.policy)[0]
  )
  tin_to_north = audit.group.tables[0].grid[1][0]
  for at in Finder.new(audit.group).cells_to_hide(audit, tin_to_north) { audit.hide(at) }
  expect drawn(audit, 0) == ["x 60 x", "x 0 x", "280 60 340"]
  expect drawn(audit, 1) == ["140 x x", "0 x x", "140 200 340"]
}

// Acme's one cell in the first table is spread thinly over the second, and more thinly still over
// the third, so that the patterns around it add up to less than its margin.
test "patterns further off are hidden when those around a cell are used up" {
  var records = "company,a,b,c,d,value\n"
  for c in 0..30 {
    for d in 0..40 {
      for trader in ["Acme,0,0", "Bolt,1,1", "Cole,1,1"] { records.add("{trader},{c},{d},1\n") }
    }
  }

  plan = Plan.new(["a,b", "b,c", "c,d"], [])
  group = samples.groups_from(trades.read(records, plan.columns), plan, samples.policy)[0]
  var audit = Audit.new(group)
  expect is_safe_unaided(edit audit, 0)
}

test "any tables can be protected" (small_trades: SmallTrades, layout: Layout) {
  audit = protected(samples.small_group(small_trades, layout))
  expect audit.pending().is_empty()
}

// The total for a0 is at least 3, since it has all of c0's three cells. But those reach it by way
// of two labels of b, so no one row or column shows that.
test "a total in a chain passes at its real floor" {
  labels: [[u8; 4]] = [[0, 0, 0, 0], [0, 1, 0, 1], [0, 1, 0, 2], [1, 2, 1, 0]]
  small_trades = labels.map(([a, b, c, d]) => SmallTrade { company: 0, a, b, c, d, value: 1 })
  audit = protected(samples.small_group(small_trades, :chain))
  expect audit.pending().is_empty()
}

test "with no solver's help, patterns are proposed until a cell is safe" (
  small_trades: SmallTrades,
  layout: Layout,
) {
  var audit = Audit.new(samples.small_group(small_trades, layout))
  for at in audit.pending() { expect is_safe_unaided(edit audit, at) }
}

// No other group hears from its solvers during a search, and the deadline isn't noticed. So its
// work has to grow with the number of cells, and not with the ways to combine the tables.
test "the search for a pattern is quick, for every kind of cell in large tables" {
  plan = samples.plan_for(each(Layout.all).tables)
  var all_trades = List<Trade>()
  for a in 0..100 {
    for b in 0..100 {
      numbers = [a, b, (a + b) % 100, (a + 2 * b) % 100]
      labels = plan.columns.map(column => "{numbers[Int(column[0] - 'a')]}")
      all_trades.push(Trade { company: "Acme", value: 9, labels })
    }
  }

  group = samples.groups_from(all_trades, plan, samples.policy)[0]
  (finder, audit) = (Finder.new(group), Audit.new(group))
  for table in group.tables {
    for (row, column) in [(0, 0), (0, 100), (100, 0), (100, 100)] {
      at = table.grid[row][column]
      limits = tasks.Limits { cpu: :total(2s) }
      expect tasks.isolated(limits: limits, () => finder.cells_to_hide(audit, at)) == []
    }
  }
}
