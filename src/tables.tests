import ./samples { Layout, SmallTrade, SmallTrades }

const records = """
  company,year,product,partner,port,value
  Acme,2026,tea,north,Quay,90
  Bolt,2026,tea,south,Quay,10
  Bolt,2026,rice,south,Dock,40
  Acme,2026,rice,south,Dock,25
  Acme,2026,rice,south,Quay,15
  Acme,2025/6,tin,north,Dock,7
  """

fn groups_for(wanted: [Text]) -> List<Group> {
  plan = Plan.new(wanted, ["year"])
  samples.groups_from(trades.read(records, plan.columns), plan, samples.policy)
}

// Puts a star after each sensitive figure.
fn Group.drawn(self, table: Table) -> List<Text> {
  table.grid.map(row => {
    row.map(at => "{@cells[at].value}{if @cells[at].is_sensitive() { "*" } else { "" }}").join(" ")
  })
}

test "a table has sorted labels and totals, and adds up each company's trades" {
  group = groups_for(["product,partner"])[1]
  table = group.tables[0]
  expect table.row_labels == ["rice", "tea", "Total"]
  expect table.column_labels == ["north", "south", "Total"]
  expect group.drawn(table) == ["0 80 80", "90* 10* 100*", "90* 90 180*"]
}

test "each year is a group, whose tables have names that are safe for files" {
  names = groups_for(["product,partner", "port,product"])
    .map(group => { group.tables.map(table => table.name).join(" ") })

  expect names
    == ["2025%2F6+product+partner 2025%2F6+port+product", "2026+product+partner 2026+port+product"]
}

test "a total is one cell, whether a table shows it in a row or a column" {
  group = groups_for(["product,partner", "port,product"])[1]
  expect group.tables[0].grid.map(row => row[2]) == group.tables[1].grid[2]
  expect group.cells[group.tables[1].grid[2][1]].name == "product=tea"
  expect group.cells.size == 9 + 9 - 3
}

test "a row or a column is found by the way that it runs" {
  group = groups_for(["product,partner", "port,product"])[1]
  (product, partner, port) = (1, 2, 3)
  (across, within, totals): (Size, Size?, Str) = each(
    (partner, product, "product=rice; product=tea"),
    (product, port, "port=Dock; port=Quay"),
    (port, none, "the grand total"),
  )

  found = group.find_sums(across, within).map(at => group.cells[group.sums[at].total].name)
  expect found.join("; ") == totals
}

// The labels of generated trades begin with the name of their column.
fn is_in(trade: SmallTrade, label: Str) -> Bool {
  label == "Total" or trade.label(label[..1]) == label
}

test "every cell matches a plain count of the trades" (small_trades: SmallTrades, layout: Layout) {
  group = samples.small_group(small_trades, layout)
  var positions = Map<List<Text>, Size>()
  for table in group.tables {
    for r, row in table.row_labels {
      for c, column in table.column_labels {
        inside = small_trades.filter(trade => is_in(trade, row) and is_in(trade, column))
        total = inside.sum(trade => Int(trade.value))
        is_dominated = total > 0 and inside.any(trade => {
          own = inside.filter(other => other.company == trade.company)
          own.sum(other => Int(other.value)) * 10 >= total * 7
        })

        at = table.grid[r][c]
        expect group.cells[at].value == total and group.cells[at].is_sensitive() == is_dominated

        // The same labels mean the same cell, in any table.
        labels = [row, column].filter(label => label != "Total").sorted()
        expect positions.get_or_insert(labels, at) == at
      }
    }
  }

  expect positions.size == group.cells.size
}

test "there's a true sum for each row and column" (small_trades: SmallTrades, layout: Layout) {
  group = samples.small_group(small_trades, layout)
  lines = group.sums.map(sum => sum.parts + [sum.total])
  for table in group.tables {
    for row in table.grid { expect lines.has(row) }
    for c in 0..table.column_labels.size { expect lines.has(table.grid.map(row => row[c])) }
  }

  for sum in group.sums {
    expect sum.parts.sum(part => group.cells[part].value) == group.cells[sum.total].value
  }
}

// Returns the companies that the one cell of these trades is kept from. Zinc trades elsewhere.
fn kept_from(lines: [Str], dominance: cells.Percent = 70) -> Text {
  plan = Plan.new(["a,b"], [])
  text = "company,value,a,b\n" + lines.map(line => "{line},1,1\n").join("")
  policy = Policy { ..samples.against_insiders, dominance }
  cell = samples.groups_from(trades.read(text, plan.columns), plan, policy)[0].cells[0]
  cell.kept_from(["acme", "bolt", "cole", "zinc"], policy).join(" ")
}

test "a cell is kept from every company but the one that dominates it" {
  expect kept_from(["Acme,70", "Bolt,20", "Cole,10"]) == "bolt cole zinc"
  expect kept_from(["Acme,69", "Bolt,21", "Cole,10"]) == ""
  expect kept_from(["Acme,60", "ACME,40", "Bolt,0"]) == "bolt cole zinc"
  expect kept_from(["Acme,0"]) == ""
}

test "a cell that two companies dominate is kept from both" {
  expect kept_from(["Acme,45", "Bolt,45", "Cole,10"], dominance: 40) == "acme bolt cole zinc"
}

test "a cell of two companies is kept from each of them" {
  expect kept_from(["Acme,60", "Bolt,40", "Cole,0"]) == "acme bolt"
  expect kept_from(["Acme,99", "Bolt,1"]) == "acme bolt cole zinc"
}
