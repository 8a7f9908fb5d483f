// Adds the trades up into tables, and finds the cells that those tables share.
import ./cells { Cell, Coverage, Policy }
import ./grouped_trades { GroupTrades, GroupedTrades }
import ./links { Link }
import ./plans { Axes, Plan }
import ./tallies { Tally, is_true_to }
import ./trades { Figure, Trade, total_label }

// The tables for one label in each column of --each, such as one year's. They're connected by
// shared cells, if only the grand total, so they're released together or not at all. No trade is in
// two groups.
pub type Group {
  pub readonly each_labels: List<Text>,  // the labels that its trades have in the columns of --each
  pub readonly link: Link?,              // a link between columns, which bars its release
  pub readonly cells: List<Cell>,        // each cell once, however many tables show it
  pub readonly tables: List<Table>,
  pub readonly sums: List<Sum>,
  pub readonly policy: Policy,
  pub readonly insiders: List<Text>,  // the companies that count as readers
  column_count: Size,                 // how many columns its plan has
}
  // Each place in a table has the cell for its own labels, and there's only one such cell. So
  // tables can't differ on whether it's hidden.
  claim every table in @tables { table.is_laid_out(@cells, @column_count) }
  claim every at, cell in @cells {
    every earlier in @cells[..at] { earlier.coverage != cell.coverage }
  }

  claim every cell in @cells {
    if cell.margin is some(margin) { margin * 100 >= @policy.margin * cell.value }
  }

  claim @sums == @tables.flat_map(table => table.sums())

  // The sums say just what the rows and columns of the tables do.
  claim every figures: [Int] {
    (every sum in @sums { sum.holds(figures) })
      == (every table in @tables { table.adds_up(figures) })
  }

// The last row and the last column are the totals.
pub type Table {
  pub readonly name: Text,  // safe to use in a file's name, and different for each table
  pub readonly axes: Axes,
  pub readonly corner_label: Text,
  pub readonly row_labels: List<Text>,
  pub readonly column_labels: List<Text>,
  pub readonly grid: List<List<Size>>,  // positions in `Group.cells`, row by row
}
  claim @row_labels.last() == total_label and @column_labels.last() == total_label
  claim @grid.size == @row_labels.size and every line in @grid { line.size == @column_labels.size }

// A row or a column of a table, where the cells in `parts` add up to the cell `total`. In a table
// of products by partners, each product's row is `across` the partners and `within` a product.
pub data Sum {
  parts: List<Size>,
  total: Size,
  across: Size,   // the plan's column in which each part has its own label
  within: Size?,  // the one in which they all have the same label, or none if they're totals
}

spec fn Table.is_laid_out(self, cells: [Cell], column_count: Int) -> Bool {
  every row, line in @grid {
    every column, at in line {
      cells.get(at) is some(cell)
        and cell.coverage.size == column_count
        and is_where_they_meet(cell.coverage, @axes, @row_labels[row], @column_labels[column])
    }
  }
}

// Whether it has this row's label and this column's, and is a total over everything else.
spec fn is_where_they_meet(coverage: [Text], axes: Axes, row: Str, column: Str) -> Bool {
  coverage.get(axes.rows) == row
    and coverage.get(axes.columns) == column
    and every at, label in coverage {
      at == axes.rows or at == axes.columns or label == total_label
    }
}

// `figures` has one figure for each of the group's cells.
pub spec fn Sum.holds(self, figures: [Int]) -> Bool {
  @parts.sum(part => figures.get(part) else 0) == (figures.get(@total) else 0)
}

// Whether every row and every column would come to its total, if the cells had these figures.
pub spec fn Table.adds_up(self, figures: [Int]) -> Bool {
  every line in @grid { ends_with_total(line, figures) }
    and every column in 0..@column_labels.size {
      ends_with_total(@grid.map(line => line[column]), figures)
    }
}

spec fn ends_with_total(line: [Size], figures: [Int]) -> Bool {
  line.last() is some(total)
    and line[..line.size - 1].sum(at => figures.get(at) else 0) == (figures.get(total) else 0)
}

pub fn make_groups(grouped: GroupedTrades) -> List<Group> {
  spec plan = grouped.plan
  spec policy = grouped.policy
  claim every group in result {
    own_trades = grouped.all_trades.filter(
      trade => trade.labels.first_items(plan.each_count) == group.each_labels
    )
    every cell in group.cells { is_true_to(cell, own_trades, policy) }
      and (group.link is not none) == plan.has_link(own_trades, policy)
      and group.policy == policy
      and if policy.insiders {
        every trade in own_trades { group.insiders.has(trade.company) }
      }
  }

  grouped.groups.map(own => make_group(own, grouped.plan, grouped.policy))
}

fn make_group(own: GroupTrades, plan: Plan, policy: Policy) -> Group {
  claim result.each_labels == own.each_labels
    and every cell in result.cells { is_true_to(cell, own.trades, policy) }
  claim result.link == own.link and result.policy == policy
  claim if policy.insiders {
    every trade in own.trades { result.insiders.has(trade.company) }
  }

  GroupTrades { each_labels, trades: group_trades, link } = own
  labels = List.filled_by(plan.columns.size, column => labels_in(group_trades, column))
  cells = make_cells(group_trades, labels, plan, policy)
  tables = plan.tables.map(axes => make_table(each_labels, axes, labels, plan, cells))
  sums = tables.flat_map(table => table.sums())
  insiders = if policy.insiders { trades.companies_in(group_trades) } else { [] }
  Group {
    each_labels,
    link,
    cells: cells.values(),
    tables,
    sums,
    policy,
    insiders,
    column_count: plan.columns.size,
  }
}

// Returns what's left once a company has taken its own trades out of every figure. A cell that was
// all its own is empty there. Any other hidden cell is sensitive, with its whole figure's margin.
pub fn Group.seen_by(self, company: Text, is_hidden: [Bool]) -> Group {
  claim result.tables == @tables and result.link == @link and result.cells.size == @cells.size
  claim every at, cell in @cells {
    rest = cell.value - cell.share_of(company)
    result.cells[at].value == rest
      and result.cells[at].is_sensitive() == (is_hidden[at] and rest > 0)
      and if result.cells[at].margin is some(margin) { margin * 100 >= @policy.margin * cell.value }
  }

  cells = List.filled_by(@cells.size, at => {
    cell = @cells[at]
    rest = cell.value - cell.share_of(company)
    margin: Figure? = if is_hidden[at] and rest > 0 { @policy.margin_for(cell.value) } else { none }
    Cell { name: cell.name, coverage: cell.coverage, value: rest, margin }
  })

  Group { ..self, cells, insiders: [] }
}

// `labels` has the labels for each of the plan's columns.
fn make_cells(
  group_trades: [Trade],
  labels: [List<Text>],
  plan: Plan,
  policy: Policy,
) -> Map<Coverage, Cell> {
  claim every coverage, cell in result { cell.coverage == coverage }
  claim every _, cell in result { is_true_to(cell, group_trades, policy) }

  var cells = Map<Coverage, Cell>()
  for axes in plan.tables {
    tally = Tally.new(group_trades, axes)
    for row in labels[axes.rows] {
      for column in labels[axes.columns] {
        coverage = coverage_of(plan.columns.size, axes, row, column)
        if cells.has(coverage) { continue }
        cells[coverage] = tally.cell(cell_name(coverage, plan), coverage, policy)
      }
    }
  }

  cells
}

fn make_table(
  each_labels: [Text],
  axes: Axes,
  labels: [List<Text>],
  plan: Plan,
  cells: Map<Coverage, Cell>,
) -> Table {
  proved require every list in labels { list.last() == total_label }
  proved require every coverage, cell in cells { cell.coverage == coverage }
  claim result.axes == axes and result.is_laid_out(cells.values(), plan.columns.size)

  (row_name, column_name) = (plan.columns[axes.rows], plan.columns[axes.columns])
  (row_labels, column_labels) = (labels[axes.rows], labels[axes.columns])
  grid = row_labels.map(row => column_labels.map(column => {
    Size(
      cells.position(coverage_of(plan.columns.size, axes, row, column))
        else panic("every table's cells have been made")
    )
  }))

  Table {
    name: (each_labels + [row_name, column_name]).map(word => word.percent_encode()).join("+"),
    axes,
    corner_label: "{row_name} / {column_name}",
    row_labels,
    column_labels,
    grid,
  }
}

fn labels_in(group_trades: [Trade], column: Size) -> List<Text> {
  Set.of(group_trades.map(trade => trade.labels[column])).keys().sorted() + [total_label]
}

fn coverage_of(column_count: Size, axes: Axes, row: Str, column: Str) -> Coverage {
  claim result.size == column_count and is_where_they_meet(result, axes, row, column)

  var coverage = List<Text>.filled(column_count, total_label)
  coverage[axes.rows] = row
  coverage[axes.columns] = column
  coverage
}

fn cell_name(coverage: Coverage, plan: Plan) -> Text {
  var parts = List<Text>()
  for column, label in coverage {
    if label != total_label { parts.push("{plan.columns[column]}={label}") }
  }

  if parts.is_empty() { "the grand total" } else { parts.join(", ") }
}

// Returns the positions in `sums` of the rows or columns that run this way.
pub fn Group.find_sums(self, across: Size, within: Size?) -> List<Size> {
  var found = List<Size>()
  for at, sum in @sums {
    if sum.across == across and sum.within == within { found.push(at) }
  }

  found
}

fn Table.sums(self) -> List<Sum> {
  claim every figures: [Int] {
    (every sum in result { sum.holds(figures) }) == @adds_up(figures)
  }

  rows = List.filled_by(@row_labels.size, row => {
    Sum.along(@grid[row], @row_labels[row], @axes.rows, across: @axes.columns)
  })

  columns = List.filled_by(@column_labels.size, column => {
    line = @grid.map(cells => cells[column])
    Sum.along(line, @column_labels[column], @axes.columns, across: @axes.rows)
  })

  prove every figures: [Int] {
    every column in 0..@column_labels.size {
      columns[column].holds(figures) == ends_with_total(@grid.map(line => line[column]), figures)
    }
  }

  rows + columns
}

// The line's cells all have `label` in the plan's column `axis`.
fn Sum.along(line: [Size], label: Str, axis: Size, across: Size) -> Sum {
  within: Size? = if label == total_label { none } else { axis }
  Sum { parts: line[..line.size - 1], total: line[line.size - 1], across, within }
}
