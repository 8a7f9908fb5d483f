// Adds the trades up into tables, and finds the cells that those tables share.
import ./cells { Cell, Policy }
import ./plans { Axes, Plan }
import ./trades { Figure, Trade, total_label }

// Tables that are connected by shared cells. They all have the same grand total, so they're
// released together or not at all. No trade is in two groups.
pub type Group {
  pub readonly cells: List<Cell>,  // each cell once, however many tables show it
  pub readonly tables: List<Table>,
  pub readonly sums: List<Sum>,
}
  claim @sums == @tables.flat_map(table => table.sums())

  // The sums say just what the rows and columns of the tables do.
  claim every figures: [Int] {
    (every sum in @sums { sum.holds(figures) })
      == (every table in @tables { table.adds_up(figures) })
  }

// The last row and the last column are the totals.
pub type Table {
  pub readonly name: Text,  // safe to use in a file's name, and different for each table
  pub readonly corner_label: Text,
  pub readonly row_labels: List<Text>,
  pub readonly column_labels: List<Text>,
  pub readonly grid: List<List<Size>>,  // positions in `Group.cells`, row by row
}
  claim @row_labels.last() == total_label and @column_labels.last() == total_label
  claim @grid.size == @row_labels.size and every line in @grid { line.size == @column_labels.size }

// The cells in `parts` add up to the cell `total`.
pub data Sum { parts: List<Size>, total: Size }

// `figures` has one figure for each of the group's cells.
pub spec fn Sum.holds(self, figures: [Int]) -> Bool {
  @parts.sum(part => figures.get(part) else 0) == (figures.get(@total) else 0)
}

// Whether every row and every column would come to its total, if the cells had these figures.
pub spec fn Table.adds_up(self, figures: [Int]) -> Bool {
  every line in @grid { ends_with_total(line, figures) }
    and every column in 0..@column_labels.size {
      ends_with_total(@grid.map(line => line[column]), figures)
    }
}

spec fn ends_with_total(line: [Size], figures: [Int]) -> Bool {
  line.last() is some(total)
    and line[..line.size - 1].sum(at => figures.get(at) else 0) == (figures.get(total) else 0)
}

// What a cell covers, as the label that its trades have in each column that it isn't a total over.
// It's sorted by column, so that it's the same in every table that shows the cell.
type Coverage = List<(Size, Text)>

// Each company's total in one cell.
type Shares = Map<Text, Figure>

pub fn make_groups(all_trades: [Trade], plan: Plan, policy: Policy) -> List<Group> {
  trades_by_split = plan.split(all_trades)
  trades_by_split.keys().sorted().map(split => {
    group_trades = trades_by_split.get(split) else panic("the key is the map's own")
    make_group(split, group_trades, plan, policy)
  })
}

fn make_group(split: [Text], group_trades: [Trade], plan: Plan, policy: Policy) -> Group {
  var cells = List<Cell>(), tables = List<Table>(), positions = Map<Coverage, Size>()
  for axes in plan.tables {
    row_labels = labels_in(group_trades, axes.rows)
    column_labels = labels_in(group_trades, axes.columns)
    shares = tally(group_trades, axes)

    var grid = List<List<Size>>()
    for row in row_labels {
      grid.push(column_labels.map(column => {
        coverage = coverage_of(axes, row, column)
        positions.get_or_insert_by(coverage, () => {
          cell_shares = shares.get((row, column))?.values() else []
          cells.push(Cell.new(cell_name(coverage, plan), cell_shares, policy))
          cells.size - 1
        })
      }))
    }

    (row_name, column_name) = (plan.columns[axes.rows], plan.columns[axes.columns])
    tables.push(Table {
      name: (split + [row_name, column_name]).map(word => word.percent_encode()).join("+"),
      corner_label: "{row_name} / {column_name}",
      row_labels,
      column_labels,
      grid,
    })
  }

  Group.new(cells, tables)
}

fn labels_in(group_trades: [Trade], column: Size) -> List<Text> {
  Set.of(group_trades.map(trade => trade.labels[column])).keys().sorted() + [total_label]
}

// Returns the shares in each cell that has any trade, by the labels of its row and its column.
fn tally(group_trades: [Trade], axes: Axes) -> Map<(Text, Text), Shares> {
  var shares = Map<(Text, Text), Shares>()
  for trade in group_trades {
    for row in [trade.labels[axes.rows][..], total_label] {
      for column in [trade.labels[axes.columns][..], total_label] {
        shares.get_or_insert((row, column), Map()).get_or_insert(trade.company, 0) += trade.value
      }
    }
  }

  shares
}

fn coverage_of(axes: Axes, row: Str, column: Str) -> Coverage {
  both: Coverage = [(axes.rows, row), (axes.columns, column)]
  both.filter(((_, label)) => label != total_label).sorted()
}

fn cell_name(coverage: Coverage, plan: Plan) -> Text {
  if coverage.is_empty() { return "the grand total" }
  coverage.map(((column, label)) => "{plan.columns[column]}={label}").join(", ")
}

fn Group.new(take cells: List<Cell>, take tables: List<Table>) -> Group {
  sums = tables.flat_map(table => table.sums())
  Group { cells, tables, sums }
}

fn Table.sums(self) -> List<Sum> {
  claim every figures: [Int] {
    (every sum in result { sum.holds(figures) }) == @adds_up(figures)
  }

  rows = @grid.map(line => Sum.along(line))
  columns =
    List.filled_by(@column_labels.size, column => Sum.along(@grid.map(line => line[column])))

  prove every figures: [Int] {
    every column in 0..@column_labels.size {
      columns[column].holds(figures) == ends_with_total(@grid.map(line => line[column]), figures)
    }
  }

  rows + columns
}

fn Sum.along(line: [Size]) -> Sum {
  Sum { parts: line[..line.size - 1], total: line[line.size - 1] }
}
