// Adds the trades up into tables, and finds the cells that those tables share.
import ./cells { Cell, Policy }
import ./plans { Axes, Plan }
import ./trades { Figure, Trade, total_label }

// Tables that are connected by shared cells. They all have the same grand total, so they're
// released together or not at all. No trade is in two groups.
pub data Group {
  cells: List<Cell> = [],  // each cell once, however many tables show it
  tables: List<Table> = [],
  sums: List<Sum> = [],  // every row and column of every table
}

// The last row and the last column are the totals.
pub data Table {
  name: Text,  // safe to use in a file's name, and different for each table
  corner_label: Text,
  row_labels: List<Text>,
  column_labels: List<Text>,
  grid: List<List<Size>>,  // positions in `Group.cells`, row by row
}

// The cells in `parts` add up to the cell `total`.
pub data Sum { parts: List<Size>, total: Size }

// What a cell covers, as the label that its trades have in each column that it isn't a total over.
// It's sorted by column, so that it's the same in every table that shows the cell.
type Coverage = List<(Size, Text)>

// Each company's total in one cell.
type Shares = Map<Text, Figure>

pub fn make_groups(all_trades: [Trade], plan: Plan, policy: Policy) -> List<Group> {
  trades_by_split = plan.split(all_trades)
  trades_by_split.keys().sorted().map(split => {
    group_trades = trades_by_split.get(split) else panic("the key is the map's own")
    make_group(split, group_trades, plan, policy)
  })
}

fn make_group(split: [Text], group_trades: [Trade], plan: Plan, policy: Policy) -> Group {
  var group = Group {}, positions = Map<Coverage, Size>()
  for axes in plan.tables {
    row_labels = labels_in(group_trades, axes.rows)
    column_labels = labels_in(group_trades, axes.columns)
    shares = tally(group_trades, axes)

    var grid = List<List<Size>>()
    for row in row_labels {
      grid.push(column_labels.map(column => {
        coverage = coverage_of(axes, row, column)
        positions.get_or_insert_by(coverage, () => {
          cell_shares = shares.get((row, column))?.values() else []
          group.cells.push(Cell.new(cell_name(coverage, plan), cell_shares, policy))
          group.cells.size - 1
        })
      }))
    }

    (row_name, column_name) = (plan.columns[axes.rows], plan.columns[axes.columns])
    group.sums.append(sums_in(grid))
    group.tables.push(Table {
      name: (split + [row_name, column_name]).map(word => word.percent_encode()).join("+"),
      corner_label: "{row_name} / {column_name}",
      row_labels,
      column_labels,
      grid,
    })
  }

  group
}

fn labels_in(group_trades: [Trade], column: Size) -> List<Text> {
  Set.of(group_trades.map(trade => trade.labels[column])).keys().sorted() + [total_label]
}

// Returns the shares in each cell that has any trade, by the labels of its row and its column.
fn tally(group_trades: [Trade], axes: Axes) -> Map<(Text, Text), Shares> {
  var shares = Map<(Text, Text), Shares>()
  for trade in group_trades {
    for row in [trade.labels[axes.rows][..], total_label] {
      for column in [trade.labels[axes.columns][..], total_label] {
        shares.get_or_insert((row, column), Map()).get_or_insert(trade.company, 0) += trade.value
      }
    }
  }

  shares
}

fn coverage_of(axes: Axes, row: Str, column: Str) -> Coverage {
  both: Coverage = [(axes.rows, row), (axes.columns, column)]
  both.filter(((_, label)) => label != total_label).sorted()
}

fn cell_name(coverage: Coverage, plan: Plan) -> Text {
  if coverage.is_empty() { return "the grand total" }
  coverage.map(((column, label)) => "{plan.columns[column]}={label}").join(", ")
}

fn sums_in(grid: [List<Size>]) -> List<Sum> {
  columns = List.filled_by(grid[0].size, column => grid.map(row => row[column]))
  (grid + columns).map(line => Sum { parts: line[..line.size - 1], total: line[line.size - 1] })
}
