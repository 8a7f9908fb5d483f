// Decides the order in which a saved table lists its rows.
//
// A row's place is published too. If a hidden total chose it, a reader would know that total to lie
// between those of its neighbors, which no check allows for. So only printed figures are used.
import ./audits { Audit }
import ./tables { Table }

pub type Order = by_label | largest_first

// A row's exact total, unless that's hidden. Then it's the row's other figures, and 1 for each `x`.
spec fn apparent_total(audit: Audit, line: [Size]) -> Int {
  total = line.last() else return 0
  if audit.is_hidden.get(total) == false { return least_figure(audit, total) }
  line[..line.size - 1].sum(at => least_figure(audit, at))
}

spec fn least_figure(audit: Audit, at: Size) -> Int {
  if audit.is_hidden.get(at) == false and audit.group.cells.get(at) is some(cell) {
    cell.value
  } else {
    1
  }
}

// Whether `rows` has each of the table's rows once, with `Total` at the bottom and the rest in
// order.
spec fn is_listing(rows: [Size], audit: Audit, table: Table, order: Order) -> Bool {
  rows.size == table.grid.size
    and rows.last() == table.grid.size - 1
    and every row in rows { row < table.grid.size }
    and every row in 0..table.grid.size { rows.has(row) }
    and match order {
      :by_label => every place, row in rows { row == place }
      :largest_first => every place in 1..rows.size - 1 {
        (above, below) = (rows[place - 1], rows[place])
        lead = apparent_total(audit, table.grid[above]) - apparent_total(audit, table.grid[below])
        lead > 0 or (lead == 0 and above < below)
      }
    }
}

// Returns the positions of the table's rows, from top to bottom.
pub fn list_rows(audit: Audit, table: Table, order: Order) -> List<Size> {
  claim is_listing(result, audit, table, order)

  total_row = table.grid.size - 1
  rows = List<Size>.filled_by(total_row, row => row)
  if order is :by_label { return rows + [total_row] }

  totals = rows.map(row => least_total(audit, table.grid[row]))
  rows.sorted_by(row => (-totals[row], row)) + [total_row]
}

// Returns a row's total if that's printed. Otherwise it's the least that the rest could add up to.
fn least_total(audit: Audit, line: [Size]) -> Int {
  claim result == apparent_total(audit, line)

  printed = line.map(at => audit.published(at))
  total_column = printed.size - 1
  printed[total_column] else printed[..total_column].sum(figure => figure else 1)
}

// Tables that would look the same in print list their rows alike, whatever their hidden figures.
pub proof fn orders_hold_no_hidden_figure(one: Audit, other: Audit, table: Table, order: Order) {
  require one.is_hidden == other.is_hidden
  require every cell, is_hidden in one.is_hidden {
    is_hidden or one.group.cells[cell].value == other.group.cells[cell].value
  }

  claim if list_rows(one, table, order) returns rows
      and list_rows(other, table, order) returns other_rows {
    rows == other_rows
  }
}
