// Decides the order in which a saved table lists its rows.
//
// A row's place is published too. If a hidden total chose it, a reader would know that total to lie
// between those of its neighbors, which no check allows for. So only printed figures are used.
import ./audits { Audit }
import ./tables { Table }
import ./trades { Figure }

pub type Order = by_label | largest_first

// Returns the positions of the table's rows, from top to bottom.
pub fn list_rows(audit: Audit, table: Table, order: Order) -> List<Size> {
  total_row = table.grid.size - 1
  rows = List<Size>.filled_by(total_row, row => row)
  if order is :by_label { return rows + [total_row] }

  totals = rows.map(row => least_total(table.grid[row].map(at => audit.published(at))))
  rows.sorted_by(row => (-totals[row], row)) + [total_row]
}

// Returns a row's total if that's printed. Otherwise it's the least that the rest could add up to.
fn least_total(printed: [Figure?]) -> Int {
  total_column = printed.size - 1
  printed[total_column] else printed[..total_column].sum(figure => figure else 1)
}
