// Which tables to make.
//
// The checks assume that a reader can only work from the rows and columns of each table, and from
// the cells that tables share. So a plan is refused if its tables are related in some further way,
// since a cell could then pass its check and still be worked out.
import error
import graph
import ./trades { Trade }

// The two columns of the trades that a table is broken down by, as positions in `Plan.columns`.
pub data Axes { rows: Size, columns: Size } where rows != columns

pub type Plan {
  // The columns to read from the trades. The first `split_count` of them split the trades into
  // periods or the like, each of which gets its own copy of every table.
  pub readonly columns: List<Text>,
  pub readonly split_count: Size,
  pub readonly tables: List<Axes>,
}

// Each of `tables` is written as "ROWS,COLUMNS".
pub fn Plan.new(tables: [Text], splits: [Text]) -> Plan {
  var plan = Plan { columns: [], split_count: 0, tables: [] }
  for name in splits { _ = plan.add_column(name) }
  plan.split_count = plan.columns.size

  var linked = graph.UnionFind.new()
  for table in tables {
    (rows, some(columns)) = table.cut(',')
      else fail error.other("--table {table} should be two columns, as in product,partner")
    (rows_at, columns_at) = (plan.add_column(rows), plan.add_column(columns))
    if min(rows_at, columns_at) < plan.split_count {
      fail error.other("--table {table} uses a column that --each uses too")
    }

    if rows_at == columns_at { fail error.other("--table {table} uses a column twice") }
    if not linked.union(rows_at, columns_at) {
      fail error.other(
        "--table {table} joins columns that other tables already link, which can't be checked"
      )
    }

    plan.tables.push(Axes { rows: rows_at, columns: columns_at })
  }

  plan
}

// Returns the column's position, and adds it only if it's new.
fn Plan.add_column(edit self, name: Str) -> Size {
  if name is "company" | "value" { fail error.other("tables can't be broken down by {name}") }
  if @columns.find_where(each => each == name) is some(position) { return position }
  @columns.push(name)
  @columns.size - 1
}

// Returns the trades for each copy of the tables, by the labels that say which copy it is.
pub fn Plan.split(self, all_trades: [Trade]) -> Map<List<Text>, List<Trade>> {
  claim every trade in all_trades { result.has(trade.labels[..@split_count]) }
  claim every split, split_trades in result {
    split_trades == all_trades.filter(trade => trade.labels.first_items(@split_count) == split)
  }

  all_trades.group_by(trade => copy trade.labels[..@split_count])
}

// Whether the tables use both columns, no table crosses them, and these trades link them.
spec fn Plan.is_link(self, split_trades: [Trade], first: Int, second: Int) -> Bool {
  @split_count <= first < second < @columns.size
    and not any axes in @tables {
      (axes.rows == first and axes.columns == second)
        or (axes.rows == second and axes.columns == first)
    }
    and any lot: [Trade] { divides(lot, split_trades, first, second) }
}

pub spec fn Plan.has_link(self, split_trades: [Trade]) -> Bool {
  any first in 0..@columns.size {
    any second in 0..@columns.size { @is_link(split_trades, first, second) }
  }
}

// Whether the trades above 0 that are in `lot`, and those that aren't, make two lots that aren't
// empty and share no label in either column.
spec fn divides(lot: [Trade], split_trades: [Trade], first: Int, second: Int) -> Bool {
  any one in split_trades { one.value > 0 and lot.has(one) }
    and any other in split_trades { other.value > 0 and not lot.has(other) }
    and every one in split_trades {
      every other in split_trades {
        if one.value > 0 and lot.has(one) and other.value > 0 and not lot.has(other) {
          one.labels.get(first) != other.labels.get(first)
            and one.labels.get(second) != other.labels.get(second)
        }
      }
    }
}

// Fails if one column groups another, as sectors do products, since a reader could then add up
// cells of one table to get those of another. It's allowed where a table crosses the two, as that
// table's zeros then show the grouping to the checks.
//
// One copy of the tables is enough to refuse them all, since a grouping that holds in one year is
// likely to hold for most labels in the others.
pub fn Plan.refuse_nested_columns(self, all_trades: [Trade]) {
  claim fails == any _, split_trades in @split(all_trades) { @has_link(split_trades) }

  for split, split_trades in @split(all_trades) {
    if @nested_columns(split_trades) is some((fine, coarse)) {
      link: LogLine =
        "each {@columns[fine]} has just one {@columns[coarse]}, a link that can't be checked"
      fail error.other(if split.is_empty() { link } else { "in {split.join(" ")}, {link}" })
    }
  }
}

// Returns a column and one that groups it, if no table crosses the two.
fn Plan.nested_columns(self, split_trades: [Trade]) -> (Size, Size)? {
  claim (result is not none) == @has_link(split_trades)

  for fine in @split_count..@columns.size {
    for coarse in @split_count..@columns.size {
      if fine == coarse { continue }
      is_crossed = @tables.has(Axes { rows: fine, columns: coarse })
        or @tables.has(Axes { rows: coarse, columns: fine })
      if not is_crossed and is_nested(split_trades, fine, coarse) { return (fine, coarse) }
    }
  }

  none
}

// Whether each label in column `fine` always comes with the same label in column `coarse`. A coarse
// column that doesn't vary only repeats the totals, so it doesn't count. Nor does a trade of 0,
// since the figures add up in the same way without it.
fn is_nested(split_trades: [Trade], fine: Size, coarse: Size) -> Bool {
  var parents = Map<Text, Text>()
  for at, trade in split_trades {
    invariant every seen in split_trades[..at] {
      if seen.value > 0 {
        seen.labels.get(fine) is some(label)
          and parents.get(label) is some(parent)
          and seen.labels.get(coarse) == parent
      }
    }

    invariant every label, parent in parents {
      any seen in split_trades[..at] {
        seen.value > 0 and seen.labels.get(fine) == label and seen.labels.get(coarse) == parent
      }
    }

    if trade.value == 0 { continue }
    parent = trade.labels[coarse]
    if parents.get_or_insert(trade.labels[fine], parent) != parent { return false }
  }

  parents.any((_, parent) => parent != parents.value_at(0))
}
