// Which tables to make.
//
// The checks assume that a reader can only work from the rows and columns of each table, and from
// the cells that tables share. So tables are refused or withheld if they're related in some further
// way, since a cell could then pass its check and still be worked out.
import error
import graph
import ./cells { Policy }
import ./links { Link }
import ./trades { Trade }

// The two columns of the trades that a table is broken down by, as positions in `Plan.columns`.
pub data Axes { rows: Size, columns: Size } where rows != columns

pub type Plan {
  // The columns to read from the trades. The first `each_count` are those of --each. Trades
  // that have the same labels in those make one group of tables, such as a year's.
  pub readonly columns: List<Text>,
  pub readonly each_count: Size,
  pub readonly tables: List<Axes>,
}

// Each of `tables` is written as "ROWS,COLUMNS".
pub fn Plan.new(tables: [Text], each_columns: [Text]) -> Plan {
  var plan = Plan { columns: [], each_count: 0, tables: [] }
  for name in each_columns { _ = plan.add_column(name) }
  plan.each_count = plan.columns.size

  var joined = graph.UnionFind.new()
  for table in tables {
    (rows, some(columns)) = table.cut(',')
      else fail error.other("--table {table} should be two columns, as in product,partner")
    (rows_at, columns_at) = (plan.add_column(rows), plan.add_column(columns))
    if min(rows_at, columns_at) < plan.each_count {
      fail error.other("--table {table} uses a column that --each uses too")
    }

    if rows_at == columns_at { fail error.other("--table {table} uses a column twice") }
    if not joined.union(rows_at, columns_at) {
      fail error.other(
        "--table {table} joins columns that other tables already link, which can't be checked"
      )
    }

    plan.tables.push(Axes { rows: rows_at, columns: columns_at })
  }

  plan
}

// Returns the column's position, and adds it only if it's new.
fn Plan.add_column(edit self, name: Str) -> Size {
  if name is "company" | "value" { fail error.other("tables can't be broken down by {name}") }
  if @columns.find_where(each => each == name) is some(position) { return position }
  @columns.push(name)
  @columns.size - 1
}

// Returns the trades for each group, by its labels in the columns of --each.
pub fn Plan.trades_by_group(self, all_trades: [Trade]) -> Map<List<Text>, List<Trade>> {
  claim every trade in all_trades { result.has(trade.labels[..@each_count]) }
  claim every each_labels, group_trades in result {
    group_trades == all_trades.filter(trade => trade.labels.first_items(@each_count) == each_labels)
  }

  all_trades.group_by(trade => copy trade.labels[..@each_count])
}

// Whether the tables use both columns, no table crosses them, and these trades link them.
// Against insiders, it's enough that they do without one company's.
spec fn Plan.is_link(self, group_trades: [Trade], policy: Policy, first: Int, second: Int) -> Bool {
  @each_count <= first < second < @columns.size
    and not any axes in @tables {
      (axes.rows == first and axes.columns == second)
        or (axes.rows == second and axes.columns == first)
    }
    and (any lot: [Trade] { links.divides(lot, group_trades, first, second) }
      or (policy.insiders and any trade in group_trades {
        links.is_divided_for(trade.company, group_trades, first, second)
      }))
}

pub spec fn Plan.has_link(self, group_trades: [Trade], policy: Policy) -> Bool {
  any first in 0..@columns.size {
    any second in 0..@columns.size { @is_link(group_trades, policy, first, second) }
  }
}

// Returns the first two columns that are linked. A table that crosses two columns shows any such
// link to the checks, by its zeros.
pub fn Plan.find_link(self, group_trades: [Trade], policy: Policy) -> Link? {
  claim (result is not none) == @has_link(group_trades, policy)

  insiders = if policy.insiders { trades.companies_in(group_trades) } else { [] }
  for first in @each_count..@columns.size {
    for second in first + 1..@columns.size {
      is_crossed = @tables.has(Axes { rows: first, columns: second })
        or @tables.has(Axes { rows: second, columns: first })
      if is_crossed { continue }
      if links.can_divide(group_trades, first, second)
          or links.can_divide_for_any(insiders, group_trades, first, second) {
        return Link { first: @columns[first], second: @columns[second] }
      }
    }
  }

  none
}
