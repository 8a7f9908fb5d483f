// Which tables to make.
//
// The checks assume that a reader can only work from the rows and columns of each table, and from
// the cells that tables share. So tables are refused or withheld if they're related in some further
// way, since a cell could then pass its check and still be worked out.
import error
import graph
import system
import ./cells { Policy }
import ./links { Link }
import ./trades { Trade }

// The two columns of the trades that a table is broken down by, as positions in `Plan.columns`.
pub data Axes { rows: Size, columns: Size } where rows != columns

pub type Plan {
  // The columns to read from the trades. The first `split_count` of them split the trades into
  // periods or the like, each of which gets its own copy of every table.
  pub readonly columns: List<Text>,
  pub readonly split_count: Size,
  pub readonly tables: List<Axes>,
}

// Each of `tables` is written as "ROWS,COLUMNS".
pub fn Plan.new(tables: [Text], splits: [Text]) -> Plan {
  var plan = Plan { columns: [], split_count: 0, tables: [] }
  for name in splits { _ = plan.add_column(name) }
  plan.split_count = plan.columns.size

  var joined = graph.UnionFind.new()
  for table in tables {
    (rows, some(columns)) = table.cut(',')
      else fail error.other("--table {table} should be two columns, as in product,partner")
    (rows_at, columns_at) = (plan.add_column(rows), plan.add_column(columns))
    if min(rows_at, columns_at) < plan.split_count {
      fail error.other("--table {table} uses a column that --each uses too")
    }

    if rows_at == columns_at { fail error.other("--table {table} uses a column twice") }
    if not joined.union(rows_at, columns_at) {
      fail error.other(
        "--table {table} joins columns that other tables already link, which can't be checked"
      )
    }

    plan.tables.push(Axes { rows: rows_at, columns: columns_at })
  }

  plan
}

// Returns the column's position, and adds it only if it's new.
fn Plan.add_column(edit self, name: Str) -> Size {
  if name is "company" | "value" { fail error.other("tables can't be broken down by {name}") }
  if @columns.find_where(each => each == name) is some(position) { return position }
  @columns.push(name)
  @columns.size - 1
}

// Returns the trades for each copy of the tables, by the labels that say which copy it is.
pub fn Plan.split(self, all_trades: [Trade]) -> Map<List<Text>, List<Trade>> {
  claim every trade in all_trades { result.has(trade.labels[..@split_count]) }
  claim every split, split_trades in result {
    split_trades == all_trades.filter(trade => trade.labels.first_items(@split_count) == split)
  }

  all_trades.group_by(trade => copy trade.labels[..@split_count])
}

// Whether the tables use both columns, no table crosses them, and these trades link them.
// Against insiders, it's enough that they do without one company's.
spec fn Plan.is_link(self, split_trades: [Trade], policy: Policy, first: Int, second: Int) -> Bool {
  @split_count <= first < second < @columns.size
    and not any axes in @tables {
      (axes.rows == first and axes.columns == second)
        or (axes.rows == second and axes.columns == first)
    }
    and (any lot: [Trade] { links.divides(lot, split_trades, first, second) }
      or (policy.insiders and any trade in split_trades {
        links.is_divided_for(trade.company, split_trades, first, second)
      }))
}

pub spec fn Plan.has_link(self, split_trades: [Trade], policy: Policy) -> Bool {
  any first in 0..@columns.size {
    any second in 0..@columns.size { @is_link(split_trades, policy, first, second) }
  }
}

// Fails if at least half of the copies of the tables have linked columns. A few small copies can
// have them by chance, but so many suggest a real grouping, whose exceptions hide it in the rest.
pub fn Plan.refuse_common_links(self, all_trades: [Trade], policy: Policy) {
  spec sets = @split(all_trades).values()
  claim fails == (sets.size > 0 and 2 * sets.count(set => @has_link(set, policy)) >= sets.size)

  trades_by_split = @split(all_trades)
  var linked = List<(List<Text>, Link)>()
  for at in 0..trades_by_split.size {
    invariant linked.size == sets[..at].count(set => @has_link(set, policy))

    if @find_link(trades_by_split.value_at(at), policy) is some(link) {
      linked.push((trades_by_split.key_at(at), link))
    }
  }

  if 2 * linked.size < trades_by_split.size { return }
  (split, link) = linked.min_by(((labels, _)) => labels[..]) else return
  reason = system.unquoted_line(link.message())
  fail error.other(if split.is_empty() { "{reason}" } else { "in {split.join(" ")}, {reason}" })
}

// Returns the first two columns that are linked. A table that crosses two columns shows any such
// link to the checks, by its zeros.
pub fn Plan.find_link(self, split_trades: [Trade], policy: Policy) -> Link? {
  claim (result is not none) == @has_link(split_trades, policy)

  insiders = if policy.insiders { trades.companies_in(split_trades) } else { [] }
  for first in @split_count..@columns.size {
    for second in first + 1..@columns.size {
      is_crossed = @tables.has(Axes { rows: first, columns: second })
        or @tables.has(Axes { rows: second, columns: first })
      if is_crossed { continue }
      if links.can_divide(split_trades, first, second)
          or links.can_divide_for_any(insiders, split_trades, first, second) {
        return Link { first: @columns[first], second: @columns[second] }
      }
    }
  }

  none
}
