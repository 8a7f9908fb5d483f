// Adds up each company's trades in each cell of one table.
import ./cells { Cell, Policy }
import ./plans { Axes }
import ./trades { Figure, Trade, total_label }

// The labels of a cell's row and column.
type Headings { row: Text, column: Text }

// Each company's total in each cell that has any trade.
type Shares = Map<Headings, Map<Text, Figure>>

pub type Tally {
  pub readonly trades: ProofOnly<List<Trade>>,
  pub readonly axes: Axes,
  shares: Shares,
}
  claim are_shares_of(@shares, @trades, @axes)

spec fn covers(coverage: [Text], trade: Trade) -> Bool {
  every column, label in coverage { label == total_label or trade.labels.get(column) == label }
}

spec fn total_in(coverage: [Text], trades: [Trade]) -> Int {
  trades.sum(trade => if covers(coverage, trade) { trade.value } else { 0 })
}

spec fn share_in(coverage: [Text], trades: [Trade], company: Str) -> Int {
  trades.sum(trade => if covers(coverage, trade) and trade.company == company {
    trade.value
  } else {
    0
  })
}

// Whether the cell's figure is the sum of the trades that it covers, and it has the policy's margin
// if one company dominates those. Against insiders, it also has each company's share of them.
pub spec fn is_true_to(cell: Cell, trades: [Trade], policy: Policy) -> Bool {
  cell.value == total_in(cell.coverage, trades)
    and cell.is_sensitive() == any company: Text {
      share = share_in(cell.coverage, trades, company)
      share > 0 and share * 100 >= policy.dominance * cell.value
    }
    and if cell.margin is some(margin) { margin * 100 >= policy.margin * cell.value }
    and if policy.insiders {
      every company: Text {
        share = share_in(cell.coverage, trades, company)
        cell.share_of(company) == share and cell.shares.has(company) == (share > 0)
      }
    }
}

spec fn is_in(trade: Trade, axes: Axes, headings: Headings) -> Bool {
  (headings.row == total_label or trade.labels.get(axes.rows) == headings.row)
    and (headings.column == total_label or trade.labels.get(axes.columns) == headings.column)
}

spec fn total_at(shares: Shares, headings: Headings) -> Int {
  if shares.get(headings) is some(companies) { companies.values().sum() } else { 0 }
}

spec fn share_at(shares: Shares, headings: Headings, company: Text) -> Int {
  if shares.get(headings) is some(companies) { companies.get(company) else 0 } else { 0 }
}

spec fn are_shares_of(shares: Shares, trades: [Trade], axes: Axes) -> Bool {
  every headings: Headings {
    total_at(shares, headings)
        == trades.sum(trade => if is_in(trade, axes, headings) { trade.value } else { 0 })
      and every company: Text {
        share_at(shares, headings, company)
          == trades.sum(trade => if is_in(trade, axes, headings) and trade.company == company {
            trade.value
          } else {
            0
          })
      }
  }
}

pub fn Tally.new(trades: [Trade], axes: Axes) -> Tally {
  claim result.trades == trades and result.axes == axes

  var shares: Shares = Map()
  for at, trade in trades {
    invariant are_shares_of(shares, trades[..at], axes)

    add_trade(edit shares, trade, axes)
  }

  Tally { trades: proof_only(trades), axes, shares }
}

// Whether `now` is `earlier` with the trade added under these headings, or else just the same
// there.
spec fn has_gained(
  now: Shares,
  earlier: Shares,
  headings: Headings,
  trade: Trade,
  is_added: Bool,
) -> Bool {
  gain = if is_added { trade.value } else { 0 }
  total_at(now, headings) == total_at(earlier, headings) + gain and every company: Text {
    share_at(now, headings, company)
      == share_at(earlier, headings, company) + if company == trade.company { gain } else { 0 }
  }
}

fn add_trade(edit shares: Shares, trade: Trade, axes: Axes) {
  claim every headings: Headings {
    has_gained(shares, old shares, headings, trade, is_in(trade, axes, headings))
  }

  (row, column) = (trade.labels[axes.rows], trade.labels[axes.columns])
  add_at(edit shares, trade, Headings { row, column })
  add_at(edit shares, trade, Headings { row, column: total_label })
  add_at(edit shares, trade, Headings { row: total_label, column })
  add_at(edit shares, trade, Headings { row: total_label, column: total_label })
}

fn add_at(edit shares: Shares, trade: Trade, own: Headings) {
  claim every headings: Headings {
    has_gained(shares, old shares, headings, trade, headings == own)
  }

  shares.get_or_insert(own, Map()).get_or_insert(trade.company, 0) += trade.value
}

// Makes one of the table's cells.
pub fn Tally.cell(self, name: Str, coverage: [Text], policy: Policy) -> Cell {
  proved require every at, label in coverage {
    at == @axes.rows or at == @axes.columns or label == total_label
  }

  claim result.coverage == coverage and is_true_to(result, @trades, policy)

  headings = Headings { row: coverage[@axes.rows], column: coverage[@axes.columns] }
  prove every trade in @trades { covers(coverage, trade) == is_in(trade, @axes, headings) }
  prove total_in(coverage, @trades) == total_at(@shares, headings)
  prove every company: Text {
    share_in(coverage, @trades, company) == share_at(@shares, headings, company)
  }

  Cell.new(name, coverage, @shares.get(headings) else Map(), policy)
}
