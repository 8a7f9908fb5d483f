// Finds out whether two columns are linked, as products are to their sectors.
//
// If some labels of one column have just the same trades as some labels of another, a reader can
// add up cells of one table to get those of another. No check knows of that.
import graph
import ./trades { Trade }

// The names of two linked columns.
pub data Link { first: Text, second: Text }

pub fn Link.message(self) -> Text {
  "{@first} and {@second} are linked in a way that can't be checked"
}

type Label { column: Size, name: Text }

// For each label, those in the other column that it shares a trade with.
type Neighbors = Map<Label, Set<Label>>

// Whether the trades above 0 that are in `lot`, and those that aren't, make two lots that aren't
// empty and share no label in either column.
pub spec fn divides(lot: [Trade], trades: [Trade], first: Int, second: Int) -> Bool {
  any one in trades { one.value > 0 and lot.has(one) }
    and any other in trades { other.value > 0 and not lot.has(other) }
    and every one in trades {
      every other in trades {
        if one.value > 0 and lot.has(one) and other.value > 0 and not lot.has(other) {
          one.labels.get(first) != other.labels.get(first)
            and one.labels.get(second) != other.labels.get(second)
        }
      }
    }
}

// A trade of 0 joins nothing, since the figures add up in the same way without it.
pub fn can_divide(trades: [Trade], first: Size, second: Size) -> Bool {
  require first < second, every trade in trades { second < trade.labels.size }
  claim result == any lot: [Trade] { divides(lot, trades, first, second) }

  start = trades.first_where(trade => trade.value > 0) else return false
  reached = labels_reached(trades, start, first, second)
  proof make_a_lot(reached, trades, first, second)
  trades.any(trade => trade.value > 0 and not reached.has(label_of(trade, first)))
}

// Whether the trades that are left without this company's can be divided.
pub spec fn is_divided_for(company: Text, trades: [Trade], first: Int, second: Int) -> Bool {
  any lot: [Trade] {
    divides(lot, trades.filter(trade => trade.company != company), first, second)
  }
}

// A company can take its own trades out of every figure, and so find a link that others can't.
// Trying hundreds of companies one by one would take too long, so they're ruled out by halves.
pub fn can_divide_for_any(companies: [Text], trades: [Trade], first: Size, second: Size) -> Bool {
  require first < second, every trade in trades { second < trade.labels.size }
  claim result == any company in companies { is_divided_for(company, trades, first, second) }

  if companies.is_empty() { return false }
  left_out = Set.of(companies)
  rest = trades.filter(trade => not left_out.has(trade.company))
  if companies.size == 1 {
    prove rest == trades.filter(trade => trade.company != companies[0])
    return can_divide(rest, first, second)
  }

  if holds_together(rest, trades, first, second) {
    prove every company in companies { not is_divided_for(company, trades, first, second) } by {
      left = trades.filter(trade => trade.company != company)
      prove every lot: [Trade] { not divides(lot, left, first, second) } by {
        stays_together(lot, rest, left, first, second)
      }
    }

    return false
  }

  half = companies.size / 2
  can_divide_for_any(companies[..half], trades, first, second)
    or can_divide_for_any(companies[half..], trades, first, second)
}

// Whether `core` can't be divided, and each of the trades shares a label with it. If so, adding any
// of those to it can't make a second lot.
fn holds_together(core: [Trade], trades: [Trade], first: Size, second: Size) -> Bool {
  proved require first < second, every trade in core { second < trade.labels.size }
  proved require every trade in trades { second < trade.labels.size }
  claim if result {
    not any lot: [Trade] { divides(lot, core, first, second) }
      and every trade in trades { touches(trade, core, first, second) }
  }

  if can_divide(core, first, second) { return false }
  (firsts, seconds) = (labels_with_trade(core, first), labels_with_trade(core, second))
  trades.all(trade => {
    trade.value == 0 or firsts.has(trade.labels[first]) or seconds.has(trade.labels[second])
  })
}

spec fn touches(trade: Trade, core: [Trade], first: Int, second: Int) -> Bool {
  trade.value == 0 or any other in core {
    other.value > 0
      and (other.labels.get(first) == trade.labels.get(first)
        or other.labels.get(second) == trade.labels.get(second))
  }
}

proof fn stays_together(lot: [Trade], core: [Trade], trades: [Trade], first: Int, second: Int) {
  require not divides(lot, core, first, second)
  require every trade in core { trades.has(trade) }
  require every trade in trades { touches(trade, core, first, second) }
  claim not divides(lot, trades, first, second)
}

fn labels_with_trade(trades: [Trade], column: Size) -> Set<Text> {
  claim every label: Text {
    if result.has(label) {
      any trade in trades { trade.value > 0 and trade.labels.get(column) == label }
    }
  }

  var labels = Set<Text>()
  for trade in trades {
    if trade.value > 0 { labels.add(trade.labels[column]) }
  }

  labels
}

// Returns the labels that have to be in the same lot as `start`.
fn labels_reached(trades: [Trade], start: Trade, first: Size, second: Size) -> Set<Label> {
  proved require first < second, every trade in trades { second < trade.labels.size }
  proved require trades.has(start) and start.value > 0
  claim result.has(label_of(start, first))
  claim every trade in trades {
    if trade.value > 0 {
      result.has(label_of(trade, first)) == result.has(label_of(trade, second))
    }
  }

  claim every lot: [Trade] {
    if divides(lot, trades, first, second) {
      every label in result.keys() { is_with(label, start, lot, trades) }
    }
  }

  neighbors = neighbors_in(trades, first, second)
  reached = graph.reachable([label_of(start, first)], label => neighbors.get(label)?.keys() else [])
  prove every lot: [Trade] {
    if divides(lot, trades, first, second) {
      every label in reached.keys() { is_with(label, start, lot, trades) }
    }
  } by {
    stays_in_lot(reached.keys(), reached.size, start, lot, trades, first, second)
  }

  reached
}

fn label_of(trade: Trade, column: Size) -> Label { Label { column, name: trade.labels[column] } }

fn neighbors_in(trades: [Trade], first: Size, second: Size) -> Neighbors {
  claim every one: Label {
    every other: Label {
      are_neighbors(result, one, other) == are_joined(one, other, trades, first, second)
    }
  }

  var neighbors: Neighbors = Map()
  for at, trade in trades {
    invariant every one: Label {
      every other: Label {
        are_neighbors(neighbors, one, other) == are_joined(one, other, trades[..at], first, second)
      }
    }

    if trade.value == 0 { continue }
    (one, other) = (label_of(trade, first), label_of(trade, second))
    neighbors.get_or_insert(one, Set()).add(other)
    neighbors.get_or_insert(other, Set()).add(one)
  }

  neighbors
}

spec fn are_neighbors(neighbors: Neighbors, one: Label, other: Label) -> Bool {
  neighbors.get(one) is some(others) and others.has(other)
}

// Whether a trade above 0 has both labels.
spec fn are_joined(one: Label, other: Label, trades: [Trade], first: Int, second: Int) -> Bool {
  ((one.column == first and other.column == second)
      or (one.column == second and other.column == first))
    and any trade in trades { is_on(one, trade) and is_on(other, trade) }
}

spec fn is_on(label: Label, trade: Trade) -> Bool {
  trade.value > 0 and trade.labels.get(label.column) == label.name
}

// Whether every trade that has the label is in the same lot as `start`.
spec fn is_with(label: Label, start: Trade, lot: [Trade], trades: [Trade]) -> Bool {
  every trade in trades {
    if is_on(label, trade) { lot.has(trade) == lot.has(start) }
  }
}

// A search that goes from label to label by way of trades never leaves the lot that it starts in.
proof fn stays_in_lot(
  labels: [Label],
  count: Int,
  start: Trade,
  lot: [Trade],
  trades: [Trade],
  first: Int,
  second: Int,
) {
  require divides(lot, trades, first, second) and trades.has(start) and 0 <= count <= labels.size
  require every at, label in labels {
    (label.column == first and is_on(label, start))
      or any earlier in 0..at { are_joined(labels[earlier], label, trades, first, second) }
  }

  claim every at in 0..count { is_with(labels[at], start, lot, trades) }

  if count > 0 {
    stays_in_lot(labels, count - 1, start, lot, trades, first, second)
  }
}

spec fn is_among(labels: Set<Label>, trade: Trade, column: Size) -> Bool {
  trade.labels.get(column) is some(name) and labels.has(Label { column, name })
}

spec fn has_some_but_not_all(labels: Set<Label>, trades: [Trade], column: Size) -> Bool {
  any one in trades { one.value > 0 and is_among(labels, one, column) }
    and any other in trades { other.value > 0 and not is_among(labels, other, column) }
}

// If every trade has both or neither of its labels among these, those that have them make a lot.
proof fn make_a_lot(labels: Set<Label>, trades: [Trade], first: Size, second: Size) {
  require every trade in trades {
    first < second < trade.labels.size
      and if trade.value > 0 {
        is_among(labels, trade, first) == is_among(labels, trade, second)
      }
  }

  claim if has_some_but_not_all(labels, trades, first) {
    any lot: [Trade] { divides(lot, trades, first, second) }
  }

  lot = trades.filter(trade => is_among(labels, trade, first))

  // This is the lot that the claim says there is.
  prove if has_some_but_not_all(labels, trades, first) { divides(lot, trades, first, second) }
}
