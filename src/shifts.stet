// Looks for figures that show a range to be wide enough, so that no solver has to be asked.
//
// A chain of tables is a network, so a change in one cell can be made up for along paths through
// other hidden cells. That finds the figures whenever there are any, if the tables form one chain.
// Otherwise it takes the chains one after another, and can miss them.
//
// This only proposes figures. They're judged just as a solver's are.
import ./audits { Audit }
import ./chains { Chain, Edge }
import ./questions { Answer }
import ./tables { Group }

// A way out of a junction: with the flow, which raises the cell, or against it, which lowers it.
type Move { at: Size, from: Size, to: Size, is_raising: Bool }

type Network { edges: List<Edge>, moves_from: List<List<Move>> }

pub type Shifter { networks: List<Network> }

// It also works on the group as any company sees it.
pub fn Shifter.new(group: Group) -> Shifter {
  Shifter { networks: chains.find(group, min_tables: 1).map(Network.of) }
}

fn Network.of(chain: Chain) -> Network {
  edges = chain.edges()
  var moves_from = List.filled(chain.junction_count() + 1, List<Move>())
  for edge in edges {
    Edge { at, from, to } = edge
    moves_from[from].push(Move { at, from, to, is_raising: true })
    moves_from[to].push(Move { at, from: to, to: from, is_raising: false })
  }

  Network { edges, moves_from }
}

// Unlike a solver's, this answer goes no further each way than it has to, and changes few cells.
pub fn Shifter.answer(self, audit: Audit, at: Size) -> Answer? {
  reach = audit.reach_needed(at)
  Answer {
    lowest: try @shift(audit, at, -reach.below),
    highest: try @shift(audit, at, reach.above),
  }
}

// Returns the value of each unknown, with this cell changed by `amount`.
fn Shifter.shift(self, audit: Audit, at: Size, amount: Int) -> List<Int>? {
  var figures: List<Int> = audit.group.cells.map(cell => cell.value), is_free = audit.is_hidden
  figures[at] += amount
  is_free[at] = false
  while @networks.first_where(each => each.surpluses(figures).any(left => left > 0))
      is some(network) {
    if not network.balance(edit figures, is_free) { return none }
    for edge in network.edges { is_free[edge.at] = false }
  }

  var values = List<Int>()
  for cell, figure in figures {
    if audit.is_hidden[cell] { values.push(figure - 1) }
  }

  values
}

// How much more flows into each junction than out of it.
fn Network.surpluses(self, figures: [Int]) -> List<Int> {
  var surpluses = List.filled(@moves_from.size, 0)
  for edge in @edges {
    surpluses[edge.from] -= figures[edge.at]
    surpluses[edge.to] += figures[edge.at]
  }

  surpluses
}

// Changes free cells until no junction has a surplus, or returns false if that can't be done.
fn Network.balance(self, edit figures: List<Int>, is_free: [Bool]) -> Bool {
  var surpluses = @surpluses(figures)
  while surpluses.find_where(left => left > 0) is some(start) {
    path = @path_to_shortfall(start, surpluses, figures, is_free) else return false
    end = path[0].to
    var amount = min(surpluses[start], -surpluses[end])
    for move in path {
      if not move.is_raising { amount = min(amount, figures[move.at] - 1) }
    }

    for move in path {
      figures[move.at] += if move.is_raising { amount } else { -amount }
    }

    surpluses[start] -= amount
    surpluses[end] += amount
  }

  true
}

// Returns a shortest path from `start` to a junction that's short of trade, last move first.
fn Network.path_to_shortfall(
  self,
  start: Size,
  surpluses: [Int],
  figures: [Int],
  is_free: [Bool],
) -> List<Move>? {
  var arrivals = List<Move?>.filled(@moves_from.size, none), waiting = Deque<Size>()
  waiting.push_back(start)
  while waiting.pop_front() is some(junction) {
    for move in @moves_from[junction] {
      if move.to == start or arrivals[move.to] is not none { continue }
      if not is_free[move.at] or (not move.is_raising and figures[move.at] == 1) { continue }
      if surpluses[move.to] < 0 { return path_back(move, arrivals) }
      arrivals[move.to] = move
      waiting.push_back(move.to)
    }
  }

  none
}

fn path_back(last: Move, arrivals: [Move?]) -> List<Move> {
  var path: List<Move> = [last]
  while arrivals[path[path.size - 1].from] is some(move) { path.push(move) }
  path
}
