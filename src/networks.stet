// Moves amounts through a network, until as much flows out of each junction as into it.

// `at` says which of a list of amounts flows along it.
pub data Edge { at: Size, from: Size, to: Size }

// A way out of a junction: with the flow, which raises an amount, or against it, which lowers it.
type Move { at: Size, from: Size, to: Size, is_raising: Bool }

pub type Network {
  pub readonly edges: List<Edge>,
  least: Int,  // no amount is lowered below this
  moves_from: List<List<Move>>,
}

pub fn Network.new(take edges: List<Edge>, junction_count: Size, least: Int) -> Network {
  var moves_from = List.filled(junction_count, List<Move>())
  for edge in edges {
    Edge { at, from, to } = edge
    moves_from[from].push(Move { at, from, to, is_raising: true })
    moves_from[to].push(Move { at, from: to, to: from, is_raising: false })
  }

  Network { edges, least, moves_from }
}

pub fn Network.junction_count(self) -> Size { @moves_from.size }

// How much more flows into each junction than out of it.
pub fn Network.surpluses(self, amounts: [Int]) -> List<Int> {
  var surpluses = List.filled(@moves_from.size, 0)
  for edge in @edges {
    surpluses[edge.from] -= amounts[edge.at]
    surpluses[edge.to] += amounts[edge.at]
  }

  surpluses
}

// Changes free amounts until no junction has a surplus. Returns false once it comes to a junction
// from which no more can be moved.
pub fn Network.balance(
  self,
  edit amounts: List<Int>,
  edit surpluses: List<Int>,
  is_free: [Bool],
) -> Bool {
  while surpluses.find_where(left => left > 0) is some(start) {
    path = @path_to_shortfall(start, surpluses, amounts, is_free) else return false
    end = path[0].to
    var moved = min(surpluses[start], -surpluses[end])
    for move in path {
      if not move.is_raising { moved = min(moved, amounts[move.at] - @least) }
    }

    for move in path {
      amounts[move.at] += if move.is_raising { moved } else { -moved }
    }

    surpluses[start] -= moved
    surpluses[end] += moved
  }

  true
}

// Returns a shortest path from `start` to a junction that's short, last move first.
fn Network.path_to_shortfall(
  self,
  start: Size,
  surpluses: [Int],
  amounts: [Int],
  is_free: [Bool],
) -> List<Move>? {
  var arrivals = List<Move?>.filled(@moves_from.size, none), waiting = Deque<Size>()
  waiting.push_back(start)
  while waiting.pop_front() is some(junction) {
    for move in @moves_from[junction] {
      if move.to == start or arrivals[move.to] is not none { continue }
      if not is_free[move.at] or (not move.is_raising and amounts[move.at] == @least) { continue }
      if surpluses[move.to] < 0 { return path_back(move, arrivals) }
      arrivals[move.to] = move
      waiting.push_back(move.to)
    }
  }

  none
}

fn path_back(last: Move, arrivals: [Move?]) -> List<Move> {
  var path: List<Move> = [last]
  while arrivals[path[path.size - 1].from] is some(move) { path.push(move) }
  path
}
