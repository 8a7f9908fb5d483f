// Looks for floors that only show across a chain of three tables or more.
//
// In a chain, trade flows from the grand total through the labels of each column in turn. A total
// is as much as any set of cells that its trade, and no other, has to pass through just once. Such
// a set is a cut, and the cut whose floors add up to the most gives the total's real floor.
//
// This only proposes cuts. Each is checked before it's used.
import graph
import ./networks { Edge, Network }
import ./tables { Group }

// To get from `total` to `cells`, split the totals of some sums into their parts, and gather the
// parts of others into their totals. Both lists have positions in `Group.sums`.
pub data Cut { total: Size, cells: List<Size>, split: List<Size>, gathered: List<Size> }

// A table, and the columns of the trades by which a chain enters and leaves it.
type Step { table: Size, from: Size, to: Size }

// A sum, with those of its cells that have trade, in the direction of the flow.
type Junction { sum: Size, is_split: Bool, ins: List<Size>, outs: List<Size> }

pub type Chain {
  junctions: List<Junction>,
  next: Map<Size, Size>,  // the junction that each cell flows into
}

// Returns every longest chain of the group's tables, once in each direction, unless it's too short.
pub fn find(group: Group, min_tables: Size) -> List<Chain> {
  var steps = List<Step>()
  for table, shown in group.tables {
    steps.push(Step { table, from: shown.axes.rows, to: shown.axes.columns })
    steps.push(Step { table, from: shown.axes.columns, to: shown.axes.rows })
  }

  steps
    .filter(first => not steps.any(step => step.leads_to(first)))
    .flat_map(first => routes_from(first, steps))
    .filter(route => route.size >= min_tables)
    .map(route => Chain.along(route, group))
}

fn Step.leads_to(self, next: Step) -> Bool { @to == next.from and @table != next.table }

// This ends, since a plan has no rings.
fn routes_from(first: Step, steps: [Step]) -> List<List<Step>> {
  onward = steps.filter(step => first.leads_to(step)).flat_map(step => routes_from(step, steps))
  if onward.is_empty() { [[first]] } else { onward.map(route => [first] + route) }
}

fn Chain.along(route: [Step], group: Group) -> Chain {
  var chain = Chain { junctions: [], next: Map() }

  // It starts by splitting the grand total. Only the first table has the column that it enters by.
  chain.add(group, group.find_sums(across: route[0].from, within: none)[0], is_split: true)
  for step in route {
    for sum in group.find_sums(across: step.to, within: step.from) {
      chain.add(group, sum, is_split: true)
    }

    for sum in group.find_sums(across: step.from, within: step.to) {
      chain.add(group, sum, is_split: false)
    }
  }

  chain
}

fn Chain.add(edit self, group: Group, sum: Size, is_split: Bool) {
  parts = group.sums[sum].parts.filter(part => group.cells[part].value > 0)
  if parts.is_empty() { return }
  total: List<Size> = [group.sums[sum].total]
  (ins, outs) = if is_split { (total, parts) } else { (parts, total) }
  for cell in ins { @next[cell] = @junctions.size }
  @junctions.push(Junction { sum, is_split, ins, outs })
}

// Each cell that has trade is an edge. Junctions count from 1 there, and 0 stands for where the
// whole chain starts and ends.
pub fn Chain.network(self) -> Network {
  var edges = @junctions.first_items(1).map(first => Edge { at: first.ins[0], from: 0, to: 1 })
  for number, junction in @junctions {
    for at in junction.outs {
      to = if @next.get(at) is some(next) { next + 1 } else { 0 }
      edges.push(Edge { at, from: number + 1, to })
    }
  }

  Network.new(edges, @junctions.size + 1, least: 1)
}

// Returns the best cut for each total that has one above its floor.
pub fn Chain.cuts(self, floors: [Int]) -> List<Cut> {
  var cuts = List<Cut>()
  for start, junction in @junctions {
    if not junction.is_split { continue }
    chosen = @best_to_pass(@fed_only_by(start), floors)
    if chosen.is_empty() { continue }

    passed = chosen.keys().map(at => @junctions[at])
    cuts.push(Cut {
      total: junction.ins[0],
      cells: passed
        .flat_map(each => each.outs)
        .filter(cell => not (@next.get(cell) is some(at) and chosen.has(at))),
      split: passed.filter(each => each.is_split).map(each => each.sum),
      gathered: passed.filter(each => not each.is_split).map(each => each.sum),
    })
  }

  cuts
}

// Returns `start`, and the junctions that get all their trade by way of it.
fn Chain.fed_only_by(self, start: Size) -> Set<Size> {
  var arrivals = Map<Size, Int>()
  graph.reachable([start], at => {
    @junctions[at].outs.filter_map(cell => {
      next = try @next.get(cell)
      arrivals.increment(next)
      if arrivals[next] == @junctions[next].ins.size { next } else { none }
    })
  })
}

// Chooses which of these junctions to put ahead of a cut. Each gains the floors of its outs less
// those of its ins, but needs all that feed it. That's the closure problem, which a maximum flow
// solves.
fn Chain.best_to_pass(self, region: Set<Size>, floors: [Int]) -> Set<Size> {
  members = region.keys()
  (source, sink) = (members.size, members.size + 1)
  var edges = List<(Int, Int)>(), capacities = List<u32>()
  for node, at in members {
    junction = @junctions[at]
    gain = junction.outs.sum(cell => floors[cell]) - junction.ins.sum(cell => floors[cell])
    edges.push(if gain > 0 { (source, node) } else { (node, sink) })
    capacities.push(u32(gain.abs()))
    for cell in junction.outs {
      if @next.get(cell) is some(next) and region.position(next) is some(fed) {
        edges.push((fed, node))
        capacities.push(u32.max_value())
      }
    }
  }

  network = graph.Network.from_edges(members.size + 2, edges) else panic("the nodes all exist")
  is_chosen = network.max_flow(source, sink, capacities).is_source_side
  var chosen = Set<Size>()
  for node, at in members {
    if is_chosen[node] { chosen.add(at) }
  }

  chosen
}
