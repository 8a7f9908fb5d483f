// The solver's quick way, for a question about one table or a chain of them.
//
// Such a question is a network. Each equation is a junction, and each unknown flows out of one and
// into another. The range is then how much can be moved around the target.
import graph
import ./networks { Edge, Network }
import ./questions { Answer, Equation, Question }

// Returns none if the question isn't a network, or if it has no solution.
pub fn solve(question: Question) -> Answer? {
  Question { unknowns, target, ceiling, .. } = question

  // No amount gets larger than this, so nothing below can overflow.
  if question.equations.sum(each => i128(each.equals).abs()) + ceiling > Int.max_value() {
    return none
  }

  (network, needs) = try network_of(without_shared_lines(question), unknowns)
  var lowest = List.filled(unknowns, 0), surpluses = needs.map(need => -need)
  var is_free = List.filled(unknowns, true)
  if not network.balance(edit lowest, edit surpluses, is_free) { return none }

  is_free[target] = false
  shift(network, edit lowest, target, -lowest[target], is_free)
  if lowest[target] > ceiling { return none }
  var highest = copy lowest
  shift(network, edit highest, target, ceiling - lowest[target], is_free)

  // Leaving equations out can only widen the range, so if they hold anyway, it's the right one.
  if not question.equations.all(each => holds(each, lowest) and holds(each, highest)) {
    return none
  }

  Answer { lowest, highest }
}

// Two tables that share a line of totals both have its equation, which follows from the others.
// With it, those totals would be in more than two.
fn without_shared_lines(question: Question) -> List<Equation> {
  var copies = Map<Equation, Int>(), uses = List.filled(question.unknowns, 0)
  for equation in question.equations {
    copies.increment(equation)
    for unknown in equation.plus + equation.minus { uses[unknown] += 1 }
  }

  question.equations.filter(equation => {
    copies[equation] == 1 or (equation.plus + equation.minus).all(unknown => uses[unknown] <= 2)
  })
}

// Returns the network, and how much more has to flow into each junction than out of it. One more
// junction takes the loose ends of any unknown that's in fewer than two equations.
fn network_of(equations: [Equation], unknowns: Size) -> (Network, List<Int>)? {
  is_reversed = try reversals(equations, unknowns)
  outside = equations.size
  var edges = List.filled_by(unknowns, at => Edge { at, from: outside, to: outside })
  var needs = List<Int>()
  for junction, equation in equations {
    Equation { plus, minus, equals } = equation
    (ins, outs, need) = if is_reversed[junction] {
      (minus, plus, -equals)
    } else {
      (plus, minus, equals)
    }

    for unknown in ins { edges[unknown].to = junction }
    for unknown in outs { edges[unknown].from = junction }
    needs.push(need)
  }

  needs.push(-needs.sum())
  (Network.new(edges, needs.size, least: 0), needs)
}

// Chooses equations whose signs to reverse, so that no unknown is added twice or taken away twice.
// Returns none if that can't be done.
fn reversals(equations: [Equation], unknowns: Size) -> List<Bool>? {
  // A choice is twice an equation's number, and 1 more to reverse it. These add each unknown.
  var adding = List.filled(unknowns, List<Size>())
  for at, equation in equations {
    for unknown in equation.plus { adding[unknown].push(2 * at) }
    for unknown in equation.minus { adding[unknown].push(2 * at + 1) }
  }

  var together = graph.UnionFind.new()
  for choices in adding {
    if choices.size > 2 { return none }
    [one, other] = choices else continue
    _ = together.union(one, other ^ 1)
    _ = together.union(one ^ 1, other)
  }

  var is_reversed = List<Bool>()
  for at in 0..equations.size {
    (kept, reversed) = (together.find(2 * at), together.find(2 * at + 1))
    if kept == reversed { return none }
    is_reversed.push(reversed < kept)
  }

  is_reversed
}

// Changes the target by as much of `amount` as the free unknowns can make up for.
fn shift(network: Network, edit values: List<Int>, target: Size, amount: Int, is_free: [Bool]) {
  Edge { from, to, .. } = network.edges[target]
  var surpluses = List.filled(network.junction_count(), 0)
  surpluses[from] -= amount
  surpluses[to] += amount
  _ = network.balance(edit values, edit surpluses, is_free)
  values[target] += amount - surpluses[to]
}

fn holds(equation: Equation, values: [Int]) -> Bool {
  equation.plus.sum(at => i128(values[at])) - equation.minus.sum(at => i128(values[at]))
    == equation.equals
}
