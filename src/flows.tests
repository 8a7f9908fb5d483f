import ./audits { Audit }
import ./samples { Layout, SmallSystem, SmallTrades, Unknown }
import ./simplex

// The simplex method shares no code with this one, and has been tested against a full search.
fn expect_right(question: Question, answer: Answer) {
  Question { target, equations, .. } = question
  known = simplex.solve(question) else panic("there's no solution")
  expect answer.lowest[target] == known.lowest[target]
  expect answer.highest[target] == known.highest[target]
  for values in [answer.lowest, answer.highest] {
    expect values.size == question.unknowns and values.all(value => value >= 0)
    for equation in equations {
      expect equation.plus.sum(at => values[at]) - equation.minus.sum(at => values[at])
        == equation.equals
    }
  }
}

test "any answer that the solver for networks gives to drawn equations is right" (
  system: SmallSystem<5, 3>,
  is_repeated: [Bool; 4],
  target: Unknown<5>,
  ceiling: u8,
) {
  var equations = List<Equation>()
  for at, equation in system.equations() { equations.grow_by(1 + Int(is_repeated[at]), equation) }
  question = Question { unknowns: 5, equations, target, ceiling }
  if solve(question) is some(answer) { expect_right(question, answer) }
}

test "the solver for networks is right about any tables, and answers a chain's first questions" (
  small_trades: SmallTrades,
  layout: Layout,
  published: u16?,
) {
  var audit = Audit.new(samples.small_group(small_trades, layout))
  if published is some(bits) { samples.hide_by_bits(edit audit, bits) }
  for at in audit.pending() {
    question = audit.question(at)
    if solve(question) is some(answer) {
      expect_right(question, answer)
    } else {
      expect layout is :star | :apart or (layout is :pair | :chain and published is not none)
    }
  }
}

test "the solver for networks leaves numbers that could overflow to the simplex method" {
  equations = [0, 1].map(at => Equation { plus: [at], minus: [], equals: Int.max_value() })
  expect solve(Question { unknowns: 3, equations, target: 2, ceiling: 9 }) is none
}
