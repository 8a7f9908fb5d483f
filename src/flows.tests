import ./audits { Audit }
import ./samples { Layout, SmallTrades }
import ./simplex

// The simplex method shares no code with this one, and has been tested against a full search.
fn expect_right(question: Question, answer: Answer) {
  Question { target, equations, .. } = question
  known = simplex.solve(question) else panic("there's no solution")
  expect answer.lowest[target] == known.lowest[target]
  expect answer.highest[target] == known.highest[target]
  for values in [answer.lowest, answer.highest] {
    expect values.size == question.unknowns and values.all(value => value >= 0)
    for equation in equations {
      expect equation.plus.sum(at => values[at]) - equation.minus.sum(at => values[at])
        == equation.equals
    }
  }
}

type Unknown = Size where it < 5
type Terms = List<Unknown> where it.size <= 3
data SmallEquation { plus: Terms, minus: Terms, is_repeated: Bool }
type SmallEquations = List<SmallEquation> where it.size <= 4

// The equations hold at `truth`, unless `error` spoils them.
test "any answer that the solver for networks gives to drawn equations is right" (
  shapes: SmallEquations,
  truth: [Unknown; 5],
  error: Bool,
  target: Unknown,
  ceiling: u8,
) {
  equations = shapes.flat_map(shape => {
    equation = Equation {
      plus: shape.plus.map(at => Size(at)),
      minus: shape.minus.map(at => Size(at)),
      equals: shape.plus.sum(at => truth[at]) - shape.minus.sum(at => truth[at]) + Int(error),
    }

    List.filled(1 + Int(shape.is_repeated), equation)
  })

  question = Question { unknowns: 5, equations, target, ceiling }
  if solve(question) is some(answer) { expect_right(question, answer) }
}

// Each bit of `published` leaves some of the cells in print.
test "the solver for networks is right about any tables, and answers a chain's first questions" (
  small_trades: SmallTrades,
  layout: Layout,
  published: u16?,
) {
  var audit = Audit.new(samples.small_group(small_trades, layout))
  for at, cell in copy audit.group.cells {
    if cell.value > 0 and published is some(bits) and ((bits >> (at % 16)) & 1) == 0 {
      audit.hide(at)
    }
  }

  for at in audit.pending() {
    question = audit.question(at)
    if solve(question) is some(answer) {
      expect_right(question, answer)
    } else {
      expect layout is :star | :apart or (layout is :pair | :chain and published is not none)
    }
  }
}

test "the solver for networks leaves numbers that could overflow to the simplex method" {
  equations = [0, 1].map(at => Equation { plus: [at], minus: [], equals: Int.max_value() })
  expect solve(Question { unknowns: 3, equations, target: 2, ceiling: 9 }) is none
}
