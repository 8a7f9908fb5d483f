import ./samples { SmallSystem, Unknown }

fn sum_is(plus: [Size], equals: Int) -> Equation { Equation { plus, minus: [], equals } }

fn range_of(question: Question) -> (Int, Int)? {
  answer = try solve(question)
  (answer.lowest[question.target], answer.highest[question.target])
}

test "a hidden rectangle leaves a range" {
  // The table is 50 20 / 5 30, and only its totals are known.
  equations = [sum_is([0, 1], 70), sum_is([2, 3], 35), sum_is([0, 2], 55), sum_is([1, 3], 50)]
  expect solve(Question { unknowns: 4, equations, target: 0, ceiling: 1000 })
    == Answer { lowest: [20, 50, 35, 0], highest: [55, 15, 0, 35] }
}

test "a target that nothing limits reaches the ceiling" {
  equations = [Equation { plus: [0], minus: [1], equals: -7 }]
  expect range_of(Question { unknowns: 2, equations, target: 1, ceiling: 1000 }) == (7, 1000)
}

test "the simplex method only counts solutions in whole numbers" {
  // Halves would let the last unknown be 0, with 1.5 for each of the others.
  equations = [sum_is([0, 1], 3), sum_is([1, 2], 3), sum_is([0, 2, 3], 3)]
  expect range_of(Question { unknowns: 4, equations, target: 3, ceiling: 1000 }) == (1, 3)
}

fn holds(equation: Equation, point: [Int]) -> Bool {
  equation.plus.sum(at => point[at]) - equation.minus.sum(at => point[at]) == equation.equals
}

// A fifth unknown takes up the slack in one more equation, which keeps the search finite.
test "the simplex method matches a search of every point" (
  system: SmallSystem<4, 4>,
  target: Unknown<4>,
) {
  var equations = system.equations()
  equations.push(sum_is([0, 1, 2, 3, 4], 8))

  var solutions = List<List<Int>>()
  for code in 0..9 * 9 * 9 * 9 {
    (a, b, c, d) = (code % 9, code / 9 % 9, code / 81 % 9, code / 729)
    if a + b + c + d > 8 { continue }
    point: List<Int> = [a, b, c, d, 8 - a - b - c - d]
    if point[target] <= 6 and equations.all(each => holds(each, point)) { solutions.push(point) }
  }

  answer = solve(Question { unknowns: 5, equations, target, ceiling: 6 }) else {
    expect solutions.is_empty()
    return
  }

  expect solutions.has(answer.lowest) and solutions.has(answer.highest)
  for point in solutions {
    expect answer.lowest[target] <= point[target] <= answer.highest[target]
  }
}

test "the simplex method changes to Bland's rule when it might be cycling" {
  rows = [-1, -9, 4].map(constant => Row { ..Row.zeros(3), constant })
  tableau = Tableau { rows, basics: [1, 2, 0], costs: Row.zeros(3) }
  expect tableau.negative_row(might_be_cycling: false) == 1
  expect tableau.negative_row(might_be_cycling: true) == 0
}
