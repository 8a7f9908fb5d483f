import ./questions { Equation, Question }
import ./samples { Layout, SmallTrades }
import ./simplex

fn drawn(group: Group) -> List<Text> {
  floors = find(group)
  group.tables[0].grid.map(row => row.map(at => "{floors[at]}").join(" "))
}

test "a total's floor counts its cells that have trade" {
  expect drawn(samples.group_of(["100* 60 0", "60 0 0"])) == ["1 1 0 2", "1 0 0 1", "2 1 0 3"]
}

// Asks the solver how low a cell can be. Each unknown is what a cell has beyond 1, if it has trade.
fn lowest_conceivable(group: Group, target: Size) -> Int {
  least = group.cells.map(cell => min(cell.value, 1))
  var equations = group.sums.map(sum => Equation {
    plus: sum.parts,
    minus: [sum.total],
    equals: least[sum.total] - sum.parts.sum(part => least[part]),
  })

  for at, cell in group.cells {
    if cell.value == 0 {
      equations.push(Equation { plus: [at], minus: [], equals: 0 })
    }
  }

  question = Question { unknowns: group.cells.size, equations, target, ceiling: 1 << 40 }
  answer = simplex.solve(question) else panic("the true figures are a solution")
  answer.lowest[target] + least[target]
}

test "a floor is the lowest that a solver can find, except in a chain" (
  small_trades: SmallTrades,
  layout: Layout,
) {
  group = samples.small_group(small_trades, layout)
  for at, floor in find(group) {
    lowest = lowest_conceivable(group, at)
    if layout is :chain { expect floor <= lowest } else { expect floor == lowest }
  }
}
