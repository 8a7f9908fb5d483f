import random
import ./questions { Equation, Question }
import ./samples { Layout, SmallTrades }
import ./trades { Trade }

fn drawn(group: Group) -> List<Text> {
  floors = find(group)
  group.tables[0].grid.map(row => row.map(at => "{floors[at]}").join(" "))
}

test "a total's floor counts its cells that have trade" {
  expect drawn(samples.group_of(["100* 60 0", "60 0 0"])) == ["1 1 0 2", "1 0 0 1", "2 1 0 3"]
}

// Asks the solver how low a cell can be. Each unknown is what a cell has beyond 1, if it has trade.
fn lowest_conceivable(group: Group, target: Size) -> Int {
  least = group.cells.map(cell => min(cell.value, 1))
  var equations = group.sums.map(sum => Equation {
    plus: sum.parts,
    minus: [sum.total],
    equals: least[sum.total] - sum.parts.sum(part => least[part]),
  })

  for at, cell in group.cells {
    if cell.value == 0 {
      equations.push(Equation { plus: [at], minus: [], equals: 0 })
    }
  }

  question = Question { unknowns: group.cells.size, equations, target, ceiling: 1 << 40 }
  answer = samples.solved(question)
  answer.lowest[target] + least[target]
}

fn expect_real_floors(group: Group) {
  for at, floor in find(group) { expect floor == lowest_conceivable(group, at) }
}

test "a floor is the lowest that a solver can find" (small_trades: SmallTrades, layout: Layout) {
  expect_real_floors(samples.small_group(small_trades, layout))
}

// Generated trades seldom have a floor that takes several tables to see. These come in bundles,
// each of which fans out in just one column, so that different parts of a chain are wide in
// different tables.
test "floors are real in sparse tables, in any chain and in any four tables" {
  set_time_limit(120s)
  layout = each(
    "a,b b,c c,d",
    "c,d b,a c,b",
    "a,b b,c c,d d,e",
    "a,b c,b c,d e,d e,f",
    "a,b b,c c,d e,f",
    "a,b b,c c,d c,e",
    "a,b e,b b,c c,d c,f",
  )

  plan = samples.plan_for(layout)
  var rng = random.new(each(0..50))
  var all_trades = List<Trade>()
  for _ in 0..6 {
    var numbers = plan.columns.map(_ => rng.below(5))
    wide = rng.below(numbers.size)
    for _ in 0..rng.between(1, 5) {
      numbers[wide] += 1
      labels = numbers.map(number => "{number}")
      all_trades.push(Trade { company: "Acme", value: min(rng.below(9), 1), labels })
    }
  }

  expect_real_floors(samples.groups_from(all_trades, plan, samples.policy)[0])
}
