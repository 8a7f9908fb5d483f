// How the command's own solver answers a question that isn't a network: the dual simplex method in
// exact integers, with branch and bound. It runs in a process of its own, and its answers are
// checked like any other solver's. So if its numbers overflow, the panic only costs that answer.
import ./questions { Answer, Equation, Question }

// An equation: the coefficients times the variables add up to the constant.
type Row { coefficients: List<Int>, constant: Int }

// Each row is solved for its basic variable, which has a positive coefficient there and is in no
// other row. The current point has 0 for all the other variables.
type Tableau {
  rows: List<Row> = [],
  basics: List<Size> = [],
  costs: Row,  // never negative, so the first point with no negative variable is the best one
}

// Returns none if the equations have no solution.
pub fn solve(question: Question) -> Answer? {
  var tableau = Tableau { costs: Row.zeros(question.unknowns) }
  for equation in question.equations {
    if not tableau.add_row(Row.of(equation, question.unknowns)) { return none }
  }

  // The target is highest where the room that's left below the ceiling is least.
  room = tableau.add_bound(question.target, 1, question.ceiling)
  lowest = try minimize(tableau, question.target)
  highest = try minimize(tableau, room)
  Answer { lowest: lowest[..question.unknowns], highest: highest[..question.unknowns] }
}

// Returns the solution in whole numbers that has the least value for `goal`.
fn minimize(take root: Tableau, goal: Size) -> List<Int>? {
  root.aim_at(goal)
  var best: List<Int>? = none, branches: List<Tableau> = [root]
  while branches.pop() is some(branch) {
    var tableau = branch
    if not tableau.make_feasible() { continue }
    point = tableau.point_rounded_up()
    if best is some(known) and known[goal] <= point[goal] { continue }

    fractional = tableau.fractional_variable() else {
      best = point
      continue
    }

    var above = copy tableau
    _ = above.add_bound(fractional, -1, -point[fractional])
    _ = tableau.add_bound(fractional, 1, point[fractional] - 1)
    branches.push(above)
    branches.push(tableau)
  }

  best
}

// Returns false if the row contradicts the others.
fn Tableau.add_row(edit self, take row: Row) -> Bool {
  for at, basic in @basics { row.eliminate(basic, @rows[at]) }
  basic =
    row.coefficients.find_last_where(coefficient => coefficient != 0) else return row.constant == 0
  @rows.push(row)
  @basics.push(basic)
  @pivot(@rows.size - 1, basic)
  true
}

// Requires `sign * variable <= limit`, and returns the new variable that takes up the slack.
fn Tableau.add_bound(edit self, variable: Size, sign: Int, limit: Int) -> Size {
  slack = @costs.coefficients.size
  @costs.coefficients.push(0)
  for edit row in @rows { row.coefficients.push(0) }

  var bound = Row { ..Row.zeros(slack + 1), constant: limit }
  bound.coefficients[variable] = sign
  bound.coefficients[slack] = 1
  if not @add_row(bound) {
    panic("a row with a variable of its own contradicts nothing")
  }

  slack
}

// Sets the costs so as to minimize `goal`. Only a variable that isn't basic can have a cost.
fn Tableau.aim_at(edit self, goal: Size) {
  if @basics.find(goal) is some(at) {
    others = @rows[at].variables().filter(variable => variable != goal)
    @pivot(at, others.first() else return)  // With no others, the goal has just one value.
  }

  @costs.coefficients[goal] = 1
}

// Pivots until no variable is negative, or returns false if that can't be done.
fn Tableau.make_feasible(edit self) -> Bool {
  var pivot_count = 0
  while @negative_row(might_be_cycling: pivot_count > 20 * @rows.size) is some(at) {
    @pivot(at, @cheapest_to_enter(@rows[at]) else return false)
    pivot_count += 1
  }

  true
}

// Taking the most negative row needs far fewer pivots, but can go round in circles. Taking the one
// with the lowest basic variable can't, which is Bland's rule.
fn Tableau.negative_row(self, might_be_cycling: Bool) -> Size? {
  var chosen: Size? = none
  for at, row in @rows {
    if row.constant >= 0 { continue }
    is_better = if chosen is some(other) {
      if might_be_cycling {
        @basics[at] < @basics[other]
      } else {
        row.constant < @rows[other].constant
      }
    } else {
      true
    }

    if is_better { chosen = at }
  }

  chosen
}

// Of the variables that could raise this row's basic one, returns that which costs least per unit.
// A tie goes to the lowest, as Bland's rule requires.
fn Tableau.cheapest_to_enter(self, row: Row) -> Size? {
  costs = @costs.coefficients
  var cheapest: Size? = none
  for variable, coefficient in row.coefficients {
    if coefficient >= 0 { continue }
    if cheapest is some(other)
        and costs[other] * -coefficient <= costs[variable] * -row.coefficients[other] {
      continue
    }

    cheapest = variable
  }

  cheapest
}

// Makes `variable` the basic variable of row `at`.
fn Tableau.pivot(edit self, at: Size, variable: Size) {
  if @rows[at].coefficients[variable] < 0 { @rows[at].scale(-1) }
  source = copy @rows[at]
  for other, edit row in @rows {
    if other != at { row.eliminate(variable, source) }
  }

  @costs.eliminate(variable, source)
  @basics[at] = variable
}

fn Tableau.point_rounded_up(self) -> List<Int> {
  var point = List.filled(@costs.coefficients.size, 0)
  for at, basic in @basics {
    point[basic] = @rows[at].constant.ceil_div(@rows[at].coefficients[basic])
  }

  point
}

fn Tableau.fractional_variable(self) -> Size? {
  for at, basic in @basics {
    if @rows[at].constant % @rows[at].coefficients[basic] != 0 { return basic }
  }

  none
}

fn Row.zeros(size: Size) -> Row { Row { coefficients: List.filled(size, 0), constant: 0 } }

fn Row.of(equation: Equation, unknowns: Size) -> Row {
  var row = Row { ..Row.zeros(unknowns), constant: equation.equals }
  for unknown in equation.plus { row.coefficients[unknown] += 1 }
  for unknown in equation.minus { row.coefficients[unknown] -= 1 }
  row
}

fn Row.variables(self) -> List<Size> {
  var variables = List<Size>()
  for variable, coefficient in @coefficients {
    if coefficient != 0 { variables.push(variable) }
  }

  variables
}

// Removes `variable` from this row by subtracting a multiple of `source`, where it's positive.
fn Row.eliminate(edit self, variable: Size, source: Row) {
  multiple = @coefficients[variable]
  if multiple == 0 { return }

  // In a table's equations this is nearly always 1, and the row then needn't be scaled.
  factor = source.coefficients[variable]
  if factor != 1 { @scale(factor) }
  for at, coefficient in source.coefficients { @coefficients[at] -= multiple * coefficient }
  @constant -= multiple * source.constant
  if factor != 1 { @reduce() }
}

fn Row.scale(edit self, factor: Int) {
  for edit coefficient in @coefficients { coefficient *= factor }
  @constant *= factor
}

// Divides by the greatest common divisor, to keep the numbers small.
fn Row.reduce(edit self) {
  var divisor = @constant.abs()
  for coefficient in @coefficients { divisor = divisor.gcd(coefficient) }
  if divisor <= 1 { return }
  for edit coefficient in @coefficients { coefficient /= divisor }
  @constant /= divisor
}
