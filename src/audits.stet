// Keeps track of which of a group's cells are hidden and which have passed their check. No other
// module can change either, so solvers and the choice of cells to hide needn't be trusted.
import ./floors
import ./questions { Answer, Equation, Question }
import ./tables { Group, Sum }
import ./trades { Figure }

// Above any figure plus its margin. It's a constant so that it tells a solver nothing.
const ceiling = 2 * trades.max_figure

// Whether a reader has no way to tell that `figures` aren't the group's real ones. An empty cell is
// never hidden, so the reader knows that a hidden one is at least 1.
pub spec fn could_be(group: Group, is_hidden: [Bool], figures: [Int]) -> Bool {
  figures.size == group.cells.size
    and is_hidden.size == group.cells.size
    and every at, figure in figures {
      if is_hidden[at] { figure >= 1 } else { figure == group.cells[at].value }
    }
    and every table in group.tables { table.adds_up(figures) }
}

// Whether the cell could be no lower than `figure`, even if every cell that has trade were hidden.
pub spec fn is_rock_bottom(group: Group, at: Int, figure: Int) -> Bool {
  every figures: [Int] {
    if floors.is_conceivable(group, figures) { figure <= (figures.get(at) else 0) }
  }
}

// Whether the cell could, for all that a reader can tell, be a whole margin higher, and also either
// a whole margin lower or as low as any hiding could make it seem.
spec fn is_in_doubt(group: Group, is_hidden: [Bool], at: Int) -> Bool {
  group.cells.get(at) is some(cell)
    and cell.margin is some(margin)
    and any lower: [Int] {
      could_be(group, is_hidden, lower)
        and lower[at] <= cell.value
        and (lower[at] <= cell.value - margin or is_rock_bottom(group, at, lower[at]))
    }
    and any higher: [Int] {
      could_be(group, is_hidden, higher) and higher[at] >= cell.value + margin
    }
}

// Whether these are two such sets of figures.
pub spec fn shows_doubt(
  group: Group,
  is_hidden: [Bool],
  at: Int,
  lower: [Int],
  higher: [Int],
) -> Bool {
  group.cells.get(at) is some(cell)
    and cell.margin is some(margin)
    and could_be(group, is_hidden, lower)
    and could_be(group, is_hidden, higher)
    and lower[at] <= cell.value
    and (lower[at] <= cell.value - margin or is_rock_bottom(group, at, lower[at]))
    and higher[at] >= cell.value + margin
}

// How far below and above its true figure a sensitive cell's range has to reach.
pub data Reach { below: Figure, above: Figure }

pub type Audit {
  pub readonly group: Group,
  pub readonly is_hidden: List<Bool>,
  pub readonly has_passed: List<Bool>,
  floors: List<Int>,
}
  claim floors.are_floors(@group, @floors)
  claim @is_hidden.size == @group.cells.size and @has_passed.size == @group.cells.size
  claim every at, cell in @group.cells {
    if cell.is_sensitive() { @is_hidden[at] }
  }
  claim every at, cell in @group.cells {
    if @is_hidden[at] { cell.value > 0 }
  }
  claim every at, passed in @has_passed {
    if passed { is_in_doubt(@group, @is_hidden, at) }
  }

// Shows that a cell is in doubt, for as long as just these cells are hidden.
pub type Pass { group: ProofOnly<Group>, is_hidden: ProofOnly<List<Bool>>, at: Size }
  claim is_in_doubt(@group, @is_hidden, @at)

// An audit that's finished. Tables can't be approved without one of these.
pub type Cleared { pub readonly audit: Audit }
  claim @audit.group.link is none
  claim every at, cell in @audit.group.cells {
    if cell.is_sensitive() {
      @audit.is_hidden[at] and is_in_doubt(@audit.group, @audit.is_hidden, at)
    }
  }

// Starts with just the sensitive cells hidden.
pub fn Audit.new(take group: Group) -> Audit {
  claim identical(result.group, old group)
  claim every at, cell in result.group.cells { result.is_hidden[at] == cell.is_sensitive() }

  is_hidden = group.cells.map(cell => cell.is_sensitive())
  has_passed = List.filled(group.cells.size, false)
  Audit { floors: floors.find(group), group, is_hidden, has_passed }
}

// Hiding a cell only adds to a reader's doubt, so the cells that have passed needn't be asked about
// again.
pub fn Audit.hide(edit self, at: Size) {
  require @group.cells[at].value > 0
  claim identical(@group, old @group) and @has_passed == old @has_passed
  claim every other, was_hidden in old @is_hidden {
    @is_hidden[other] == (was_hidden or other == at)
  }

  @is_hidden[at] = true
}

// What every table that has this cell would show for it.
pub fn Audit.published(self, at: Size) -> Figure? {
  if @is_hidden[at] { none } else { @group.cells[at].value }
}

pub fn Audit.reach_needed(self, at: Size) -> Reach {
  cell = @group.cells[at]
  margin = cell.margin else panic("only a sensitive cell is checked")
  Reach { below: min(margin, cell.value - @floors[at]), above: margin }
}

// The sensitive cells that have yet to pass.
pub fn Audit.pending(self) -> List<Size> {
  var pending = List<Size>()
  for at, cell in @group.cells {
    if cell.is_sensitive() and not @has_passed[at] { pending.push(at) }
  }

  pending
}

pub fn Audit.cleared(self) -> Cleared? {
  claim (result is not none)
    == (@group.link is none and every at, cell in @group.cells {
      if cell.is_sensitive() { @has_passed[at] }
    })

  claim if result is some(cleared) { identical(cleared.audit, self) }

  if @group.link is none and @pending().is_empty() { Cleared { audit: self } } else { none }
}

// Asks about a hidden cell.
pub fn Audit.question(self, at: Size) -> Question {
  question_from(@group.sums, @all_published(), at)
}

fn Audit.all_published(self) -> List<Figure?> {
  List.filled_by(@is_hidden.size, at => @published(at))
}

// The unknowns are what each hidden cell has beyond 1, in order.
fn question_from(sums: [Sum], published: [Figure?], at: Size) -> Question {
  var unknowns = List<Size?>(), count = 0
  for figure in published {
    unknowns.push(if figure is none { count } else { none })
    count += Int(figure is none)
  }

  equations = sums.filter_map(sum => {
    plus = sum.parts.filter_map(part => unknowns[part])
    minus = [sum.total].filter_map(total => unknowns[total])
    if plus.is_empty() and minus.is_empty() { return none }
    known_parts = sum.parts.sum(part => published[part] else 1)
    Equation { plus, minus, equals: (published[sum.total] else 1) - known_parts }
  })

  target = unknowns[at] else panic("only a hidden cell is asked about")
  Question { unknowns: count, equations, target, ceiling }
}

// Two audits whose tables would look the same in print ask the same question, whatever their hidden
// figures, their margins and the cells that have passed. A question can still give a figure away,
// since it's asked before enough has been hidden.
pub proof fn questions_hold_what_the_tables_show_so_far(one: Audit, other: Audit, at: Size) {
  require one.group.tables == other.group.tables and one.is_hidden == other.is_hidden
  require every cell, is_hidden in one.is_hidden {
    is_hidden or one.group.cells[cell].value == other.group.cells[cell].value
  }

  claim if one.question(at) returns asked and other.question(at) returns also_asked {
    asked == also_asked
  }
}

// Whether both ends of an answer agree with the tables as they would be published now.
pub fn Audit.accepts(self, answer: Answer) -> Bool {
  @figures_from(answer.lowest) is not none and @figures_from(answer.highest) is not none
}

// Whether the answer's range takes in the cell's real figure, as any right answer's does.
pub fn Audit.has_true_figure(self, at: Size, answer: Answer) -> Bool {
  @figures_from(answer.lowest) is some(lower)
    and @figures_from(answer.highest) is some(higher)
    and lower[at] <= @group.cells[at].value <= higher[at]
}

// Returns a pass if the answer shows that the cell's range is wide enough.
pub fn Audit.judge(self, at: Size, answer: Answer) -> Pass? {
  claim if result is some(pass) { pass.is_for(self) }

  _ = try @ends(at, answer)
  Pass { group: proof_only(@group), is_hidden: proof_only(@is_hidden), at }
}

// Returns every cell's figure at each end of the answer, if those are far enough apart for this
// one.
pub fn Audit.ends(self, at: Size, answer: Answer) -> (List<Int>, List<Int>)? {
  claim if result is some((lower, higher)) { shows_doubt(@group, @is_hidden, at, lower, higher) }

  (value, reach) = (@group.cells[at].value, @reach_needed(at))
  lower = try @figures_from(answer.lowest)
  higher = try @figures_from(answer.highest)
  if lower[at] > value - reach.below or higher[at] < value + reach.above { return none }
  (lower, higher)
}

pub spec fn Pass.is_for(self, audit: Audit) -> Bool {
  identical(@group, audit.group) and @is_hidden == audit.is_hidden
}

pub fn Audit.record(edit self, pass: Pass) {
  proved require pass.is_for(self)
  claim identical(@group, old @group) and @is_hidden == old @is_hidden

  @has_passed[pass.at] = true
}

// Fills in the hidden cells with a solver's values, or returns none if they don't fit.
fn Audit.figures_from(self, values: [Int]) -> List<Int>? {
  claim if result is some(figures) { could_be(@group, @is_hidden, figures) }

  var figures = List<Int>(), used = 0
  for at, cell in @group.cells {
    if @is_hidden[at] {
      value = try values.get(used)
      if value < 0 { return none }
      figures.push(try value.checked_add(1))
      used += 1
    } else {
      figures.push(cell.value)
    }
  }

  if used == values.size and @group.sums.all(sum => adds_up(sum, figures)) { figures } else { none }
}

// A solver chooses these numbers, so their sum may not fit in an Int.
pub fn adds_up(sum: Sum, figures: [Int]) -> Bool {
  sum.parts.sum(part => i128(figures[part])) == figures[sum.total]
}
