import ./samples

// The cells are numbered row by row with the totals, so the four inner ones are 0, 1, 3 and 4.
fn with_inner_cells_hidden(rows: [Str]) -> Audit {
  var audit = Audit.new(samples.group_of(rows))
  for at in [1, 3, 4] { audit.hide(at) }
  audit
}

fn passes(take audit: Audit, answer: Answer) -> Bool {
  if audit.judge(0, answer) is some(pass) { audit.record(pass) }
  audit.has_passed[0]
}

fn passes_with_solver(audit: Audit) -> Bool { passes(audit, samples.solved(audit.question(0))) }

test "a cell that's hidden alone is given away by its row" {
  audit = Audit.new(samples.group_of(["100* 60", "60 60"]))
  expect audit.pending() == [0]
  expect audit.published(0) is none and audit.published(1) == 60
  expect not passes_with_solver(audit)
}

test "a cell passes when its range reaches the margin on both sides" {
  expect passes_with_solver(with_inner_cells_hidden(["100* 60", "60 16"]))
  expect not passes_with_solver(with_inner_cells_hidden(["100* 60", "60 15"]))
  expect passes_with_solver(with_inner_cells_hidden(["100* 16", "60 60"]))
  expect not passes_with_solver(with_inner_cells_hidden(["100* 15", "60 60"]))
}

test "hidden cells that add up to their number are all given away" {
  expect not passes_with_solver(with_inner_cells_hidden(["1* 1*", "1* 1*"]))
}

test "a cell that can't be any lower still has to be in doubt above" {
  expect passes_with_solver(with_inner_cells_hidden(["1* 2", "2 2"]))
  expect not passes_with_solver(with_inner_cells_hidden(["1* 1*", "2 2"]))
}

test "a cell that could be lower has to be in doubt below" {
  expect passes_with_solver(with_inner_cells_hidden(["2* 2", "2 2"]))
  expect not passes_with_solver(with_inner_cells_hidden(["2* 2", "2 1*"]))
}

test "a question says only what the published figures do" {
  question = with_inner_cells_hidden(["100* 60", "60 60"]).question(0)
  expect question == with_inner_cells_hidden(["101* 59", "59 61"]).question(0)
  expect question.equations[0] == Equation { plus: [0, 1], minus: [], equals: 158 }
}

test "a hidden total is an unknown too" {
  var audit = Audit.new(samples.group_of(["100* 60", "60 60"]))
  audit.hide(2)
  expect audit.question(0).equations[0] == Equation { plus: [0], minus: [1], equals: -60 }
}

test "an answer that doesn't fit the tables passes nothing" {
  audit = with_inner_cells_hidden(["100* 60", "60 60"])
  good = Answer { lowest: [40, 118, 118, 0], highest: [158, 0, 0, 118] }
  expect audit.accepts(good) and passes(audit, good)

  huge = Int.max_value()
  wrong: List<List<Int>> = [
    [],
    [99, 59, 59],
    [99, 59, 59, 59, 0],
    [0, 158, 158, -40],  // It adds up, but has a negative figure.
    [39, 119, 119, -1],  // It adds up, but has an empty cell.
    [0, 158, 59, 59],    // Only the rows add up.
    [158, 59, 0, 59],    // Only the columns do.
    [huge, huge, huge, huge],
    [huge - 1, huge - 1, huge - 1, huge - 1],
  ]

  for values in wrong {
    for answer in [Answer { ..good, lowest: values }, Answer { ..good, highest: values }] {
      expect not audit.accepts(answer) and not passes(audit, answer)
    }
  }
}
