import ./questions { Equation }
import ./samples
import ./shifts { Shifter }
import ./cells

fn solved(audit: Audit, at: Size) -> Answer { samples.solved(audit.question(at)) }

// The cells are numbered row by row with the totals. These are the first two of two rows of three.
const square: List<Size> = [0, 1, 4, 5]

fn inquiry_into(rows: [Str], hidden: [Size] = square, margin: cells.Percent = 15) -> Inquiry {
  var audit = Audit.new(samples.rivals_in(rows, margin))
  for at in hidden { audit.hide(at) }
  for at in audit.pending() {
    audit.record(audit.judge(at, solved(audit, at)) else panic("it's safe from other readers"))
  }

  cleared = audit.cleared() else panic("every cell has passed")
  Inquiry.new(cleared, (public, at) => Shifter.new(public.group).answer(public, at))
}

// Asks about every check, and names those that don't pass.
fn too_narrow(take inquiry: Inquiry) -> Text {
  for check in inquiry.pending() {
    view = inquiry.view(check.company)
    if view.judge(check.at, solved(view.audit, check.at)) is some(pass) { inquiry.record(pass) }
  }

  expect (inquiry.approved() is none) == (inquiry.pending().size > 0)
  inquiry.pending().map(check => "{check.company}{check.at}").join(" ")
}

test "a company knows the cells that are all its own" {
  expect too_narrow(inquiry_into(["A1000 B800 2700", "1500 1500 2700"])) == "A1 B0"
  expect too_narrow(inquiry_into(["A1000 A800 2700", "1500 1500 2700"])) == ""
}

// A's cell can only rise by 150 if B can take its neighbor to be that much lower.
test "a company knows that a cell is at least 1 more than its share" {
  expect too_narrow(inquiry_into(["A1000 B200+C75+D76 2700", "1500 1500 2700"])) == ""
  expect too_narrow(inquiry_into(["A1000 B200+C75+D75 2700", "1500 1500 2700"])) == "B0"
}

test "a company's margin is that of the whole figure, and not of the other company's part" {
  expect too_narrow(inquiry_into(["A600+B400 151 2700", "1500 1500 2700"])) == ""
  expect too_narrow(inquiry_into(["A600+B400 150 2700", "1500 1500 2700"])) == "A0 B0"
}

// A can't take B's 50 to be less than 1, so the far corner only has to be able to fall by 49.
test "a range need go no lower than a company's floor" {
  expect too_narrow(inquiry_into(["A950+B50 1500 9000", "1500 A200+C25+D25 9000"])) == ""
  expect too_narrow(inquiry_into(["A950+B50 1500 9000", "1500 A200+C25+D24 9000"])) == "A0"
  expect too_narrow(inquiry_into(["A60+B40"], [], margin: 100)) == ""
}

test "a cell of two companies is hidden, though it isn't sensitive" {
  inquiry = inquiry_into(["A600+B400+C0 1500", "1500 1500"], [])
  expect inquiry.audit.published(0) is none and inquiry.audit.is_hidden.count(hidden => hidden) == 1
  expect not inquiry.usual[0] and not inquiry.audit.group.cells[0].is_sensitive()
  expect too_narrow(inquiry) == "A0 B0"
}

test "a question says only what its company knows" {
  question = inquiry_into(["A1000 B600+C9+D9 2700", "1500 1500 2700"]).view("B").audit.question(0)
  other = inquiry_into(["E1003 B600+C5+D10 2700", "1497 1503 2700"]).view("B").audit.question(0)
  expect question == other
  expect question.equations[0] == Equation { plus: [0, 1], minus: [], equals: 1016 }
}

test "an answer that only fits what other readers know passes nothing" {
  inquiry = inquiry_into(["A1000 B200+C75+D75 2700", "1500 1500 2700"])
  expect inquiry.view("B").judge(0, solved(inquiry.audit, 0)) is none
}

// Raising A's cell takes 150 from its neighbor's 351. B can tell if that's all but its own share.
test "figures that do for other readers settle a cell for each company that can't rule them out" {
  expect inquiry_into(["A1000 B200+C75+D76 2700", "1500 1500 2700"]).pending() == []
  expect inquiry_into(["A1000 B201+C75+D75 2700", "1500 1500 2700"]).pending()
    == [Check { company: "B", at: 0 }]
}

test "proposed figures that are missing, too narrow or wrong settle no company's check" {
  cleared = inquiry_into(["A1000 1500 2700", "1500 1500 2700"]).audit.cleared()
    else panic("every cell has passed")
  truth: List<Int> = [999, 1499, 1499, 1499]
  proposal: Answer? = each(
    none,
    Answer { lowest: truth, highest: truth },
    Answer { lowest: [0, 1499, 1499, 1499], highest: [9999, 1499, 1499, 1499] },
  )

  expect Inquiry.new(cleared, (_, _) => proposal).pending().map(check => check.company)
    == ["X", "Y", "Z"]
}
