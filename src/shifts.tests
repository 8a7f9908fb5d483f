import ./samples { Layout, SmallTrades }

test "a shift moves just the margin, around the nearest rectangle" {
  var audit = Audit.new(samples.group_of(["100* 60 60", "60 60 60"]))
  for at in [1, 2, 4, 5, 6] { audit.hide(at) }
  expect Shifter.new(audit.group).answer(audit, 0)
    == Answer { lowest: [84, 74, 59, 74, 44, 59], highest: [114, 44, 59, 44, 74, 59] }
}

test "a shift can take several paths to add up to the margin" {
  (width, is_enough) = each((8, false), (9, true))
  var audit = Audit.new(samples.group_of(["100* 8 {width}", "60 60 60"]))
  for at in [1, 2, 4, 5, 6] { audit.hide(at) }
  expect (Shifter.new(audit.group).answer(audit, 0) is not none) == is_enough
}

test "a shifter's answers pass, and in one chain it has one whenever the solver's passes" (
  small_trades: SmallTrades,
  layout: Layout,
  published: u16,
) {
  var audit = Audit.new(samples.small_group(small_trades, layout))
  samples.hide_by_bits(edit audit, published)
  shifter = Shifter.new(audit.group)
  for at in audit.pending() {
    if shifter.answer(audit, at) is some(answer) {
      expect audit.judge(at, answer) is not none
    } else if layout is :single | :pair | :chain {
      solved = samples.solved(audit.question(at))
      expect audit.judge(at, solved) is none
    }
  }
}
