// Hides cells until a reader who has only the tables is in doubt about every sensitive one.
//
// A group is checked in rounds, and nothing in it is hidden while a round's questions are out. So
// the cells that end up hidden don't depend on which solver is quickest. That matters, since two
// releases that hid different cells could be laid side by side.
import tasks
import ./audits { Audit, Cleared }
import ./panels { Panel, Suspect }
import ./rectangles { Finder }
import ./tables { Group }
import ./turns

pub fn protect(group: Group, finder: Finder, panel: Panel) -> Cleared {
  proved require group.link is none
  claim if succeeds { identical(result.audit.group, group) }

  var audit = Audit.new(group)
  loop {
    suspects = check_pending(edit audit, panel)
    if audit.cleared() is some(cleared) { return cleared }
    if not hide_more(edit audit, finder, panel.rank) { fail suspects[0] }
  }
}

// Returns the suspect for each cell that doesn't pass.
fn check_pending(edit audit: Audit, panel: Panel) -> List<Suspect> {
  proved require audit.group.link is none
  claim identical(audit.group, old audit.group)

  // Each answer has two values for every hidden cell, so keeping a whole round's could take
  // gigabytes. Only what it shows is kept.
  verdicts = tasks.map(audit.pending(), max_tasks: panel.limits.max_tasks(), at => {
    panel.check(audit, at, company: "", answer => audit.judge(at, answer))
  })

  prove every verdict in verdicts {
    if verdict is :passed(pass) { pass.is_for(audit) }
  }

  var suspects = List<Suspect>()
  for verdict in verdicts {
    match verdict {
      :passed(pass) => audit.record(pass)
      :too_narrow(suspect) => suspects.push(suspect)
    }
  }

  suspects
}

// Hides a pattern around each cell that hasn't passed, and returns whether anything new was hidden.
fn hide_more(edit audit: Audit, finder: Finder, rank: Size) -> Bool {
  claim identical(audit.group, old audit.group)

  var has_hidden = false
  for at in audit.pending() {
    turns.give_way(rank)
    for cell in finder.cells_to_hide(audit, at) {
      audit.hide(cell)
      has_hidden = true
    }
  }

  has_hidden
}
