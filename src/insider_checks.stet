// Hides more cells, until each company is in doubt about every cell that's kept from it.
//
// There are far more ranges to check than for the public, so the command's own search is tried
// first, and a solver is only asked about what's left.
import tasks
import ./audits { Audit, Cleared }
import ./insiders { Approved, Check, Inquiry, Pass, View }
import ./panels { Panel, Verdict }
import ./questions { Answer }
import ./reasons { Reason }
import ./rectangles { Finder }
import ./turns

pub fn protect(cleared: Cleared, finder: Finder, panel: Panel) -> Approved {
  claim if succeeds {
    identical(result.cleared.audit.group, cleared.audit.group)
      and result.usual == cleared.audit.is_hidden
  }

  var inquiry = Inquiry.new(cleared, (audit, at) => search(audit, at, panel))
  pass_unaided(edit inquiry, panel)
  pass_with_solvers(edit inquiry, panel)

  // What's hidden from one company often does for others, so the rest are taken one by one, and
  // each is checked again first.
  for check in inquiry.pending() { hide_until_passed(edit inquiry, check, finder, panel) }
  inquiry.approved() else panic("every check has passed")
}

// Passes the ranges that the command's own figures show to be wide enough.
fn pass_unaided(edit inquiry: Inquiry, panel: Panel) {
  claim identical(inquiry.audit, old inquiry.audit) and inquiry.usual == old inquiry.usual

  for company, checks in inquiry.pending().group_by(check => check.company) {
    view = inquiry.view(company)
    for check in checks {
      if judge_unaided(view, check.at, panel) is some(pass) { inquiry.record(pass) }
    }
  }
}

// Passes the ranges that a solver shows to be wide enough, asking about several at a time.
fn pass_with_solvers(edit inquiry: Inquiry, panel: Panel) {
  proved require inquiry.audit.group.link is none
  claim identical(inquiry.audit, old inquiry.audit) and inquiry.usual == old inquiry.usual

  verdicts = tasks.map(inquiry.pending(), max_tasks: panel.limits.max_tasks(), check => {
    // This needs no turn, since the line for jobs sets its pace, and that goes by rank too.
    if not tasks.yield_now() { fail Reason.out_of_time }
    judge_with_solver(inquiry.view(check.company), check, panel)
  })

  prove every verdict in verdicts {
    if verdict is :passed(pass) { pass.is_for(inquiry) }
  }

  for verdict in verdicts {
    if verdict is :passed(pass) { inquiry.record(pass) }
  }
}

// Hides patterns around the check's cell until it passes.
fn hide_until_passed(edit inquiry: Inquiry, check: Check, finder: Finder, panel: Panel) {
  proved require inquiry.audit.group.link is none
  claim identical(inquiry.audit.group, old inquiry.audit.group)
    and inquiry.usual == old inquiry.usual

  loop {
    view = inquiry.view(check.company)
    if judge_unaided(view, check.at, panel) is some(pass) { return inquiry.record(pass) }
    match judge_with_solver(view, check, panel) {
      :passed(pass) => return inquiry.record(pass)
      :too_narrow(suspect) => {
        more = finder.cells_to_hide(view.audit, check.at)
        if more.is_empty() { fail suspect }
        for cell in more { inquiry.hide(cell) }
      }
    }
  }
}

fn judge_with_solver(view: View, check: Check, panel: Panel) -> Verdict<Pass> {
  proved require view.audit.group.link is none

  panel.check(view.audit, check.at, check.company, answer => view.judge(check.at, answer))
}

fn judge_unaided(view: View, at: Size, panel: Panel) -> Pass? {
  view.judge(at, try search(view.audit, at, panel))
}

// A group may need thousands of searches, so each waits for a turn at the processor.
fn search(audit: Audit, at: Size, panel: Panel) -> Answer? {
  turns.give_way(panel.rank)
  panel.own_answer(audit, at)
}
