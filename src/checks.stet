// Checks sensitive cells in parallel, and hides more cells until they all pass.
//
// A group is checked in rounds, and nothing in it is hidden while a round's questions are out. So
// the cells that end up hidden don't depend on which solver is quickest. That matters, since two
// releases that hid different cells could be laid side by side.
import tasks
import ./audits { Audit, Cleared }
import ./insiders { Approved, Check, Inquiry, View }
import ./jobs { Jobs, Line }
import ./panels { Limits, Lineup, Panel, SolverOrder, Suspect, Verdict }
import ./questions { Answer }
import ./reasons { Reason }
import ./rectangles { Finder }
import ./tables { Group }
import ./turns { Rota, Turns }

pub type Outcome = passed(Approved) | withheld(Reason)

// Calls `finish` for each group as soon as its outcome is known, and returns the results in order.
// The deadline doesn't cut `finish` short.
pub fn check_groups<R: Owned, E>(
  groups: [Group],
  limits: Limits,
  finish: concurrent fn(Group, Outcome) -> R fails E,
) -> List<R> {
  // If the groups shared the jobs evenly, they might all be half done at the deadline.
  counts = groups.map(group => group.cells.count(cell => cell.is_sensitive()))
  ranking = List.filled_by(groups.size, index => index).sorted_by(index => counts[index])

  // Insiders can keep a group busy for long, whatever its rank and while jobs are free. So a few
  // such groups mustn't keep the rest from starting. They then take turns at the processor.
  has_insiders = groups.any(group => not group.insiders.is_empty())
  max_tasks = if has_insiders { groups.size } else { limits.max_tasks() }
  var results = with Jobs = Line.new(limits.jobs),
      Turns = Rota.new(),
      Lineup = SolverOrder.new(limits.solver_count) {
    tasks.map_index(groups.size, max_tasks: max_tasks, rank => {
      index = ranking[rank]
      (index, finish(groups[index], check_group(groups[index], rank, limits)))
    })
  }

  results.sort_by(((index, _)) => index)
  var in_order = List<R>()
  for (_, finished) in take results { in_order.push(finished) }
  in_order
}

fn check_group(group: Group, rank: Size, limits: Limits) -> Outcome {
  claim if result is :passed(approved) {
    identical(approved.cleared.audit.group, group)
      and last Clock.monotonic() returned now
      and now < limits.deadline
  }

  claim if group.link is some(link) { result is :withheld(:linked(named)) and named == link }

  if group.link is some(link) { return :withheld(:linked(link)) }
  time_left = limits.deadline - Clock.monotonic()
  approved = tasks.limit_waits(time_left, () => protect(group, rank, limits)) catch reason {
    return :withheld(reason)
  }

  if Clock.monotonic() < limits.deadline { :passed(approved) } else { :withheld(:out_of_time) }
}

// Insiders come last, so they change nothing about what's hidden from other readers.
fn protect(group: Group, rank: Size, limits: Limits) -> Approved {
  proved require group.link is none
  claim if succeeds {
    identical(result.cleared.audit.group, group)
      and last protect_from_public returned cleared
      and result.usual == cleared.audit.is_hidden
  }

  finder = Finder.new(group)
  var panel = Panel.new(group, rank, limits)
  cleared = panel.with_restarts(group, remaining => protect_from_public(group, finder, remaining))
  if group.insiders.is_empty() { return Approved.without_insiders(cleared) }
  panel.with_restarts(group, remaining => protect_from_insiders(cleared, finder, remaining))
}

// Hides cells until every sensitive one is in doubt for a reader of the tables alone.
fn protect_from_public(group: Group, finder: Finder, panel: Panel) -> Cleared {
  proved require group.link is none
  claim if succeeds { identical(result.audit.group, group) }

  var audit = Audit.new(group)
  loop {
    suspects = check_pending(edit audit, panel)
    if audit.cleared() is some(cleared) { return cleared }
    if not hide_more(edit audit, finder, panel.rank) { fail suspects[0] }
  }
}

// Returns the suspect for each cell that doesn't pass.
fn check_pending(edit audit: Audit, panel: Panel) -> List<Suspect> {
  proved require audit.group.link is none
  claim identical(audit.group, old audit.group)

  // Each answer has two values for every hidden cell, so keeping a whole round's could take
  // gigabytes. Only what it shows is kept.
  verdicts = tasks.map(audit.pending(), max_tasks: panel.limits.max_tasks(), at => {
    panel.check(audit, at, company: "", answer => audit.judge(at, answer))
  })

  prove every verdict in verdicts {
    if verdict is :passed(pass) { pass.is_for(audit) }
  }

  var suspects = List<Suspect>()
  for verdict in verdicts {
    match verdict {
      :passed(pass) => audit.record(pass)
      :too_narrow(suspect) => suspects.push(suspect)
    }
  }

  suspects
}

// Hides a pattern around each cell that hasn't passed, and returns whether anything new was hidden.
fn hide_more(edit audit: Audit, finder: Finder, rank: Size) -> Bool {
  claim identical(audit.group, old audit.group)

  var has_hidden = false
  for at in audit.pending() {
    give_way(rank)
    for cell in finder.cells_to_hide(audit, at) {
      audit.hide(cell)
      has_hidden = true
    }
  }

  has_hidden
}

// Hides more cells, until each company is in doubt about every cell that's kept from it.
fn protect_from_insiders(cleared: Cleared, finder: Finder, panel: Panel) -> Approved {
  claim if succeeds {
    identical(result.cleared.audit.group, cleared.audit.group)
      and result.usual == cleared.audit.is_hidden
  }

  var inquiry = Inquiry.new(cleared, (audit, at) => search(audit, at, panel))
  pass_unaided(edit inquiry, panel)
  pass_with_solvers(edit inquiry, panel)

  // What's hidden from one company often does for others, so the rest are taken one by one, and
  // each is checked again first.
  for check in inquiry.pending() { hide_until_passed(edit inquiry, check, finder, panel) }
  inquiry.approved() else panic("every check has passed")
}

// Passes the ranges that the command's own figures show to be wide enough.
fn pass_unaided(edit inquiry: Inquiry, panel: Panel) {
  claim identical(inquiry.audit, old inquiry.audit) and inquiry.usual == old inquiry.usual

  for company, checks in inquiry.pending().group_by(check => check.company) {
    view = inquiry.view(company)
    for check in checks {
      if judge_unaided(view, check.at, panel) is some(pass) { inquiry.record(pass) }
    }
  }
}

// Passes the ranges that a solver shows to be wide enough, asking about several at a time.
fn pass_with_solvers(edit inquiry: Inquiry, panel: Panel) {
  proved require inquiry.audit.group.link is none
  claim identical(inquiry.audit, old inquiry.audit) and inquiry.usual == old inquiry.usual

  verdicts = tasks.map(inquiry.pending(), max_tasks: panel.limits.max_tasks(), check => {
    // This needs no turn, since the line for jobs sets its pace, and that goes by rank too.
    if not tasks.yield_now() { fail Reason.out_of_time }
    judge_with_solver(inquiry.view(check.company), check, panel)
  })

  prove every verdict in verdicts {
    if verdict is :passed(pass) { pass.is_for(inquiry) }
  }

  for verdict in verdicts {
    if verdict is :passed(pass) { inquiry.record(pass) }
  }
}

// Hides patterns around the check's cell until it passes.
fn hide_until_passed(edit inquiry: Inquiry, check: Check, finder: Finder, panel: Panel) {
  proved require inquiry.audit.group.link is none
  claim identical(inquiry.audit.group, old inquiry.audit.group)
    and inquiry.usual == old inquiry.usual

  loop {
    view = inquiry.view(check.company)
    if judge_unaided(view, check.at, panel) is some(pass) { return inquiry.record(pass) }
    match judge_with_solver(view, check, panel) {
      :passed(pass) => return inquiry.record(pass)
      :too_narrow(suspect) => {
        more = finder.cells_to_hide(view.audit, check.at)
        if more.is_empty() { fail suspect }
        for cell in more { inquiry.hide(cell) }
      }
    }
  }
}

fn judge_with_solver(view: View, check: Check, panel: Panel) -> Verdict<insiders.Pass> {
  proved require view.audit.group.link is none

  panel.check(view.audit, check.at, check.company, answer => view.judge(check.at, answer))
}

fn judge_unaided(view: View, at: Size, panel: Panel) -> insiders.Pass? {
  view.judge(at, try search(view.audit, at, panel))
}

// A group may need thousands of searches, so each waits for a turn at the processor.
fn search(audit: Audit, at: Size, panel: Panel) -> Answer? {
  give_way(panel.rank)
  panel.own_answer(audit, at)
}

// Lets other groups have their turns during a long computation, and notices the deadline.
fn give_way(rank: Size) {
  if not turns.wait(rank) { fail Reason.out_of_time }
}
