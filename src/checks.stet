// Checks sensitive cells in parallel, and hides more cells until they all pass.
//
// A group is checked in rounds, and nothing in it is hidden while a round's questions are out. So
// the cells that end up hidden don't depend on which solver is quickest. That matters, since two
// releases that hid different cells could be laid side by side.
import semaphore
import tasks
import ./audits { Audit, Cleared }
import ./links { Link }
import ./questions { Answer, Question }
import ./rectangles { Finder }
import ./solvers { Solvers }
import ./tables { Group }

// How many answers a group keeps at a time, for each job.
const answers_per_job = 32

// A permit for each solver that may run at once, in any group.
shared port Jobs = semaphore.Semaphore

pub data Limits {
  jobs: Size,
  solver_count: Size,
  timeout: Duration,  // for one solver on one question
  deadline: MonotonicTime,
}

pub type Outcome = passed(Cleared) | withheld(Reason)

pub type Reason =
  | linked(Link)
  | out_of_time
  | unanswered(cell: Text, failures: List<Text>)  // with what went wrong for each solver
  | too_narrow(cell: Text)

pub fn Reason.message(self) -> Text {
  match self {
    :linked(link) => link.message()
    :out_of_time => "the deadline came before its checks had passed"
    :unanswered(cell, failures) => "no answer for {cell}: {failures.join("; ")}"
    :too_narrow(cell) =>
      "the solver found too narrow a range for {cell}, and hiding more won't help"
  }
}

// Calls `finish` for each group as soon as its outcome is known, and returns the results in order.
// The deadline doesn't cut `finish` short.
pub fn check_groups<R: Owned, E>(
  groups: [Group],
  limits: Limits,
  finish: concurrent fn(Group, Outcome) -> R fails E,
) -> List<R> {
  // A group that needs no solver goes first, so that it never waits behind one whose solver hangs.
  order =
    List.filled_by(groups.size, index => index).sorted_by(index => needs_solver(groups[index]))
  var results = with Jobs = semaphore.Semaphore.new(limits.jobs) {
    // If every group started at once, they might all be nearly done at the deadline.
    tasks.map(order, max_tasks: limits.jobs, index => {
      (index, finish(groups[index], check_group(groups[index], limits)))
    })
  }

  results.sort_by(((index, _)) => index)
  var in_order = List<R>()
  for (_, finished) in take results { in_order.push(finished) }
  in_order
}

fn needs_solver(group: Group) -> Bool {
  group.link is none and group.cells.any(cell => cell.is_sensitive())
}

fn check_group(group: Group, limits: Limits) -> Outcome {
  claim if result is :passed(cleared) {
    cleared.audit.group == group and last Clock.monotonic() returned now and now < limits.deadline
  }

  claim if group.link is some(link) { result is :withheld(:linked(named)) and named == link }

  if group.link is some(link) { return :withheld(:linked(link)) }
  time_left = limits.deadline - Clock.monotonic()
  cleared = tasks.limit_waits(time_left, () => protect(group, limits)) catch reason {
    return :withheld(reason)
  }

  if Clock.monotonic() < limits.deadline { :passed(cleared) } else { :withheld(:out_of_time) }
}

fn protect(group: Group, limits: Limits) -> Cleared {
  proved require group.link is none
  claim if succeeds { result.audit.group == group }

  finder = Finder.new(group)
  var audit = Audit.new(group), first_solver: Size = 0
  loop {
    check_pending(edit audit, limits, first_solver)
    if audit.cleared() is some(cleared) { return cleared }
    if hide_more(edit audit, finder) { continue }

    // A range that's narrower than the true one still fits the tables, so only now does it put the
    // solver in doubt. The next one starts afresh, since cells may have been hidden for nothing.
    first_solver += 1
    if first_solver >= limits.solver_count {
      fail Reason.too_narrow(group.cells[audit.pending()[0]].name)
    }

    audit = Audit.new(group)
  }
}

// Each answer has two values for every hidden cell, so keeping a whole round's could take
// gigabytes.
fn check_pending(edit audit: Audit, limits: Limits, first_solver: Size) {
  proved require audit.group.link is none
  claim audit.group == old audit.group

  pending = audit.pending()
  for batch in pending.chunks(limits.jobs * answers_per_job) {
    answers =
      tasks.map(batch, max_tasks: limits.jobs, at => get_answer(audit, at, limits, first_solver))
    for index, at in batch {
      give_way()
      audit.record(at, answers[index])
    }
  }
}

// Hides a pattern around each cell that hasn't passed, and returns whether anything new was hidden.
fn hide_more(edit audit: Audit, finder: Finder) -> Bool {
  claim audit.group == old audit.group

  var has_hidden = false
  for at in audit.pending() {
    give_way()
    for cell in finder.cells_to_hide(audit, at) {
      audit.hide(cell)
      has_hidden = true
    }
  }

  has_hidden
}

// Lets other groups hear from their solvers during a long computation, and notices the deadline.
fn give_way() {
  if not tasks.yield_now() { fail Reason.out_of_time }
}

// Tries each solver in turn from `first_solver`, until one gives an answer that fits the tables.
fn get_answer(audit: Audit, at: Size, limits: Limits, first_solver: Size) -> Answer {
  proved require audit.group.link is none
  claim before Solvers.ask(_, question) { question == audit.question(at) }

  // An answer only counts if it came from a call that its timeout didn't interrupt.
  claim if succeeds {
    last ask_within(_, _, timeout) returned reply
      and timeout == limits.timeout
      and reply is :whole(:answered(answer))
      and answer == result
  }

  var failures = List<Text>()
  for solver in first_solver..limits.solver_count {
    // The timeout starts once the solver has its permit, so waiting in line doesn't use it up.
    reply = semaphore.with_permit(Jobs, () => {
      ask_within(solver, audit.question(at), limits.timeout)
    }) catch _ {
      fail Reason.out_of_time
    }

    if tasks.is_canceled() { fail Reason.out_of_time }
    failure: Text = match reply {
      :whole(:answered(answer)) if audit.accepts(answer) => return answer
      :whole(:answered(_)) => "gave figures that don't fit the tables"
      :whole(:failed(why)) => why
      :whole(:malformed) => "broke down"
      :whole(:timed_out | :canceled) | :cut_short(_) => "timed out"
    }

    failures.push("solver {solver + 1} {failure}")
  }

  fail Reason.unanswered(audit.group.cells[at].name, failures)
}

fn ask_within(solver: Size, question: Question, timeout: Duration) -> tasks.Within<Solvers.ask> {
  tasks.within(timeout, () => Solvers.ask(solver, question))
}
