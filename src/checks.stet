// Checks sensitive cells in parallel, and hides more cells until they all pass.
//
// A group is checked in rounds, and nothing in it is hidden while a round's questions are out. So
// the cells that end up hidden don't depend on which solver is quickest. That matters, since two
// releases that hid different cells could be laid side by side.
import tasks
import ./audits { Audit, Cleared, Pass }
import ./insiders { Approved, Check, Inquiry, View }
import ./jobs { Jobs, Line, Place }
import ./links { Link }
import ./questions { Answer, Question }
import ./rectangles { Finder }
import ./shifts { Shifter }
import ./solvers { Solvers }
import ./tables { Group }
import ./turns { Rota, Turns }

// How many groups are under way for each job, and how many questions in each of them. With one to
// spare, the right question is already in line when a job comes free.
const tasks_per_job = 2

// The order in which every group tries the solvers.
shared port Lineup = SolverOrder { first_except, move_to_back }

type SolverOrder { solvers: List<Size> }

fn SolverOrder.first_except(self, others: [Size]) -> Size? {
  @solvers.first_where(solver => not others.has(solver))
}

fn SolverOrder.move_to_back(edit self, solver: Size) { @solvers.sort_by(each => each == solver) }

type Reply = tasks.Within<Solvers.ask>

// If the answer proves too narrow, the suspect is the solver that gave it.
type Answered { answer: Answer, suspect: Size }

type Verdict { pass: Pass?, suspect: Size }

// A cell whose range is too narrow by the suspect's answer, though hiding more won't help.
type Impasse { at: Size, suspect: Size }

pub data Limits {
  jobs: Size,
  solver_count: Size,
  timeout: Duration,  // for one solver on one question
  deadline: MonotonicTime,
}

pub type Outcome = passed(Approved) | withheld(Reason)

pub type Reason =
  | linked(Link)
  | out_of_time
  | unanswered(cell: Text, failures: List<Text>)  // with what went wrong for each solver
  | too_narrow(cell: Text)

pub fn Reason.message(self) -> Text {
  match self {
    :linked(link) => link.message()
    :out_of_time => "the deadline came before its checks had passed"
    :unanswered(cell, failures) => "no answer for {cell}: {failures.join("; ")}"
    :too_narrow(cell) =>
      "the solver found too narrow a range for {cell}, and hiding more won't help"
  }
}

// Calls `finish` for each group as soon as its outcome is known, and returns the results in order.
// The deadline doesn't cut `finish` short.
pub fn check_groups<R: Owned, E>(
  groups: [Group],
  limits: Limits,
  finish: concurrent fn(Group, Outcome) -> R fails E,
) -> List<R> {
  // If the groups shared the jobs evenly, they might all be half done at the deadline.
  counts = groups.map(group => group.cells.count(cell => cell.is_sensitive()))
  ranking = List.filled_by(groups.size, index => index).sorted_by(index => counts[index])
  solvers = List<Size>.filled_by(limits.solver_count, solver => solver)

  // Insiders can keep a group busy for long, whatever its rank and while jobs are free. So a few
  // such groups mustn't keep the rest from starting. They then take turns at the processor.
  has_insiders = groups.any(group => not group.insiders.is_empty())
  max_tasks = if has_insiders { groups.size } else { limits.jobs * tasks_per_job }
  var results = with Jobs = Line.new(limits.jobs),
      Turns = Rota.new(),
      Lineup = SolverOrder { solvers } {
    tasks.map_index(groups.size, max_tasks: max_tasks, rank => {
      index = ranking[rank]
      (index, finish(groups[index], check_group(groups[index], rank, limits)))
    })
  }

  results.sort_by(((index, _)) => index)
  var in_order = List<R>()
  for (_, finished) in take results { in_order.push(finished) }
  in_order
}

fn check_group(group: Group, rank: Size, limits: Limits) -> Outcome {
  claim if result is :passed(approved) {
    identical(approved.cleared.audit.group, group)
      and last Clock.monotonic() returned now
      and now < limits.deadline
  }

  claim if group.link is some(link) { result is :withheld(:linked(named)) and named == link }

  if group.link is some(link) { return :withheld(:linked(link)) }
  time_left = limits.deadline - Clock.monotonic()
  approved = tasks.limit_waits(time_left, () => protect(group, rank, limits)) catch reason {
    return :withheld(reason)
  }

  if Clock.monotonic() < limits.deadline { :passed(approved) } else { :withheld(:out_of_time) }
}

// Insiders come last, so they change nothing about what's hidden from other readers.
fn protect(group: Group, rank: Size, limits: Limits) -> Approved {
  proved require group.link is none
  claim if succeeds {
    identical(result.cleared.audit.group, group)
      and last protect_from_public returned cleared
      and result.usual == cleared.audit.is_hidden
  }

  finder = Finder.new(group)
  var set_aside = List<Size>()
  cleared = protect_from_public(group, finder, rank, limits, edit set_aside)
  if group.insiders.is_empty() { return Approved.without_insiders(cleared) }

  shifter = Shifter.new(group)
  loop {
    var inquiry = Inquiry.new(cleared, (audit, at) => {
      give_way(rank)
      shifter.answer(audit, at)
    })

    pass_unaided(edit inquiry, shifter, rank)
    {
      check_insiders(edit inquiry, rank, limits, set_aside)
      hide_from_insiders(edit inquiry, finder, shifter, rank, limits, set_aside)
      return inquiry.approved() else panic("every check has passed")
    } catch Impasse(impasse) {
      set_suspect_aside(edit set_aside, impasse, group, limits)
    }
  }
}

fn protect_from_public(
  group: Group,
  finder: Finder,
  rank: Size,
  limits: Limits,
  edit set_aside: List<Size>,
) -> Cleared {
  proved require group.link is none
  claim if succeeds { identical(result.audit.group, group) }

  loop {
    return check_in_rounds(group, finder, rank, limits, set_aside) catch Impasse(impasse) {
      set_suspect_aside(edit set_aside, impasse, group, limits)
      continue
    }
  }
}

fn check_in_rounds(
  group: Group,
  finder: Finder,
  rank: Size,
  limits: Limits,
  set_aside: [Size],
) -> Cleared {
  proved require group.link is none
  claim if succeeds { identical(result.audit.group, group) }

  var audit = Audit.new(group)
  loop {
    suspects = check_pending(edit audit, rank, limits, set_aside)
    if audit.cleared() is some(cleared) { return cleared }
    if not hide_more(edit audit, finder, rank) {
      fail Impasse { at: audit.pending()[0], suspect: suspects[0] }
    }
  }
}

// A range that's narrower than the true one still fits the tables, so only an impasse puts a solver
// in doubt. The others then start afresh, since cells may have been hidden for nothing.
fn set_suspect_aside(edit set_aside: List<Size>, impasse: Impasse, group: Group, limits: Limits) {
  set_aside.push(impasse.suspect)
  if set_aside.size >= limits.solver_count { fail Reason.too_narrow(group.cells[impasse.at].name) }
}

// Fails if an answer that didn't pass is sure to be wrong, and there's another solver to turn to.
// Believing it could hide most of the group, a round at a time, before an impasse showed by itself.
fn doubt(audit: Audit, at: Size, answered: Answered, limits: Limits, set_aside: [Size]) {
  if set_aside.size + 1 >= limits.solver_count { return }
  is_wrong = not audit.has_true_figure(at, answered.answer)
    or (Shifter.new(audit.group).answer(audit, at) is some(own) and audit.ends(at, own) is not none)
  if is_wrong {
    Lineup.move_to_back(answered.suspect)
    fail Impasse { at, suspect: answered.suspect }
  }
}

// Returns the suspect for each cell that doesn't pass.
fn check_pending(edit audit: Audit, rank: Size, limits: Limits, set_aside: [Size]) -> List<Size> {
  proved require audit.group.link is none
  claim identical(audit.group, old audit.group)

  // Each answer has two values for every hidden cell, so keeping a whole round's could take
  // gigabytes. Only what it shows is kept.
  verdicts = tasks.map(audit.pending(), max_tasks: limits.jobs * tasks_per_job, at => {
    answered = get_answer(audit, Place { rank, at }, limits, set_aside)
    pass = audit.judge(at, answered.answer)
    if pass is none { doubt(audit, at, answered, limits, set_aside) }
    Verdict { pass, suspect: answered.suspect }
  })

  prove every verdict in verdicts {
    if verdict.pass is some(pass) { pass.is_for(audit) }
  }

  var suspects = List<Size>()
  for verdict in verdicts {
    if verdict.pass is some(pass) { audit.record(pass) } else { suspects.push(verdict.suspect) }
  }

  suspects
}

// Hides a pattern around each cell that hasn't passed, and returns whether anything new was hidden.
fn hide_more(edit audit: Audit, finder: Finder, rank: Size) -> Bool {
  claim identical(audit.group, old audit.group)

  var has_hidden = false
  for at in audit.pending() {
    give_way(rank)
    for cell in finder.cells_to_hide(audit, at) {
      audit.hide(cell)
      has_hidden = true
    }
  }

  has_hidden
}

// Passes the companies' ranges that the command's own figures show to be wide enough.
fn pass_unaided(edit inquiry: Inquiry, shifter: Shifter, rank: Size) {
  claim identical(inquiry.audit, old inquiry.audit) and inquiry.usual == old inquiry.usual

  for company, checks in inquiry.pending().group_by(check => check.company) {
    view = inquiry.view(company)
    for check in checks {
      if judge_unaided(view, check.at, shifter, rank) is some(pass) { inquiry.record(pass) }
    }
  }
}

fn judge_unaided(view: View, at: Size, shifter: Shifter, rank: Size) -> insiders.Pass? {
  give_way(rank)
  view.judge(at, try shifter.answer(view.audit, at))
}

// Asks about all the companies' pending ranges, several at a time.
fn check_insiders(edit inquiry: Inquiry, rank: Size, limits: Limits, set_aside: [Size]) {
  proved require inquiry.audit.group.link is none
  claim identical(inquiry.audit, old inquiry.audit) and inquiry.usual == old inquiry.usual

  passes = tasks.map(inquiry.pending(), max_tasks: limits.jobs * tasks_per_job, check => {
    // This needs no turn, since the line for jobs sets its pace, and that goes by rank too.
    if not tasks.yield_now() { fail Reason.out_of_time }
    Check { company, at } = check
    view = inquiry.view(company)
    answered = get_answer(view.audit, Place { rank, at, company }, limits, set_aside)
    pass = view.judge(at, answered.answer)
    if pass is none { doubt(view.audit, at, answered, limits, set_aside) }
    pass
  })

  prove every verdict in passes {
    if verdict is some(pass) { pass.is_for(inquiry) }
  }

  for verdict in passes {
    if verdict is some(pass) { inquiry.record(pass) }
  }
}

// Hides patterns around each pending cell until it passes. What's hidden from one company often
// does for others, so the ranges are taken one by one, and each is checked again first.
fn hide_from_insiders(
  edit inquiry: Inquiry,
  finder: Finder,
  shifter: Shifter,
  rank: Size,
  limits: Limits,
  set_aside: [Size],
) {
  proved require inquiry.audit.group.link is none
  claim identical(inquiry.audit.group, old inquiry.audit.group)
    and inquiry.usual == old inquiry.usual

  for check in inquiry.pending() {
    Check { company, at } = check
    loop {
      view = inquiry.view(company)
      if judge_unaided(view, at, shifter, rank) is some(pass) {
        inquiry.record(pass)
        break
      }

      answered = get_answer(view.audit, Place { rank, at, company }, limits, set_aside)
      if view.judge(at, answered.answer) is some(pass) {
        inquiry.record(pass)
        break
      }

      doubt(view.audit, at, answered, limits, set_aside)
      more = finder.cells_to_hide(view.audit, at)
      if more.is_empty() { fail Impasse { at, suspect: answered.suspect } }
      for cell in more { inquiry.hide(cell) }
    }
  }
}

// Lets other groups have their turns during a long computation, and notices the deadline.
fn give_way(rank: Size) {
  if not turns.wait(rank) { fail Reason.out_of_time }
}

// Tries each solver that isn't set aside, until one gives an answer that fits the tables.
fn get_answer(audit: Audit, place: Place, limits: Limits, set_aside: [Size]) -> Answered {
  proved require audit.group.link is none
  claim before Solvers.ask(_, question) { question == audit.question(place.at) }

  // An answer only counts if it came from a call that its timeout didn't interrupt.
  claim if succeeds {
    last ask_within(_, _, timeout) returned reply
      and timeout == limits.timeout
      and reply is :whole(:answered(answer))
      and answer == result.answer
  }

  var failures = Map<Size, Text>()
  while set_aside.size + failures.size < limits.solver_count {
    // Only once there's a job is the solver chosen, since another may have failed meanwhile.
    // That's also when its timeout starts, so waiting in line doesn't use it up.
    (solver, reply) = jobs.with_job(place, () => {
      ask_next(set_aside + failures.keys(), audit.question(place.at), limits.timeout)
    }) else fail Reason.out_of_time

    // A call that's stopped because its group has given up says nothing about the solver.
    if tasks.is_canceled() { fail Reason.out_of_time }
    failures[solver] = match reply {
      :whole(:answered(answer)) if audit.accepts(answer) => return Answered {
        answer,
        suspect: solver,
      }
      :whole(:answered(_)) => "gave figures that don't fit the tables"
      :whole(:failed(why)) => why
      :whole(:malformed) => "broke down"
      :whole(:timed_out | :canceled) | :cut_short(_) => "timed out"
    }

    Lineup.move_to_back(solver)
  }

  lines = failures.keys().sorted().map(solver => "solver {solver + 1} {failures[solver]}")
  fail Reason.unanswered(audit.group.cells[place.at].name, lines)
}

// Asks the first solver in the lineup that isn't among `others`, and says which that was.
fn ask_next(others: [Size], question: Question, timeout: Duration) -> (Size, Reply) {
  solver = Lineup.first_except(others) else panic("a solver is left to try")
  (solver, ask_within(solver, question, timeout))
}

fn ask_within(solver: Size, question: Question, timeout: Duration) -> Reply {
  tasks.within(timeout, () => Solvers.ask(solver, question))
}
