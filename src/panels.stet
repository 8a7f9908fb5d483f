// Decides which solver to ask and whether to believe it. All that becomes of a faulty one is here:
//
// - If it times out, fails or gives figures that don't fit the tables, the question goes to the
//   next solver, and this one goes to the back of the lineup for every group.
// - If it finds a range too narrow, it's believed, since such figures still fit the tables. But if
//   hiding more won't help, this group sets it aside. The checks then start afresh, since cells may
//   have been hidden for nothing.
// - If a spare is left, a range that's too narrow is first searched for a mistake. A solver that's
//   caught in one is set aside at once, and goes to the back as well.
//
// A group is withheld once no solver is left to try.
import tasks
import ./audits { Audit }
import ./jobs { Priority }
import ./questions { Answer, Question }
import ./reasons { Reason }
import ./shifts { Shifter }
import ./solvers { Solvers }
import ./tables { Group }

pub data Limits {
  jobs: Size,
  solver_count: Size,
  timeout: Duration,  // for one solver on one question
  deadline: MonotonicTime,
}

// How many groups are under way, and how many questions in each of them. With one to spare for each
// job, the right question is already in line when a job comes free.
pub fn Limits.max_tasks(self) -> Int { 2 * @jobs }

// The order in which every group tries the solvers.
pub shared port Lineup = SolverOrder { first_except, move_to_back }

pub type SolverOrder { solvers: List<Size> }

pub fn SolverOrder.new(count: Size) -> SolverOrder {
  SolverOrder { solvers: List<Size>.filled_by(count, solver => solver) }
}

fn SolverOrder.first_except(self, others: [Size]) -> Size? {
  @solvers.first_where(solver => not others.has(solver))
}

fn SolverOrder.move_to_back(edit self, solver: Size) { @solvers.sort_by(each => each == solver) }

// The solvers as one group uses them.
pub type Panel {
  pub readonly rank: Size,  // the group's, which decides how soon its work is done
  pub readonly limits: Limits,
  shifter: Shifter?,
  set_aside: List<Size> = [],
}

// A solver that has found the range of the cell `at` too narrow. To have it set aside, fail with
// this inside `Panel.with_restarts`.
pub type Suspect { solver: Size, at: Size }

pub type Verdict<Pass> = passed(Pass) | too_narrow(Suspect)

type Reply = tasks.Within<Solvers.ask>

type Answered { solver: Size, answer: Answer }

pub fn Panel.new(group: Group, rank: Size, limits: Limits) -> Panel {
  // A shifter takes time and memory, and only a spare or the checks against insiders call for one.
  needs_shifter = limits.solver_count > 1 or not group.insiders.is_empty()
  Panel { rank, limits, shifter: if needs_shifter { Shifter.new(group) } else { none } }
}

// Runs the checks, and again from the start without each suspect that they fail with.
pub fn Panel.with_restarts<R: Owned>(
  edit self,
  group: Group,
  checks: fn(Panel) -> R fails Suspect | Reason,
) -> R {
  loop {
    return checks(self) catch Suspect(suspect) {
      if not @has_spare() { fail Reason.too_narrow(group.cells[suspect.at].name) }
      @set_aside.push(suspect.solver)
      continue
    }
  }
}

fn Panel.has_spare(self) -> Bool { @set_aside.size + 1 < @limits.solver_count }

// Has `judge` decide on a solver's answer about one cell's range. `company` is the reader whose
// audit this is, or empty for the public.
pub fn Panel.check<Pass: Owned>(
  self,
  audit: Audit,
  at: Size,
  company: Text,
  judge: fn(Answer) -> Pass?,
) -> Verdict<Pass> {
  proved require audit.group.link is none

  Answered { solver, answer } = @get_answer(audit, Priority { rank: @rank, at, company })
  if judge(answer) is some(pass) { return :passed(pass) }

  // Believing a wrong answer could hide most of the group, a round at a time, and all for nothing.
  suspect = Suspect { solver, at }
  if @has_spare() and @finds_too_little(audit, at, answer) {
    Lineup.move_to_back(solver)
    fail suspect
  }

  :too_narrow(suspect)
}

// Whether an answer that didn't pass is sure to be narrower than the true range.
fn Panel.finds_too_little(self, audit: Audit, at: Size, answer: Answer) -> Bool {
  not audit.has_true_figure(at, answer)
    or (@own_answer(audit, at) is some(own) and audit.ends(at, own) is not none)
}

// Returns any figures that the command can find by itself to show that the range is wide enough.
pub fn Panel.own_answer(self, audit: Audit, at: Size) -> Answer? {
  (try @shifter).answer(audit, at)
}

// Tries each solver that isn't set aside, until one gives an answer that fits the tables.
fn Panel.get_answer(self, audit: Audit, priority: Priority) -> Answered {
  proved require audit.group.link is none
  claim before Solvers.ask(_, question) { question == audit.question(priority.at) }

  // An answer only counts if it came from a call that its timeout didn't interrupt.
  claim if succeeds {
    last ask_within(_, _, timeout) returned reply
      and timeout == @limits.timeout
      and reply is :whole(:answered(answer))
      and answer == result.answer
  }

  var failures = Map<Size, Text>()
  while @set_aside.size + failures.size < @limits.solver_count {
    // Only once there's a job is the solver chosen, since another may have failed meanwhile.
    // That's also when its timeout starts, so waiting in line doesn't use it up.
    (solver, reply) = jobs.with_job(priority, () => {
      ask_next(@set_aside + failures.keys(), audit.question(priority.at), @limits.timeout)
    }) else fail Reason.out_of_time

    // A call that's stopped because its group has given up says nothing about the solver.
    if tasks.is_canceled() { fail Reason.out_of_time }
    failures[solver] = match reply {
      :whole(:answered(answer)) if audit.accepts(answer) => return Answered { solver, answer }
      :whole(:answered(_)) => "gave figures that don't fit the tables"
      :whole(:failed(why)) => why
      :whole(:malformed) => "broke down"
      :whole(:timed_out | :canceled) | :cut_short(_) => "timed out"
    }

    Lineup.move_to_back(solver)
  }

  lines = failures.keys().sorted().map(solver => "solver {solver + 1} {failures[solver]}")
  fail Reason.unanswered(audit.group.cells[priority.at].name, lines)
}

// Asks the first solver in the lineup that isn't among `others`, and says which that was.
fn ask_next(others: [Size], question: Question, timeout: Duration) -> (Size, Reply) {
  solver = Lineup.first_except(others) else panic("a solver is left to try")
  (solver, ask_within(solver, question, timeout))
}

fn ask_within(solver: Size, question: Question, timeout: Duration) -> Reply {
  tasks.within(timeout, () => Solvers.ask(solver, question))
}
