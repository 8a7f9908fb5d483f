import random
import sim
import ./audits { Audit }
import ./cells { Percent, Policy }
import ./plans { Plan }
import ./questions { Equation, Question }
import ./samples { Layout }
import ./simplex
import ./solvers { Solvers }
import ./trades { Trade }

type Manner =
  | takes(Duration)
  | hangs_on(unknowns: Int)     // and takes a second over any other question
  | hangs_until(MonotonicTime)  // and takes a second over any question that comes later
  | uneven                      // takes longer over some targets than over others
  | crashes
  | crashes_at_times  // takes five seconds to crash on every other target
  | lies              // says that the target could be anything
  | lazy              // gives one true solution for both ends
  | timid             // only goes halfway up the range

// Counts the solvers that are running.
shared port Load = Counter { change, peak }
type Counter { running: Int = 0, most: Int = 0 }

fn Counter.change(edit self, step: Int) {
  @running += step
  @most = max(@most, @running)
}

fn Counter.peak(self) -> Int { @most }

fn uneven_time(target: Size) -> Duration {
  if target % 7 == 3 { 9s } else { 1s }
}

data FakeSolvers { manners: List<Manner> }

FakeSolvers is Solvers {
  fn ask(self, solver: Size, question: Question) -> Solvers.ask {
    var answer = samples.solved(question)
    var time = 1s
    match @manners[solver] {
      :takes(duration) => time = duration
      :hangs_on(unknowns) => if question.unknowns == unknowns { time = 24h }
      :hangs_until(end) => if Clock.monotonic() < end { time = 24h }
      :uneven => time = uneven_time(question.target)
      :crashes => return :failed("crashed")
      :crashes_at_times => if question.target % 2 == 0 {
        _ = tasks.sleep(5s)
        return :failed("crashed")
      }
      :lies => {
        answer.lowest[question.target] = 0
        answer.highest[question.target] = question.ceiling
      }
      :lazy => answer.highest = answer.lowest
      :timid => {
        ceiling = (answer.lowest[question.target] + answer.highest[question.target]) / 2
        answer =
          simplex.solve(Question { ..question, ceiling }) else panic("the lowest is below it")
      }
    }

    Load.change(1)
    _ = tasks.sleep(time)
    Load.change(-1)
    :answered(answer)  // Even if it's late, which has to count for nothing.
  }
}

with Load = Counter {}

// Each takes two rounds. The first round has one question for `one`, and three for `three`.
fn one() -> Group { samples.group_of(["100* 60", "60 60"]) }
fn three() -> Group { samples.group_of(["100* 60 60", "60 100* 60", "60 60 100*"]) }
fn harmless() -> Group { samples.group_of(["60 60"]) }

fn marks(is_hidden: [Bool]) -> Text {
  is_hidden.map(hidden => if hidden { "x" } else { "." }).join("")
}

fn summary(outcome: Outcome) -> Text {
  match outcome {
    :passed(approved) => marks(approved.cleared.audit.is_hidden)
    :withheld(reason) => reason.message()
  }
}

fn run(groups: [Group], manners: [Manner], jobs: Size = 2, time: Duration = 1h) -> List<Text> {
  deadline = Clock.monotonic() + time
  limits = Limits { jobs, solver_count: manners.size, timeout: 10s, deadline }
  with Solvers = FakeSolvers { manners } {
    check_groups(groups, limits, (_, outcome) => summary(outcome))
  }
}

const one_passed = "xx.xx...."
const three_passed = "xxx.xx..x.x....."
const late = "the deadline came before its checks had passed"

test "cells are hidden until every check passes" {
  expect run([one(), three(), harmless()], [:takes(1s)]) == [one_passed, three_passed, "......"]
}

test "groups share the jobs, and use all of them" {
  jobs = each(1, 2, 5)
  expect run([three(), three(), three()], [:takes(9s)], jobs).all(text => text == three_passed)
  expect Load.peak() == jobs
}

test "one group's cells are checked at the same time" {
  expect run([three()], [:takes(1s)], jobs: 3, time: 2.5s) == [three_passed]
  expect run([three()], [:takes(1s)], jobs: 1, time: 2.5s) == [late]
}

// All three would take 6 s, and one alone takes 2.
test "a deadline that's too soon for all the groups doesn't catch every one half done" {
  expect run([three(), three(), three()], [:takes(1s)], jobs: 3, time: 3.5s)
    == [three_passed, late, late]
}

// Its inner cells are all sensitive, and protect each other, so it takes one round.
fn two_rows(width: Size) -> Group {
  row = "100* ".repeat(width)
  samples.group_of([row, row])
}

// The model deals the questions out one by one, from the smallest group up, each to the job that's
// free soonest. The groups have to end at just the times that it says.
test "a free job goes at once to the group with the fewest sensitive cells" {
  sim.set_max_delay(0ms)
  jobs = each(1, 2, 3)
  widths = List<Size>.filled_by(each(1, 3), _ => each(2, 3, 34)) + List.filled(each(0, 5), 2)

  var free_at = List.filled(jobs, 0s), ends = List.filled(widths.size, 0s)
  for index in List.filled_by(widths.size, at => at).sorted_by(at => (widths[at], at)) {
    for target in 0..2 * widths[index] {
      free_at.sort()
      free_at[0] += uneven_time(target)
      ends[index] = max(ends[index], free_at[0])
    }
  }

  start = Clock.monotonic()
  limits = Limits { jobs, solver_count: 1, timeout: 10s, deadline: start + 1h }
  with Solvers = FakeSolvers { manners: [:uneven] } {
    expect check_groups(widths.map(two_rows), limits, (_, _) => Clock.monotonic() - start) == ends
  }
}

// Its first round takes 2 s. The other group only has the job for a second before the next one.
test "a question keeps its place in line for the next solver" {
  expect run([one(), one()], [:lies, :takes(1s)], jobs: 1, time: 4.5s) == [one_passed, late]
}

test "a timeout is never a pass, even if the right answer follows" {
  expect run([one()], [:takes(11s)]) == ["no answer for a=0, b=0: solver 1 timed out"]
  expect run([one()], [:hangs_on(4)]) == ["no answer for a=0, b=0: solver 1 timed out"]
}

test "the next solver is asked when one is no use" {
  first: Manner = each(:takes(1h), :crashes)
  expect run([three()], [first, :takes(1s)]) == [three_passed]
}

test "a solver can't pass a cell by lying" {
  expect run([one()], [:lies, :takes(1s)]) == [one_passed]
  expect run([one()], [:crashes, :lies])
    == ["no answer for a=0, b=0: solver 1 crashed; solver 2 gave figures that don't fit the tables"]
}

test "a solver that never finds a range doesn't keep the checks going" {
  expect run([one()], [:lazy])
    == ["the solver found too narrow a range for a=0, b=0, and hiding more won't help"]
}

test "a spare takes over from a solver that never finds a range" {
  expect run([one()], [:lazy, :takes(1s)]) == [one_passed]
}

// Each rectangle lets the cell fall by 5 and rise by 11, so the middle of its range only gains 3.
test "a solver that finds too little has more cells hidden only if it has no spare" {
  group = samples.group_of(["100* 12 12 12 12 12", "60 6 6 6 6 6"])
  expect run([group], [:timid, :takes(1s)]) == ["xxxx...xxxx.........."]
  expect run([group], [:timid]) == ["xxxxxx.xxxxxx........"]
}

fn any_fault() -> Manner { each(:takes(1h), :hangs_on(4), :crashes, :lies, :lazy) }

// The last group needs two small rectangles, so a solver that misses that has more cells hidden.
test "one sound solver is enough, and gives the same tables as it would alone" {
  groups = [one(), three(), samples.group_of(["100* 12 12 12 12", "60 60 60 60 60"])]
  var manners = List.filled_by(each(1, 2), _ => any_fault())
  manners.insert(each(0..=manners.size), :takes(1s))
  expect run(groups, manners) == run(groups, [:takes(1s)])
}

// Returns the tables of three years. The odd giant trade takes several rectangles to protect.
fn drawn_years(seed: Int, layout: Layout, insiders: Bool) -> List<Group> {
  plan = samples.plan_for(layout.tables, ["year"])
  var rng = random.new(seed)
  (count, most) = if seed % 3 == 0 { (90, 3) } else { (450, 99) }
  all_trades = List.filled_by(count, _ => Trade {
    company: "{rng.below(8)}",
    value: rng.below(most) * if rng.below(50) == 0 { 100 } else { 1 },
    labels: plan.columns.map(column => "{rng.below(if column == "year" { 3 } else { 6 })}"),
  })

  samples.groups_from(all_trades, plan, Policy { dominance: 70, margin: 50, insiders })
}

// Ten seconds are allowed for finding the fault, which is one timeout.
test "no fault in one solver changes a sound one's tables, or triples its time" {
  set_time_limit(120s)
  sim.set_max_delay(0ms)
  groups = drawn_years(each(0..3), each(Layout.all), insiders: each(false, true))
  start = Clock.monotonic()
  alone = run(groups, [:takes(1s)])
  time = (Clock.monotonic() - start) * 3 + 10.5s

  faults: List<Manner> = [:takes(1h), :crashes, :crashes_at_times, :lies, :lazy, :timid]
  for fault in faults {
    expect run(groups, [fault, :takes(1s)], time: time) == alone
    expect run(groups, [:takes(1s), fault], time: time) == alone
  }
}

fn times_asked(solver: Size) -> Int { Solvers.ask.calls.count(call => call.args.solver == solver) }

test "a solver that's no use only gets the questions that start before its first failure" {
  (jobs, faulty_count) = (each(1, 2, 5), each(1, 2))
  groups = List.filled(each(1, 4), three())
  var manners = List<Manner>.filled(faulty_count, each(:takes(1h), :crashes, :lies))
  sound = each(0..=faulty_count)
  manners.insert(sound, :takes(1s))
  expect run(groups, manners, jobs).all(text => text == three_passed)
  for solver in 0..manners.size {
    if solver < sound { expect 1 <= times_asked(solver) <= jobs }
    if solver > sound { expect times_asked(solver) == 0 }
  }
}

test "a solver that has timed out is still enough, if the others are no use" {
  groups = [one(), three()]
  var manners = List.filled_by(each(1, 2), _ => any_fault())
  manners.insert(0, :hangs_until(Clock.monotonic() + 0.5s))

  // With one job, only the first question finds it hanging. Some other solver has to answer that.
  manners.push(:lazy)
  expect run(groups, manners, jobs: 1) == [one_passed, three_passed]
}

// The second solver is sound, so the first is only ahead of it afterward if it has kept its place.
test "a solver only loses its place by its own fault" {
  (manner, time, first) = each(
    (Manner.takes(1s), 1m, 0),
    (Manner.takes(11s), 1m, 1),
    (Manner.takes(11s), 5s, 0),
    (Manner.crashes, 1m, 1),
    (Manner.lies, 1m, 1),
    (Manner.lazy, 1m, 1),
  )

  limits = Limits { jobs: 1, solver_count: 2, timeout: 10s, deadline: Clock.monotonic() + time }
  with Solvers = FakeSolvers { manners: [manner, :takes(1s)] },
      Jobs = Line.new(1),
      Turns = Rota.new(),
      Lineup = SolverOrder.new(2) {
    _ = check_group(one(), 0, limits)
    expect Lineup.first_except([]) == first
  }
}

test "the report numbers the solvers as they were given, whichever is tried first" {
  expected = "no answer for a=0, b=0: solver 1 timed out; solver 2 crashed"
  expect run([one(), one(), one()], [:takes(1h), :crashes], jobs: 1)
    == List<Text>.filled(3, expected)
}

test "the deadline stops a stuck group, and not the others" {
  start = Clock.monotonic()
  expect run([one(), three()], [:hangs_on(1)], time: 8s) == [late, three_passed]
  expect 8s <= Clock.monotonic() - start < 8.5s
}

test "a group that needs no solver passes, however many others are stuck" {
  (jobs, stuck_count) = (each(1, 4), each(0..=6))
  position = each(0..=stuck_count)
  var groups = List.filled(stuck_count, one()), expected = List<Text>.filled(stuck_count, late)
  groups.insert(position, harmless())
  expected.insert(position, "......")
  expect run(groups, [:takes(24h)], jobs, time: 2s) == expected
}

test "stuck groups give up their jobs at the timeout" {
  timed_out = "no answer for a=0, b=0: solver 1 timed out"
  expect run([one(), one(), one(), harmless(), three()], [:hangs_on(1)], time: 30s)
    == [timed_out, timed_out, timed_out, "......", three_passed]
}

test "nothing passes after the deadline" {
  expect run([one(), one()], [:takes(5s)], jobs: 1, time: 7s) == [late, late]
  expect run([harmless()], [:takes(1s)], time: 0s) == [late]
}

test "the deadline doesn't interrupt what's done with a group that has passed" {
  limits = Limits { jobs: 1, solver_count: 1, timeout: 10s, deadline: Clock.monotonic() + 5s }
  with Solvers = FakeSolvers { manners: [:takes(1s)] } {
    expect check_groups([one()], limits, (_, outcome) => (summary(outcome), tasks.sleep(1m)))
      == [(one_passed, :woke)]
  }
}

test "whatever goes wrong, a group passes with the same cells hidden or is withheld" {
  results = simulate(() => run([one(), three()], [:takes(1s), :takes(2s)], jobs: 3, time: 30s))
  for index, expected in [one_passed, three_passed] {
    result = results[index]
    expect result == expected or result == late or result.starts_with("no answer for")
  }

  expect Load.peak() <= 3
}

test "the order in which solvers answer changes nothing" {
  expect simulate(only: [], () => run([three(), one()], [:takes(1s)], jobs: 3))
    == [three_passed, one_passed]
}

test "a round may have more questions than are in line at a time" {
  expect run([two_rows(32)], [:takes(1s)], jobs: 1)
    == ["{"x".repeat(32)}.".repeat(2) + ".".repeat(33)]
}

// A and B can each work out the other's cell, until the third column is hidden too. Before that,
// the questions have 2 unknowns and then 4. A company's have 3, and then 5.
fn rivals() -> Group { samples.rivals_in(["A1000 B800 2700", "1500 1500 2700"]) }

// It has no sensitive cell, so all its questions are for a company.
fn pair() -> Group { samples.rivals_in(["A600+B400 1500", "1500 1500"]) }

const rivals_passed = "xxx.xxx....."

test "more cells are hidden until every company's checks pass" {
  expect run([rivals(), pair()], [:takes(1s)], each(1, 2, 5)) == [rivals_passed, one_passed]
}

test "a timeout or a wrong answer never passes a company's check" {
  expect run([rivals()], [:hangs_on(3)]) == ["no answer for a=0, b=1: solver 1 timed out"]
  expect run([pair()], [:takes(11s)]) == ["no answer for a=0, b=0: solver 1 timed out"]
  expect run([pair()], [:crashes, :lies])
    == ["no answer for a=0, b=0: solver 1 crashed; solver 2 gave figures that don't fit the tables"]
}

test "one sound solver is enough against insiders" {
  var manners = List.filled_by(each(1, 2), _ => each(any_fault(), :hangs_on(3)))
  manners.insert(each(0..=manners.size), :takes(1s))
  expect run([rivals(), pair()], manners) == [rivals_passed, one_passed]
}

test "companies are checked at the same time, within the limit on jobs" {
  jobs = each(1, 2, 5)
  group = samples.rivals_in(["A60+B40 150 150", "150 C60+D40 150", "150 150 E60+F40"])
  expect run([group], [:takes(1s)], jobs) == [three_passed]
  expect Load.peak() == jobs
}

test "a group that's stuck on a company's check holds up neither the deadline nor another" {
  start = Clock.monotonic()
  expect run([rivals(), one()], [:hangs_on(3)], jobs: 4, time: 8s) == [late, one_passed]
  expect 8s <= Clock.monotonic() - start < 8.5s
}

test "whatever goes wrong, a group passes against insiders with the same cells or is withheld" {
  results = simulate(() => run([rivals(), pair()], [:takes(1s), :takes(2s)], jobs: 3, time: 60s))
  for index, expected in [rivals_passed, one_passed] {
    result = results[index]
    expect result == expected or result == late or result.starts_with("no answer for")
  }

  expect Load.peak() <= 3
}

test "no solver is asked about a company's range that the command can show by itself" {
  group = samples.rivals_in(["A60+B40 C60+D40", "E60+F40 G60+H40"])
  expect run([group], [:crashes]) == [one_passed]
  expect Solvers.ask never called
}

// A company's share of each cell, counted straight from the trades. No two columns share a label.
fn counted_shares(group: Group, all_trades: [Trade], company: Str) -> List<Int> {
  group.cells.map(cell => {
    all_trades.sum(trade => {
      is_in = cell.coverage.all(label => label == "Total" or trade.labels.has(label))
      if is_in and trade.company == company { trade.value } else { 0 }
    })
  })
}

// The lowest and the highest that a cell can seem to a company with these shares. Each unknown is
// what a cell has beyond the least that the company knows it to have.
fn range_for(group: Group, shares: [Int], is_hidden: [Bool], target: Size) -> (Int, Int) {
  is_unknown =
    List.filled_by(shares.size, at => is_hidden[at] and shares[at] < group.cells[at].value)
  least = List.filled_by(shares.size, at => if is_unknown[at] {
    shares[at] + 1
  } else {
    group.cells[at].value
  })

  if not is_unknown[target] { return (least[target], least[target]) }

  equations = group.sums.map(sum => Equation {
    plus: sum.parts.filter(part => is_unknown[part]),
    minus: [sum.total].filter(total => is_unknown[total]),
    equals: least[sum.total] - sum.parts.sum(part => least[part]),
  })

  answer = samples.solved(Question { unknowns: shares.size, equations, target, ceiling: 1 << 40 })
  (least[target] + answer.lowest[target], least[target] + answer.highest[target])
}

fn is_too_narrow(
  group: Group,
  shares: [List<Int>],
  is_hidden: [Bool],
  company: Size,
  at: Size,
) -> Bool {
  value = group.cells[at].value
  others =
    (shares[..company] + shares[company + 1..]).map(each => each[at]).filter(share => share > 0)
  is_kept = others.any(share => share * 100 >= group.policy.dominance * value)
    or (others.size == 1 and shares[company][at] > 0)
  if not is_kept { return false }

  margin = (value * group.policy.margin + 99) / 100
  (low, high) = range_for(group, shares[company], is_hidden, at)
  if high < value + margin { return true }
  low > value - margin and low > range_for(group, shares[company], is_hidden.map(_ => true), at).0
}

// The model has no shortcuts: it solves for every company's range for every cell, from the trades.
// It only uses the program to choose a pattern for a range that it has found too narrow.
test "against insiders, cells are hidden just while a plain model finds a range too narrow" {
  set_time_limit(120s)
  plan = samples.plan_for(each(Layout.all).tables)
  var rng = random.new(each(0..12))
  companies: List<Text> = ["A", "B", "C", "D", "E"]
  most = if rng.below(3) == 0 { 3 } else { 99 }
  all_trades = List.filled_by(rng.between(20, 50), _ => Trade {
    company: companies[rng.below(companies.size)],
    value: rng.below(most),
    labels: plan.columns.map(column => "{column}{rng.below(4)}"),
  })

  margins: List<Percent> = [15, 50, 100]
  policy = Policy { dominance: rng.between(45, 90), margin: margins[rng.below(3)], insiders: true }
  group = samples.groups_from(all_trades, plan, policy)[0]
  if group.link is not none { return }

  usual = samples.groups_from(all_trades, plan, Policy { ..policy, insiders: false })
  shares = companies.map(company => counted_shares(group, all_trades, company))
  var is_hidden = run(usual, [:takes(1s)])[0].char_list().map(mark => mark == 'x')
  for at in 0..is_hidden.size {
    if shares.count(each => each[at] > 0) == 2 { is_hidden[at] = true }
  }

  for company, name in companies {
    for at in 0..is_hidden.size {
      while is_too_narrow(group, shares, is_hidden, company, at) {
        more = Finder.new(group).cells_to_hide(Audit.new(group.seen_by(name, is_hidden)), at)
        expect not more.is_empty()
        for cell in more { is_hidden[cell] = true }
      }
    }
  }

  expect run([group], [:takes(1s)]) == [marks(is_hidden)]
}

// They all have the same number of sensitive cells, so it's ranked last.
test "a group that needs no solver passes, however many are stuck on a company's check" {
  (jobs, stuck_count) = (each(1, 4), each(1, 2, 9))
  expect run(
    List.filled(stuck_count, pair()) + [samples.rivals_in(["60 60"])],
    [:takes(24h)],
    jobs,
    time: 2s,
  ) == List<Text>.filled(stuck_count, late) + ["......"]
}

// In these three tables, the command's own search misses how low the total for d=0 can go.
test "a spare takes over from a solver that never finds a company's range" {
  lines: List<Str> = ["2 0 0 0", "1 1 1 0", "1 1 0 0"]
  all_trades = lines.flat_map(line => {
    ["A", "B"].map(company => Trade { company, value: 9, labels: samples.words_in(line) })
  })

  policy = Policy { ..samples.against_insiders, margin: 100 }
  groups = samples.groups_from(all_trades, Plan.new(["a,b", "a,c", "a,d"], []), policy)
  expect run(groups, [:lazy])
    == ["the solver found too narrow a range for d=0, and hiding more won't help"]
  expect run(groups, [:lazy, :takes(1s)]) == [marks(groups[0].cells.map(cell => cell.value > 0))]
}
