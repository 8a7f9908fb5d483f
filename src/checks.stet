// Ranks the groups, and checks several at a time until each has passed or is withheld.
//
// public_checks and insider_checks choose what to ask and to hide, and panels deals with the
// solvers.
import tasks
import ./insider_checks
import ./insiders { Approved }
import ./jobs { Jobs, Line }
import ./panels { Limits, Lineup, Panel, SolverOrder }
import ./public_checks
import ./reasons { Reason }
import ./rectangles { Finder }
import ./tables { Group }
import ./turns { Rota, Turns }

pub type Outcome = passed(Approved) | withheld(Reason)

// Calls `finish` for each group as soon as its outcome is known, and returns the results in order.
// The deadline doesn't cut `finish` short.
pub fn check_groups<R: Owned, E>(
  groups: [Group],
  limits: Limits,
  finish: concurrent fn(Group, Outcome) -> R fails E,
) -> List<R> {
  // If the groups shared the jobs evenly, they might all be half done at the deadline.
  counts = groups.map(group => group.cells.count(cell => cell.is_sensitive()))
  ranking = List.filled_by(groups.size, index => index).sorted_by(index => counts[index])

  // Insiders can keep a group busy for long, whatever its rank and while jobs are free. So a few
  // such groups mustn't keep the rest from starting. They then take turns at the processor.
  has_insiders = groups.any(group => not group.insiders.is_empty())
  max_tasks = if has_insiders { groups.size } else { limits.max_tasks() }
  var results = with Jobs = Line.new(limits.jobs),
      Turns = Rota.new(),
      Lineup = SolverOrder.new(limits.solver_count) {
    tasks.map_index(groups.size, max_tasks: max_tasks, rank => {
      index = ranking[rank]
      (index, finish(groups[index], check_group(groups[index], rank, limits)))
    })
  }

  results.sort_by(((index, _)) => index)
  var in_order = List<R>()
  for (_, finished) in take results { in_order.push(finished) }
  in_order
}

fn check_group(group: Group, rank: Size, limits: Limits) -> Outcome {
  claim if result is :passed(approved) { identical(approved.cleared.audit.group, group) }
  claim if result is :passed(_) {
    last Clock.monotonic() returned now and now < limits.deadline
  }

  claim if group.link is some(link) { result is :withheld(:linked(named)) and named == link }

  if group.link is some(link) { return :withheld(:linked(link)) }
  time_left = limits.deadline - Clock.monotonic()
  approved = tasks.limit_waits(time_left, () => protect(group, rank, limits)) catch reason {
    return :withheld(reason)
  }

  if Clock.monotonic() < limits.deadline { :passed(approved) } else { :withheld(:out_of_time) }
}

// Insiders come last, so they change nothing about what's hidden from other readers.
fn protect(group: Group, rank: Size, limits: Limits) -> Approved {
  proved require group.link is none
  claim if succeeds {
    identical(result.cleared.audit.group, group)
      and last public_checks.protect returned cleared
      and result.usual == cleared.audit.is_hidden
  }

  finder = Finder.new(group)
  var panel = Panel.new(group, rank, limits)
  cleared = panel.with_restarts(group, remaining => public_checks.protect(group, finder, remaining))
  if group.insiders.is_empty() { return Approved.without_insiders(cleared) }
  panel.with_restarts(group, remaining => insider_checks.protect(cleared, finder, remaining))
}
