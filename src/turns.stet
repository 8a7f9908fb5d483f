// Shares out the processor among the groups that have computing to do.
//
// With even shares, they might all be half done at the deadline. Taken one at a time, a slow one
// would keep the rest back. So the second by rank gets half as much as the first, the third gets a
// third as much, and so on. A group that's waiting for a solver isn't counted.
import sorted { SortedMap }
import tasks { Notify }
import ./reasons { Reason }

// Turns are taken in order of when they're due, which is by a clock of their own. A long step, or a
// poor rank, puts a group's next turn further off.
data Turn { due: Duration, number: Size, rank: Size }

Turn is Ordered

pub shared port Turns = Rota { join, try_start, leave }

pub type Rota {
  waiting: SortedMap<Turn, Notify>,
  ranks: List<Size> = [],  // of the turns that are waiting, in order
  turn_count: Size = 0,
  clock: Duration = 0s,

  // The rank that has the turn, and since when. It's only timed while it keeps another waiting,
  // since it might otherwise be idle.
  running: (Size, MonotonicTime)? = none,
}

pub fn Rota.new() -> Rota { Rota { waiting: SortedMap.new() } }

fn Rota.join(edit self, rank: Size, now: MonotonicTime, bell: Notify) -> Turn {
  used = match @running.take() {
    some((running, since)) if running == rank => now - since
    else => 0s
  }

  ahead = @ranks.partition_point(other => other < rank)
  turn = Turn { due: @clock + used * (ahead + 1), number: @turn_count, rank }
  @turn_count += 1
  @ranks.insert(ahead, rank)
  _ = @waiting.put(turn, bell)
  turn
}

fn Rota.try_start(edit self, turn: Turn, now: MonotonicTime) -> Bool {
  if @waiting.first()?.key != turn { return false }
  @leave(turn)
  @clock = turn.due
  @running = if @waiting.is_empty() { none } else { (turn.rank, now) }
  true
}

// The next in line can only come once this task waits, and by then it may not be next.
fn Rota.leave(edit self, turn: Turn) {
  _ = @waiting.remove(turn)
  _ = @ranks.remove(@ranks.partition_point(other => other < turn.rank))
  if @waiting.first() is some(first) { first.value.wake_all() }
}

// Waits until the group may compute its next step, and lets others hear from their solvers
// meanwhile. A long computation also notices the deadline here, by failing.
pub fn give_way(rank: Size) {
  bell = Notify.new()
  turn = Turns.join(rank, Clock.monotonic(), bell)
  if tasks.yield_now() and bell.wait_until(() => Turns.try_start(turn, Clock.monotonic())) {
    return
  }

  Turns.leave(turn)
  fail Reason.out_of_time
}
