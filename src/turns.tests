// Plays groups that always have more to compute, each in steps of its own length. Returns the time
// that each gets in a minute. They join in the opposite order to their ranks.
fn shares(steps: [Duration]) -> List<Duration> {
  var rota = Rota.new(), now = Clock.monotonic(), times = List.filled(steps.size, 0s)
  end = now + 1m
  for rank in reverse 0..steps.size { _ = rota.join(rank, now, Notify.new()) }
  while now < end {
    turn = copy (rota.waiting.first() else panic("every group is waiting")).key
    expect rota.try_start(turn, now)
    now = now + steps[turn.rank]
    times[turn.rank] += steps[turn.rank]
    _ = rota.join(turn.rank, now, Notify.new())
  }

  times
}

test "the nth group by rank gets an nth of the first's time, however long their steps are" {
  lengths = List.filled_by(3, _ => each(2ms, 30ms))
  times = shares(List.filled_by(each(2, 12), rank => lengths[rank % 3]))
  for rank, time in times {
    expect times[0] * 97 / 100 <= time * (rank + 1) <= times[0] * 103 / 100
  }
}

test "time that a group spends waiting for a solver isn't held against it" {
  var rota = Rota.new()
  start = Clock.monotonic()
  expect rota.try_start(rota.join(0, start, Notify.new()), start)
  turn = rota.join(0, start + 30s, Notify.new())
  _ = rota.join(1, start + 30s, Notify.new())
  expect rota.try_start(turn, start + 30s)
}

test "a long computation notices the deadline" with Turns = Rota.new() {
  expect give_way(0) succeeds
  expect tasks.limit_waits(0s, () => give_way(0)) fails :out_of_time
}

// Some stop for a solver between their steps, and one meets its deadline.
test "no group is left waiting for a turn, in whatever order they come and go"
    with Turns = Rota.new() {
  counts = simulate(only: [], () => tasks.map_index(4, rank => {
    tasks.limit_waits(if rank == 1 { 2.5s } else { 1h }, () => {
      var count = 0
      while count < 5 {
        give_way(rank) catch _ { break }
        count += 1
        if rank % 2 == 1 { _ = tasks.sleep(1s) }
      }

      count
    })
  }))

  expect counts == [5, 3, 5, 5]
}
