// Shares out the jobs, each of which runs one solver at a time.
import sorted { SortedMap }
import tasks { Notify }

// Where a question stands in line: by its group's rank, then by its cell, and then by any company
// that it's asked for.
pub data Place { rank: Size, at: Size, company: Text = "" }

pub Place is Ordered

pub shared port Jobs = Line { join, try_start, leave, finish }

// A job isn't handed over as it's freed. The first in line is woken to come and take it, so a
// question that goes straight on to its next solver doesn't lose its place.
pub type Line { free: Size, waiting: SortedMap<Place, Notify> }

pub fn Line.new(jobs: Size) -> Line { Line { free: jobs, waiting: SortedMap.new() } }

fn Line.join(edit self, place: Place, turn: Notify) { _ = @waiting.put(place, turn) }

fn Line.try_start(edit self, place: Place) -> Bool {
  if @free == 0 or @waiting.first()?.key != place { return false }
  @free -= 1
  @leave(place)
  true
}

fn Line.leave(edit self, place: Place) {
  _ = @waiting.remove(place)
  @wake_first()
}

fn Line.finish(edit self) {
  @free += 1
  @wake_first()
}

fn Line.wake_first(self) {
  if @free > 0 and @waiting.first() is some(first) { first.value.wake_all() }
}

// Calls `work` once a job is free and nobody is ahead of `place`, which no other caller may have.
// Returns none if the task is canceled first.
pub fn with_job<R: Owned>(place: Place, work: fn() -> R) -> R? {
  turn = Notify.new()
  Jobs.join(place, turn)
  if not turn.wait_until(() => Jobs.try_start(place)) {
    Jobs.leave(place)
    return none
  }

  done = work()
  Jobs.finish()
  done
}
