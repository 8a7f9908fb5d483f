// Shares out the jobs, each of which runs one solver at a time.
import sorted { SortedMap }
import tasks { Notify }

// Where a question stands in line: by its group's rank, then by its cell, and then by any company
// that it's asked for.
pub data Priority { rank: Size, at: Size, company: Text = "" }

pub Priority is Ordered

pub shared port Jobs = Line { join, try_start, leave, finish }

// A job isn't handed over as it's freed. The first in line is woken to come and take it, so a
// question that goes straight on to its next solver doesn't lose its place.
pub type Line { free: Size, waiting: SortedMap<Priority, Notify> }

pub fn Line.new(jobs: Size) -> Line { Line { free: jobs, waiting: SortedMap.new() } }

fn Line.join(edit self, priority: Priority, bell: Notify) { _ = @waiting.put(priority, bell) }

fn Line.try_start(edit self, priority: Priority) -> Bool {
  if @free == 0 or @waiting.first()?.key != priority { return false }
  @free -= 1
  @leave(priority)
  true
}

fn Line.leave(edit self, priority: Priority) {
  _ = @waiting.remove(priority)
  @wake_first()
}

fn Line.finish(edit self) {
  @free += 1
  @wake_first()
}

fn Line.wake_first(self) {
  if @free > 0 and @waiting.first() is some(first) { first.value.wake_all() }
}

// Calls `work` once a job is free and nobody is ahead of `priority`, which no other caller may
// have. Returns none if the task is canceled first.
pub fn with_job<R: Owned>(priority: Priority, work: fn() -> R) -> R? {
  bell = Notify.new()
  Jobs.join(priority, bell)
  if not bell.wait_until(() => Jobs.try_start(priority)) {
    Jobs.leave(priority)
    return none
  }

  done = work()
  Jobs.finish()
  done
}
