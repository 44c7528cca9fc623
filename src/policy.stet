// Decides whose folders go next.
import unix
import ./runs { Run }

pub type Percent = Int where 0 <= it <= 100

pub data Policy { grace: Duration, min_free: Percent }

// Millions of small files can use up a disk's inodes long before its bytes.
pub fn Policy.is_short(self, disk: unix.DiskSpace) -> Bool {
  // Space is short just when less than `min_free` percent of the bytes, or of the inodes, is left.
  claim result
    == (disk.available * 100 < disk.total * @min_free
      or disk.files_free * 100 < disk.files * @min_free)

  // No grace period is cut short on an empty disk, or with a `min_free` of 0. One is on a full
  // disk.
  claim if disk.available == disk.total >= 0 and disk.files_free == disk.files >= 0 { not result }
  claim if @min_free == 0 and disk.available >= 0 and disk.files_free >= 0 { not result }
  claim if @min_free > 0 and disk.available == 0 and disk.total > 0 { result }

  is_below(disk.available, @min_free, disk.total)
    or is_below(disk.files_free, @min_free, disk.files)
}

fn is_below(part: Int, percent: Percent, whole: Int) -> Bool {
  i128(part) * 100 < i128(whole) * percent
}

// Whether a run's folders should go however much space there is.
fn Policy.is_due(self, run: Run, now: Moment) -> Bool {
  run.outcome is :succeeded | :unstarted or now - run.since >= @grace
}

// Returns the position of the run to remove next, among those that are waiting for that.
pub fn Policy.choose(self, waiting: [Run], now: Moment, is_short: Bool) -> Size? {
  claim if result is some(chosen) { chosen < waiting.size }

  // A failed run loses time for inspection only if space is short, and only after every run that
  // succeeded and every older one. One whose command never started has nothing to inspect.
  claim if result is some(chosen)
      and waiting[chosen].outcome is not :succeeded | :unstarted
      and now - waiting[chosen].since < @grace {
    is_short and every other in waiting {
      other.outcome is not :succeeded and other.since >= waiting[chosen].since
    }
  }

  // Nothing stays that should go.
  claim if result is none {
    every run in waiting {
      not is_short and run.outcome is not :succeeded | :unstarted and now - run.since < @grace
    }
  }

  if waiting.find_where(run => @is_due(run, now)) is some(due) { return due }
  if is_short { waiting.find_min_by(run => run.since) } else { none }
}
