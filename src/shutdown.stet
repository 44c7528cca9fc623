// Tells whether a failure comes of a shutdown. A service manager signals the daemon and all that's
// under it, in no set order, so a command may end before the daemon has heard anything.
import net
import tasks

const margin = 1s

pub shared port Shutdown = Notice { told_at, record }

// When the daemon was told to stop. Its callers may keep it going for some seconds after that.
pub type Notice { at: MonotonicTime? = none }

pub fn Notice.new() -> Notice { Notice {} }

fn Notice.told_at(self) -> MonotonicTime? { @at }
fn Notice.record(edit self, now: MonotonicTime) { @at = now }

pub fn watch() {
  if Signal.wait_for_term() is :stop { Shutdown.record(Clock.monotonic()) }
}

// Whether the daemon is told to stop within the margin of now, before or after. It may take that
// long to find out.
pub fn is_near() -> Bool {
  if Shutdown.told_at() is some(told_at) { return Clock.monotonic() - told_at <= margin }
  tasks.sleep(margin) is not :woke or Shutdown.told_at() is not none
}
