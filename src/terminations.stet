// Stops processes with SIGTERM, and later SIGKILL. Helpers and leftovers are both stopped this way.
import ./processes { Identity, Processes }

// `kill_at` is none until SIGTERM has been sent.
pub type Termination { pub readonly kill_at: MonotonicTime? = none }

pub fn Termination.new() -> Termination { Termination {} }

// Call this repeatedly with those that are still running. The first call sends SIGTERM, and each
// that comes at least `patience` later sends SIGKILL.
pub fn Termination.signal(edit self, running: [Identity], patience: Duration) {
  claim before Processes.signal(process, kind) {
    running.has(process)
      and if kind is :kill {
        old @kill_at is some(deadline) and any Clock.monotonic returned now { now >= deadline }
      }
  }

  match @kill_at {
    none => {
      for process in running {
        Processes.signal(process, :term)
        Processes.signal(process, :cont)  // A paused process wouldn't act on SIGTERM.
      }

      @kill_at = Clock.monotonic() + patience
    }
    some(deadline) => if Clock.monotonic() >= deadline {
      // The last that was read goes first, since it may be about to hand over to a child.
      for process in reverse running { Processes.signal(process, :kill) }
    }
  }
}
