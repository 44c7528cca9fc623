// Stops what a command has left running, once the time that `--linger` gave it is up.
import ./processes { Identity, Processes }
import ./terminations { Termination }

// This isn't saved, so a restart of the daemon starts the time afresh.
pub type Countdown {
  named: List<Identity> = [],                 // the command and the sharers at the last look
  pub readonly since: MonotonicTime? = none,  // when they were first found to have all gone
  termination: Termination = Termination.new(),
}

pub fn Countdown.new() -> Countdown {
  claim result.since is none

  Countdown {}
}

// Takes in a look at the run's `named` owners, and returns whether its leftovers' time is up.
pub fn Countdown.is_up(
  edit self,
  linger: Duration,
  named: [Identity],
  gone: [Identity],
  now: MonotonicTime,
) -> Bool {
  claim result == (@since is some(start) and now - start >= linger)

  // The time only runs while all have gone, and one that has come and gone starts it afresh.
  claim (@since is not none) == every owner in named { gone.has(owner) }
  claim if @since is some(start) {
    is_unbroken = old @since is not none and every owner in named { (old @named).has(owner) }
    if is_unbroken { @since == old @since } else { start == now and @termination.kill_at is none }
  }

  is_waiting = named.any(owner => not gone.has(owner))
  if is_waiting or @since is none or named.any(owner => not @named.has(owner)) {
    @since = if is_waiting { none } else { now }
    @termination = Termination.new()
  }

  @named = named
  @since is some(start) and now - start >= linger
}

// They get `patience` between SIGTERM and SIGKILL.
pub fn Countdown.signal(edit self, leftovers: [Identity], patience: Duration) {
  claim before Processes.signal(process, kind) {
    leftovers.has(process)
      and if kind is :kill {
        old @termination.kill_at is some(deadline)
          and any Clock.monotonic returned now { now >= deadline }
      }
  }

  claim @since == old @since

  @termination.signal(leftovers, patience)
}
