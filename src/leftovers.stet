// Stops what a command has left running, once the time that `--linger` gave it is up.
import semaphore
import ./processes { Identity, Processes }
import ./progress { StageLock }
import ./rounds { Round, Seen }
import ./runs { Run }
import ./terminations { Termination }

// `was_cut_short` stands in for the run's outcome while the disk is too full to save that.
pub type Leftovers { countdown: Countdown, pub readonly was_cut_short: Bool = false }

pub fn Leftovers.new() -> Leftovers { Leftovers { countdown: Countdown.new() } }

pub fn Leftovers.stop_if_due(edit self, seen: Seen, patience: Duration, edit round: Round) {
  // Only this run's leftovers are signaled, and only once the time that it was given is up.
  claim never uses Processes.signal except [Countdown.signal]
  claim before Countdown.signal(_, signaled, _) {
    any Round.leftovers_of(_, asked) returned found { asked.id == seen.id and found == signaled }
  }

  claim before Countdown.signal(_, _, _) {
    any Countdown.is_up(_, linger, named, gone, _) returned true {
      seen.launch.linger == linger
        and gone == seen.gone
        and every owner in seen.run.owners { owner == seen.launch.keeper or named.has(owner) }
    }
  }

  claim if Countdown.signal called { @was_cut_short }

  linger = seen.launch.linger else return
  id = seen.id
  run = seen.run
  named = run.owners.filter(owner => owner != seen.launch.keeper)
  if not @countdown.is_up(linger, named, seen.gone, Clock.monotonic()) { return }
  leftovers = round.leftovers_of(seen)
  if leftovers.is_empty() { return }

  // The failure is saved first, so that a crash can't pass off work that was cut short as finished.
  if run.outcome is not :failed {
    progress.update(id, latest => if not has_new_owner(latest, run) { latest.report(:failed) })
  }

  semaphore.with_permit(StageLock, () => {
    if has_new_owner(progress.latest(id) else panic("it's still in use"), run) { return }
    if not @was_cut_short { Log.line("{id}: its leftovers are being stopped") }
    @was_cut_short = true
    @countdown.signal(leftovers, patience)
  })
}

fn has_new_owner(later: Run, earlier: Run) -> Bool {
  later.owners.any(owner => not earlier.owners.has(owner))
}

// This isn't saved, so a restart of the daemon starts the time afresh.
type Countdown {
  named: List<Identity> = [],    // the command and the sharers at the last look
  since: MonotonicTime? = none,  // when they were first found to have all gone
  termination: Termination = Termination.new(),
}

fn Countdown.new() -> Countdown {
  claim result.since is none

  Countdown {}
}

// Takes in a look at the run's `named` owners, and returns whether its leftovers' time is up.
fn Countdown.is_up(
  edit self,
  linger: Duration,
  named: [Identity],
  gone: [Identity],
  now: MonotonicTime,
) -> Bool {
  claim result == (@since is some(start) and now - start >= linger)

  // The time only runs while all have gone, and one that has come and gone starts it afresh.
  claim (@since is not none) == every owner in named { gone.has(owner) }
  claim if @since is some(start) {
    is_unbroken = old @since is not none and every owner in named { (old @named).has(owner) }
    if is_unbroken { @since == old @since } else { start == now and @termination.kill_at is none }
  }

  is_waiting = named.any(owner => not gone.has(owner))
  if is_waiting or @since is none or named.any(owner => not @named.has(owner)) {
    @since = if is_waiting { none } else { now }
    @termination = Termination.new()
  }

  @named = named
  @since is some(start) and now - start >= linger
}

// They get `patience` between SIGTERM and SIGKILL.
fn Countdown.signal(edit self, leftovers: [Identity], patience: Duration) {
  claim before Processes.signal(process, kind) {
    leftovers.has(process)
      and if kind is :kill {
        old @termination.kill_at is some(deadline)
          and any Clock.monotonic returned now { now >= deadline }
      }
  }

  claim @since == old @since

  @termination.signal(leftovers, patience)
}
