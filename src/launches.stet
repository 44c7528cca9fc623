// Watches the runs of `scratch run`. Among such a run's owners, its keeper stands for all that
// descends from its command. So if the keeper is killed, it's only dropped once those have gone.
import semaphore
import ./helpers { empty_censuses_needed }
import ./leftovers { Countdown }
import ./owners
import ./pauses
import ./processes { Identity, Place, Processes }
import ./progress { StageLock }
import ./records
import ./root { Root }
import ./rounds { Round, Seen }
import ./runs { Launch, Run }
import ./state { database }

// Leftovers get `patience` between SIGTERM and SIGKILL.
pub type Watcher { root: Root, here: Place, patience: Duration, watches: Map<Text, Watch> = Map() }

// `was_cut_short` stands in for the run's outcome while the disk is too full to save that.
type Watch { countdown: Countdown, empty_censuses: Int = 0, was_cut_short: Bool = false }

pub fn Watcher.new(root: Root, here: Place, patience: Duration) -> Watcher {
  Watcher { root, here, patience }
}

pub fn Watcher.step(edit self) {
  var round = Round.new(@root, @here)
  for id in database.state().runs.all().keys() {
    run = progress.latest(id) else continue
    launch = run.launch else continue
    if run.stage is :in_use {
      @watches.get_or_insert(id, Watch { countdown: Countdown.new() })
        .check(id, run, launch, @patience, edit round)
    }
  }

  @watches.retain((id, _) => progress.latest(id)?.stage == :in_use)
}

fn Watch.check(
  edit self,
  id: Str,
  run: Run,
  launch: Launch,
  patience: Duration,
  edit round: Round,
) {
  // Only an owner that was found to have gone is dropped.
  claim before Run.drop_owners(_, dropped, _) {
    every owner in dropped { processes.has_gone(process: owner) returned true }
  }

  // A keeper that was killed is only dropped once enough censuses in a row have found nobody.
  claim before Run.drop_owners(_, dropped, _) {
    if dropped.has(launch.keeper) {
      any Round.see(_, asked, _, _) returned found {
        asked == id
          and (not found.was_keeper_killed
            or any Watch.search(watch, _, _) returned _ { watch.empty_censuses >= 2 })
      }
    }
  }

  claim before Run.record_exit(_, exit) {
    any Round.see(_, asked, _, _) returned found { asked == id and found.exit == exit }
  }

  seen = round.see(id, run, launch)
  pauses.wake_stranded(seen, edit round)
  @stop_leftovers(seen, patience, edit round)

  var left = List<Identity>()
  if seen.was_keeper_killed { left = @search(run, round.descendants_of(seen)) }

  // If the keeper was killed, `scratch run` may yet note the exit.
  is_held = (seen.exit is :unreported and run.outcome is :unreported)
    or (seen.was_keeper_killed and @empty_censuses < empty_censuses_needed)
  dropped = seen.gone.filter(owner => owner != launch.keeper or not is_held)
  has_news = run.outcome is :unreported and seen.exit is not :unreported
  if dropped.is_empty() and not has_news and left == run.descendants { return }

  was_cut_short = @was_cut_short
  progress.update(id, latest => {
    latest.record_exit(seen.exit)
    if was_cut_short { latest.report(:failed) }
    latest.remember(left)
    owners.drop_gone(id, edit latest, dropped)
  })
}

fn Watch.stop_leftovers(edit self, seen: Seen, patience: Duration, edit round: Round) {
  // Only this run's leftovers are signaled, and only once the time that it was given is up.
  claim never uses Processes.signal except [Countdown.signal]
  claim before Countdown.signal(_, signaled, _) {
    any Round.leftovers_of(_, asked) returned found { asked.id == seen.id and found == signaled }
  }

  claim before Countdown.signal(_, _, _) {
    any Countdown.is_up(_, linger, named, gone, _) returned true {
      seen.launch.linger == linger
        and gone == seen.gone
        and every owner in seen.run.owners { owner == seen.launch.keeper or named.has(owner) }
    }
  }

  claim if Countdown.signal called { @was_cut_short }

  linger = seen.launch.linger else return
  id = seen.id
  run = seen.run
  named = run.owners.filter(owner => owner != seen.launch.keeper)
  if not @countdown.is_up(linger, named, seen.gone, Clock.monotonic()) { return }
  leftovers = round.leftovers_of(seen)
  if leftovers.is_empty() { return }

  // The failure is saved first, so that a crash can't pass off work that was cut short as finished.
  if run.outcome is not :failed {
    progress.update(id, latest => if not has_new_owner(latest, run) { latest.report(:failed) })
  }

  semaphore.with_permit(StageLock, () => {
    if has_new_owner(progress.latest(id) else panic("it's still in use"), run) { return }
    if not @was_cut_short { Log.line("{id}: its leftovers are being stopped") }
    @was_cut_short = true
    @countdown.signal(leftovers, patience)
  })
}

fn has_new_owner(later: Run, earlier: Run) -> Bool {
  later.owners.any(owner => not earlier.owners.has(owner))
}

// Returns the descendants to remember. Having been found may be all that ties one to the run later.
fn Watch.search(edit self, run: Run, found: List<Identity>?) -> List<Identity> {
  // A census only counts as empty if it found nobody, and all that were found before have gone.
  claim @empty_censuses == 0 or @empty_censuses == old @empty_censuses + 1
  claim if @empty_censuses > 0 {
    found is some([])
      and every process in run.descendants { processes.shows_gone(process: process) returned true }
  }

  var left = Set.of(
    run.descendants.filter(
      process => not processes.shows_gone(processes.look(process.pid), process)
    )
  )
  if found is some(running) { left.extend(running) }
  @empty_censuses = if found is some([]) and left.is_empty() { @empty_censuses + 1 } else { 0 }
  left.keys()
}
