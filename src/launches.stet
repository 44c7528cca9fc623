// Watches the runs of `scratch run`. Among such a run's owners, its keeper stands for all that
// descends from its command. So if the keeper is killed, it's only dropped once those have gone.
import ./leftovers { Leftovers }
import ./owners
import ./pauses
import ./processes { Identity, Place, empty_censuses_needed }
import ./progress
import ./root { Root }
import ./rounds { Round, Seen }
import ./runs { Launch, Run }
import ./state { database }

// Leftovers get `patience` between SIGTERM and SIGKILL.
pub type Watcher {
  root: Root,
  here: Place,
  patience: Duration,
  runs: Map<Text, WatchedRun> = Map(),
}

// What's remembered of a run from one round to the next.
type WatchedRun { leftovers: Leftovers = Leftovers.new(), empty_censuses: Int = 0 }

pub fn Watcher.new(root: Root, here: Place, patience: Duration) -> Watcher {
  Watcher { root, here, patience }
}

pub fn Watcher.step(edit self) {
  var round = Round.new(@root, @here)
  for id in database.state().runs.all().keys() {
    run = progress.latest(id) else continue
    launch = run.launch else continue
    if run.stage is :in_use {
      @runs.get_or_insert(id, WatchedRun {}).check(id, run, launch, @patience, edit round)
    }
  }

  @runs.retain((id, _) => progress.latest(id)?.stage == :in_use)
}

fn WatchedRun.check(
  edit self,
  id: Str,
  run: Run,
  launch: Launch,
  patience: Duration,
  edit round: Round,
) {
  // Only an owner that was found to have gone is dropped.
  claim before Run.drop_owners(_, dropped, _) {
    every owner in dropped { processes.has_gone(process: owner) returned true }
  }

  // A keeper that was killed is only dropped once enough censuses in a row have found nobody.
  claim before Run.drop_owners(_, dropped, _) {
    if dropped.has(launch.keeper) {
      any Round.see(_, asked, _, _) returned found {
        asked == id
          and (not found.was_keeper_killed
            or any WatchedRun.track_strays(watch, _, _) returned _ { watch.empty_censuses >= 2 })
      }
    }
  }

  claim before Run.record_exit(_, exit) {
    any Round.see(_, asked, _, _) returned found { asked == id and found.exit == exit }
  }

  seen = round.see(id, run, launch)
  pauses.wake_stranded(seen, edit round)
  @leftovers.stop_if_due(seen, patience, edit round)

  var strays = List<Identity>()
  if seen.was_keeper_killed { strays = @track_strays(run, round.descendants_of(seen)) }
  @record(seen, strays)
}

// A stray is a descendant whose keeper was killed. Returns those to remember, since having been
// found may be all that ties one to the run later.
fn WatchedRun.track_strays(edit self, run: Run, found: List<Identity>?) -> List<Identity> {
  // A census only counts as empty if it found nobody, and all that were found before have gone.
  claim @empty_censuses == 0 or @empty_censuses == old @empty_censuses + 1
  claim if @empty_censuses > 0 {
    found is some([])
      and every process in run.descendants { processes.shows_gone(process: process) returned true }
  }

  var left = Set.of(
    run.descendants.filter(
      process => not processes.shows_gone(processes.look(process.pid), process)
    )
  )
  if found is some(running) { left.extend(running) }
  @empty_censuses = if found is some([]) and left.is_empty() { @empty_censuses + 1 } else { 0 }
  left.keys()
}

// Whether the keeper has to stay among the owners, even if it has gone. If it was killed,
// `scratch run` may yet note the exit, or strays may be left.
fn WatchedRun.holds_keeper(self, seen: Seen) -> Bool {
  (seen.exit is :unreported and seen.run.outcome is :unreported)
    or (seen.was_keeper_killed and @empty_censuses < empty_censuses_needed)
}

// Brings the run up to date with what was found, if any of that is new.
fn WatchedRun.record(self, seen: Seen, strays: [Identity]) {
  is_keeper_held = @holds_keeper(seen)
  dropped = seen.gone.filter(owner => owner != seen.launch.keeper or not is_keeper_held)
  has_new_exit = seen.run.outcome is :unreported and seen.exit is not :unreported
  if dropped.is_empty() and not has_new_exit and strays == seen.run.descendants { return }

  progress.update(seen.id, latest => {
    latest.record_exit(seen.exit)
    if @leftovers.was_cut_short { latest.report(:failed) }
    latest.remember(strays)
    owners.drop_gone(seen.id, edit latest, dropped)
  })
}
