// Watches the runs of `scratch run`. Among such a run's owners, its keeper stands for all that
// descends from its command.
import ./processes { Identity, Place, Processes }
import ./progress
import ./records
import ./root { Root }
import ./runs { Launch, Outcome, Run }
import ./state { database }

// What was found of a run. `gone` has those of its owners that have gone.
data Seen { gone: List<Identity>, exit: Outcome }

fn see(id: Str, run: Run, launch: Launch, root: Root, here: Place) -> Seen {
  gone = run.owners.filter(owner => processes.has_gone(owner, run.place, here))
  has_witness = [launch.command, launch.keeper, launch.caller].any(
    process => not processes.has_gone(process, run.place, here)
  )

  // This comes last, so it has all that those which have gone will ever note.
  noted = records.outcome_of(records.read(root, id))
  Seen { gone, exit: if noted is :unreported and not has_witness { :failed } else { noted } }
}

pub type Watcher { root: Root, here: Place }

pub fn Watcher.new(root: Root, here: Place) -> Watcher { Watcher { root, here } }

pub fn Watcher.step(edit self) {
  for id in database.state().runs.all().keys() {
    run = progress.latest(id) else continue
    launch = run.launch else continue
    if run.stage is :in_use { @check(id, run, launch) }
  }
}

fn Watcher.check(edit self, id: Str, run: Run, launch: Launch) {
  seen = see(id, run, launch, @root, @here)

  // While either is paused, the exit may not be noted, and the run can't end.
  if run.place == @here and processes.has_gone(launch.command, run.place, @here) {
    for process in [launch.keeper, launch.caller] {
      if processes.is_paused(process) { Processes.signal(process, :cont) }
    }
  }

  // If the keeper was killed, `scratch run` may yet note the exit.
  is_held = seen.exit is :unreported and run.outcome is :unreported
  dropped = seen.gone.filter(owner => owner != launch.keeper or not is_held)
  has_news = run.outcome is :unreported and seen.exit is not :unreported
  if dropped.is_empty() and not has_news { return }

  progress.update(id, latest => {
    latest.record_exit(seen.exit)
    latest.drop_owners(dropped, Clock.now())
    if latest.owners.is_empty() { Log.line("{id}: its last owner has gone") }
  })
}

// The owners and the outcome for `list`, which may come just after the command's exit.
pub fn as_listed(id: Str, run: Run, root: Root, here: Place) -> (List<Identity>, Outcome) {
  launch = run.launch else return (run.owners, run.outcome)
  if run.stage is not :in_use { return (run.owners, run.outcome) }

  seen = see(id, run, launch, root, here)
  named = run.owners.filter(owner => owner != launch.keeper and not seen.gone.has(owner))
  (named, if run.outcome is :unreported { seen.exit } else { run.outcome })
}
