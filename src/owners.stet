// Watches the owners of each run, and ends a run once they have all gone. Those of `scratch run`
// are left to launches.stet.
import ./processes { Identity, Place }
import ./progress
import ./runs { Run }
import ./state { database }

pub fn check_all(here: Place) {
  // Only an owner that was found to have gone is dropped.
  claim before Run.drop_owners(_, dropped, _) {
    every owner in dropped { processes.has_gone(process: owner) returned true }
  }

  for id in database.state().runs.all().keys() {
    run = progress.latest(id) else continue
    if run.stage is not :in_use or run.launch is not none { continue }

    gone = run.owners.filter(owner => processes.has_gone(owner, run.place, here))
    if not gone.is_empty() {
      progress.update(id, latest => drop_gone(id, edit latest, gone))
    }
  }
}

// Ends the run if these were its last owners.
pub fn drop_gone(id: Str, edit run: Run, gone: [Identity]) {
  // A run's end is dated by the clock as it's recorded, so the time that it was in use never counts
  // against its grace period.
  claim run.stage is :in_use or any Clock.now returned time { run.since == time }

  run.drop_owners(gone, Clock.now())
  if run.owners.is_empty() { Log.line("{id}: its last owner has gone") }
}
