// How far each run that has ended has got. Cleaning goes by this copy in memory, and the store only
// follows it, because cleaning is needed most when the disk is too full to save anything.
//
// If the daemon stops before the store has caught up, the next one repeats some stages.
import semaphore
import server/rules
import ./marks { Mark }
import ./processes { Place }
import ./runs { Run, Stage }
import ./state { database }

// Other changes wait for each, and a row may take 8 KB.
const rows_per_sweep = 2000

pub shared port Ended = EndedRuns { get, at_stage, put, remove }

// A request holds this from when it looks at a run's stage until its change is saved, and whatever
// changes a stage waits for it. So nothing is added to a run behind the back of its cleaning.
pub shared port StageLock = semaphore.Semaphore

pub type EndedRuns { runs: Map<Text, Run> }
  // Nothing is ever cleaned for a run that has an owner.
  claim every _, run in @runs { run.owners.is_empty() }

// Leaves out the runs of other machines and containers, whose helpers can't be seen from here.
pub fn EndedRuns.among(saved: [(Text, Run)], here: Place) -> EndedRuns {
  var ended = EndedRuns { runs: Map() }
  for (id, run) in saved {
    if run.place == here or run.place.was_rebooted(here) { ended.put(id, run) }
  }

  ended
}

fn EndedRuns.get(self, id: Str) -> Run? { @runs.get(id) }

fn EndedRuns.at_stage(self, stage: Stage) -> List<(Text, Run)> {
  claim every entry in result { entry.1.stage == stage and entry.1.owners.is_empty() }
  claim every entry in result { @runs.get(entry.0) == entry.1 }
  claim every id, run in @runs {
    if run.stage == stage { result.any(entry => entry.0 == id) }
  }

  @runs.filter_map((id, run) => if run.stage == stage { (id, run) } else { none })
}

// Leaves out a run that's still in use.
fn EndedRuns.put(edit self, id: Str, run: Run) {
  if run.stage is not :in_use { @runs[id] = run }
}

fn EndedRuns.remove(edit self, id: Str) { @runs.swap_remove(id) }

// Whether this run was among those at this stage, none of which has an owner (see `at_stage`).
pub spec fn was_listed_at(id: Str, stage: Stage) -> Bool {
  any Ended.at_stage(asked) returned listed {
    asked == stage and any entry in listed { entry.0 == id }
  }
}

pub fn latest(id: Str) -> Run? { Ended.get(id) else database.state().runs.get(id) }

// Changes a run. If it has ended, that takes effect even if it can't be saved.
pub fn update(id: Str, change: fn(edit Run)) {
  semaphore.with_permit(StageLock, () => apply(id, change))
}

fn apply(id: Str, change: fn(edit Run)) {
  var run =
    latest(id) else panic("a run is forgotten only after its last stage, or if it's resumed")
  change(edit run)
  Ended.put(id, run)
  database.change(rules.no_caller(), (state, tx) => {
    tx.allow_when_full()
    state.runs.put(id, run)
  }) catch _ {}  // The store logs why.
}

// Takes a run on to the stage after the one whose work is `finished`.
pub fn advance(id: Str, finished: Stage) {
  semaphore.with_permit(StageLock, () => {
    was_resumed = finished is :waiting and latest(id) is none  // while this waited for the lock
    if not was_resumed { apply(id, run => run.advance(finished)) }
  })
}

// Fails if that can't be saved, and the run then stays at its last stage. `routes` has the run's
// marked paths, which pass to any other run whose folders they now lead through.
pub fn forget(id: Str, not_found: [Text], routes: [(Text, List<Mark>)]) {
  database.change(rules.no_caller(), (state, tx) => {
    tx.allow_when_full()
    state.forget(id, not_found)
    for (path, marks) in routes { state.pass_on(path, marks, tx.now) }
  })

  Ended.remove(id)
  sweep()
}

// Drops the marks of forgotten runs. Any that stay, as on a full disk, only keep more than they
// need to, and the next call drops them.
pub fn sweep() {
  while database.state().unswept.size() > 0 {
    database.change(rules.no_caller(), (state, tx) => {
      tx.allow_when_full()
      state.sweep(rows_per_sweep)
    }) catch _ {
      return  // The store logs why.
    }
  }
}
