// Watches the owners of each run, and ends a run once they have all gone.
import server/rules
import ./processes { Identity, Place }
import ./state { State, database }

pub fn check_all(here: Place) {
  for (id, run) in database.state().runs_at(:in_use) {
    gone = run.owners.filter(owner => processes.has_gone(owner, run.place, here))
    if gone.is_empty() { continue }

    database.change(rules.no_caller(), (state, tx) => {
      tx.allow_when_full()
      var latest = state.runs.get(id) else return
      if latest.stage is not :in_use { return }
      latest.drop_owners(gone, tx.now)
      if latest.owners.is_empty() { tx.log_after_commit("{id}: its last owner has gone") }
      state.runs.put(id, latest)
    })
  }
}
