// All that the daemon remembers. It's saved, so a restart carries on where the daemon stopped.
import server/saved_state
import server/store
import ./runs { Run, Stage }

pub data State { runs: store.Table<Text, Run, store.InMemory, RunIndexes> = store.Table() }

pub State is store.Tables
pub const database = saved_state.Database<State>.new()

pub data RunIndexes { stage: store.Index<Text> }

pub RunIndexes is store.Indexes<Text, Run> {
  fn add_keys(edit self, _id: Text, run: Run) { @stage.add(run.stage.name) }
}

pub State is saved_state.Stored {
  fn rules(before: State, after: State, edit tx: saved_state.Tx) {
    in_order =
      after.runs.all_changes(before.runs, (_, was, now) => may_follow(was?.stage, now?.stage))
    kept_in_order = tx.keeps_rule("a run skips no stage, and never goes back", in_order)
    proved require kept_in_order
  }
}

// None stands for a run that isn't known yet, or has been forgotten.
fn may_follow(earlier: Stage?, later: Stage?) -> Bool {
  match (earlier, later) {
    (some(from), some(to)) => Int(to) - Int(from) is 0 | 1
    (none, _) => later == :in_use
    (_, none) => earlier == :removing
  }
}

pub fn State.runs_at(self, stage: Stage) -> List<(Text, Run)> {
  @runs.all_with_key(it => it.stage, stage.name).to_list()
}
