// All that the daemon remembers. It's saved, so a restart carries on where the daemon stopped.
import server/rules
import server/saved_state
import server/store
import ./folders { Stamp }
import ./runs { Run, Stage }

pub data State {
  runs: store.Table<Text, Run, store.InMemory, RunIndexes> = store.Table(),
  // A folder's key is its name in the root.
  folders: store.Table<Text, Folder, store.InMemory, FolderIndexes> = store.Table(),
}

pub data Folder { run: Text, stamp: Stamp }

pub State is store.Tables
pub const database = saved_state.Database<State>.new()

pub data RunIndexes { stage: store.Index<Text> }

pub RunIndexes is store.Indexes<Text, Run> {
  fn add_keys(edit self, _id: Text, run: Run) { @stage.add(run.stage.name) }
}

pub data FolderIndexes { run: store.Index<Text> }

pub FolderIndexes is store.Indexes<Text, Folder> {
  fn add_keys(edit self, _name: Text, folder: Folder) { @run.add(folder.run) }
}

pub State is saved_state.Stored {
  fn rules(before: State, after: State, edit tx: saved_state.Tx) {
    in_order =
      after.runs.all_changes(before.runs, (_, was, now) => may_follow(was?.stage, now?.stage))
    kept_in_order = tx.keeps_rule("a run skips no stage, and never goes back", in_order)
    proved require kept_in_order
  }
}

// None stands for a run that isn't known yet, or has been forgotten.
fn may_follow(earlier: Stage?, later: Stage?) -> Bool {
  match (earlier, later) {
    (some(from), some(to)) => Int(to) - Int(from) is 0 | 1
    (none, _) => later == :in_use
    (_, none) => earlier == :removing
  }
}

pub fn State.runs_at(self, stage: Stage) -> List<(Text, Run)> {
  @runs.all_with_key(it => it.stage, stage.name).to_list()
}

pub fn State.folders_of(self, id: Str) -> List<(Text, Folder)> {
  @folders.all_with_key(it => it.run, id).to_list()
}

pub fn State.forget(edit self, id: Str) {
  for (name, _) in @folders_of(id) { @folders.remove(name) }
  @runs.remove(id)
}

// Saves that a run which has ended is at its next stage.
pub fn advance(id: Str, stage: Stage) {
  database.change(rules.no_caller(), (state, tx) => {
    tx.allow_when_full()
    var run = state.runs.get(id) else panic("a run is forgotten only after its last stage")
    if not may_follow(run.stage, stage) { panic("each stage has one task that ends it") }
    run.advance_to(stage)
    state.runs.put(id, run)
  })
}
