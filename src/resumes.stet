// Decides whether a run can be resumed, and which of its folders is then TMPDIR.
import io
import ./folders
import ./processes { Place }
import ./progress { Ended }
import ./protocol { Refused }
import ./root { Root }
import ./run_files
import ./runs { Run }
import ./state { database }

// `tmpdir` is a folder's name in the root, and `path` is where that is.
pub data Handover { from: Text, tmpdir: Text, path: Text }

// Refuses unless this run can be resumed. The answer only holds while `StageLock` does.
pub fn plan(id: Str, root: Root, here: Place) -> Handover {
  claim never uses files except [files.read]

  // No run is taken that's still in use, or is being cleaned or removed.
  claim if succeeds {
    result.from == id and any progress.latest(asked) returned some(found) {
      asked == id
        and found.stage is :waiting
        and found.owners.is_empty()
        and why_not(found, here) is none
        and (found.tmpdir is none or found.tmpdir == result.tmpdir)
    }
  }

  run = progress.latest(id) else fail Refused { reason: "there's no such run" }
  if why_not(run, here) is some(reason) { fail Refused { reason } }
  if run_files.has_removal_sign(root, id) {
    fail Refused { reason: "that run's removal has begun" }
  }

  its_folders = database.state().folders_of(id)
  (tmpdir, folder) = its_folders.first_where(
    ((name, _)) => run.tmpdir is none or run.tmpdir == name
  ) else fail Refused { reason: "that run has no folder" }
  path = "{io.real_path(root.path)}/{tmpdir}"
  if not folders.is_in_place(root.path, tmpdir, folder.stamp) {
    fail Refused { reason: "that run's folder {path} is no longer there" }
  }

  Handover { from: id, tmpdir, path }
}

fn why_not(run: Run, here: Place) -> Text? {
  claim (result is none)
    == (run.stage is :waiting
      and run.outcome is not :succeeded
      and (run.place == here or (run.place.host == here.host and run.place.boot != here.boot)))

  if run.place != here and not run.place.was_rebooted(here) {
    return "that run is another machine's"
  }

  if run.stage is not :waiting { return "that run is at {run.stage.name}, and not at waiting" }
  if run.outcome is :succeeded { "that run has succeeded" } else { none }
}

// Drops what's left of a run once its handover has been saved. That stands even if a file stays.
pub fn retire(id: Str, root: Root) {
  claim never uses files except [io.remove]
  claim before io.remove(path, _) {
    path == run_files.log(root, id) or path == run_files.record(root, id)
  }

  Ended.remove(id)
  run_files.remove_log_and_record(root, id) catch e {
    Log.line("{id}: its log or its record stays: {e}")
  }
}
