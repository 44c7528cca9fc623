// The files that a run may have in .daemon, and when each of them goes.
import io
import ./root { Root }

// Where the output of a run's helpers and cleanup commands goes.
pub fn log(root: Root, id: Str) -> Path { "{root.path}/.daemon/{id}.log" }

// Only a run of `scratch run` has one. records.stet says what's in it.
pub fn record(root: Root, id: Str) -> Path { "{root.path}/.daemon/{id}.record" }

// Where `scratch run` listens for a moment as it starts, and which it then removes. It has just the
// random end of the id, to keep it short.
pub fn meeting_point(root: Root, id: Str) -> Path { "{root.path}/.daemon/{id.last_bytes(12)}" }

// These two go with a run's folders, or as those pass to a run that resumes it.
pub fn remove_log_and_record(root: Root, id: Str) {
  claim never uses files except [io.remove]
  claim before io.remove(path, _) { path == log(root, id) or path == record(root, id) }

  io.remove(log(root, id))
  io.remove(record(root, id))
}

// An empty file that shows that a run's removal has begun, if the store couldn't save that. Without
// it, the next daemon could find the run waiting, and let it be resumed with files missing.
fn removal_sign(root: Root, id: Str) -> Path { "{root.path}/.daemon/{id}.removing" }

pub fn has_removal_sign(root: Root, id: Str) -> Bool { io.exists(removal_sign(root, id)) }

// Call this before the run's folders are touched. An empty file can often be made when nothing can
// be written, and the removal has to go on even if it can't.
pub fn make_removal_sign(root: Root, id: Str) {
  claim never uses files except [io.open_to_write]
  claim before io.open_to_write(path, _, _) { path == removal_sign(root, id) }

  _ = io.open_to_write(removal_sign(root, id)) catch e {
    Log.line("{id}: a restart may forget that its removal has begun: {e}")
  }
}

// Call this once the run has been forgotten.
pub fn drop_removal_sign(root: Root, id: Str) {
  claim never uses files except [io.remove]
  claim before io.remove(path, _) { path == removal_sign(root, id) }

  io.remove(removal_sign(root, id), durable: false) catch e { Log.line("{id}: {e}") }
}
