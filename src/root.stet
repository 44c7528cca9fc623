// The folder that the daemon works in. Its own files are in .daemon there.
import error
import file_details
import io
import unix

pub type Root { pub readonly path: Path }

pub fn Root.new(path: Path) -> Root { Root { path } }

pub fn Root.socket(self) -> Path { "{@path}/.daemon/socket" }
pub fn Root.store(self) -> Path { "{@path}/.daemon/state" }

// Where the output of a run's programs goes.
pub fn Root.log(self, run: Str) -> Path { "{@path}/.daemon/{run}.log" }

pub fn Root.record(self, run: Str) -> Path { "{@path}/.daemon/{run}.record" }

// An empty file that shows that a run's removal has begun, if the store couldn't save that.
pub fn Root.removal_sign(self, run: Str) -> Path { "{@path}/.daemon/{run}.removing" }

// Where `scratch run` listens for a moment. It has just the random end of the id, to keep it short.
pub fn Root.meeting_point(self, run: Str) -> Path { "{@path}/.daemon/{run.last_bytes(12)}" }

// Whoever could write in these folders could have the daemon run their commands.
pub fn Root.prepare(self) {
  io.make_folders(@path)
  require_ours(@path)
  io.make_private_folders("{@path}/.daemon")
  require_ours("{@path}/.daemon")
}

fn require_ours(folder: Path) {
  found = file_details.metadata(folder, follow: true) else fail io.error(folder, :missing)
  if found.user != Process.user() or (found.mode & 0o022) != 0 {
    fail error.other("{folder.display()} has to be yours, and nobody else's to write in")
  }
}
