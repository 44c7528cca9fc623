// The folder that the daemon works in. Its own files are in .daemon there, and so are those that
// run_files.stet lists for each run.
import error
import file_details
import io
import unix

pub type Root { pub readonly path: Path }

pub fn Root.new(path: Path) -> Root { Root { path } }

pub fn Root.socket(self) -> Path { "{@path}/.daemon/socket" }
pub fn Root.store(self) -> Path { "{@path}/.daemon/state" }

// Whoever could write in these folders could have the daemon run their commands.
pub fn Root.prepare(self) {
  io.make_folders(@path)
  require_ours(@path)
  io.make_private_folders("{@path}/.daemon")
  require_ours("{@path}/.daemon")
}

fn require_ours(folder: Path) {
  found = file_details.metadata(folder, follow: true) else fail io.error(folder, :missing)
  if found.user != Process.user() or (found.mode & 0o022) != 0 {
    fail error.other("{folder.display()} has to be yours, and nobody else's to write in")
  }
}
