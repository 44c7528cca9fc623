// Marked paths that lead through a disk which stops answering.
import io
import system
import unix
import server/scenarios { set_disk_fault, wait, write_file }
import ./main
import ./processes { Processes }
import ./scene {
  FakeProcesses, add_data, exists, open_run, point, scratch, settle, stage_of, start_daemon,
}

with scenarios, Processes = FakeProcesses.new()

// The simulated disk hangs when a file is opened, and a real one when it's only looked up too.
data HangingLookups {}

HangingLookups is FileInfo {
  fn stat(self, at: system.At, follow: Bool) -> FileInfo.stat {
    if at is :path(path) {
      _ = io.open(path) catch _ {}
    }

    FileInfo.stat(at, follow)
  }

  forward stat_of,
    id_of,
    open_parent,
    read_folder,
    read_names,
    read_link_in,
    disk_space,
    get_attribute,
    read_attributes,
    check_access,
    has_writer_in,
    real_path_of,
    take_cause,
    forget_causes,
    are_new_files_private
}

fn with_share(scene: fn()) {
  scenarios.run(
    () => with FileInfo = HangingLookups {} { main.run_command_line() },
    autostart: false,
    settings: ["SCRATCH_ROOT=/scratch", "serve"],
    () => {
      write_file("/share/notes", "")
      start_daemon()
      scene()
    },
  )
}

test "a marked path whose disk hangs holds up only its own run, until the disk answers" {
  with_share(() => {
    (run, other) = (open_run(70), open_run(71))
    (data, junk, others) = (add_data(run), add_data(run), add_data(other))
    point("/share/best", at: data)
    for command in ["keep /share/best", "done {run}", "done {other}"] { _ = scratch(command) }
    set_disk_fault(:stalled("/share"))
    for owner in [70, 71] { Processes.exit(owner) }
    wait(10s)
    expect not exists(others) and stage_of(other) == "forgotten"
    wait(10m)
    expect exists(junk) and stage_of(run) != "forgotten"

    set_disk_fault(:ok)
    settle()
    expect exists(data) and not exists(junk) and stage_of(run) == "forgotten"
  })
}
