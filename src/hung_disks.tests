// Marked paths that lead through a disk which stops answering.
import io
import system
import unix
import server/scenarios { checkpoint, set_disk_fault, start_command, wait, write_file }
import ./main
import ./processes { Processes }
import ./scene {
  FakeProcesses, add_data, exists, folder_of, open_run, point, rename, scratch, set_free_bytes,
  settle, stage_of, start_daemon, succeed,
}

with scenarios, Processes = FakeProcesses.new()

// The simulated disk hangs when a file is opened, and a real one when it's only looked up too. A
// real one may still answer for its top, from a cache.
data HangingLookups { is_top_cached: Bool }

HangingLookups is FileInfo {
  fn stat(self, at: system.At, follow: Bool) -> FileInfo.stat {
    prefix = if @is_top_cached { "/share/" } else { "/share" }
    if at is :path(path) and "{path.display()}".starts_with(prefix) {
      Log.line("asked the share")
      _ = io.open("/share") catch _ {}
    }

    FileInfo.stat(at, follow)
  }

  forward stat_of,
    id_of,
    open_parent,
    read_folder,
    read_names,
    read_link_in,
    disk_space,
    get_attribute,
    read_attributes,
    check_access,
    has_writer_in,
    real_path_of,
    take_cause,
    forget_causes,
    are_new_files_private
}

fn with_share(is_top_cached: Bool, scene: fn()) {
  scenarios.run(
    () => with FileInfo = HangingLookups { is_top_cached } { main.run_command_line() },
    autostart: false,
    settings: ["SCRATCH_ROOT=/scratch", "serve"],
    () => {
      write_file("/share/notes", "")
      start_daemon()
      scene()
    },
  )
}

test "a marked path whose disk hangs holds up only its own run, until the disk answers" {
  with_share(each(false, true), () => {
    (run, other) = (open_run(70), open_run(71))
    (data, junk, others) = (add_data(run), add_data(run), add_data(other))
    point("/share/best", at: data)
    for command in ["keep /share/best", "done {run}", "done {other}"] { _ = scratch(command) }
    set_disk_fault(:stalled("/share"))
    for owner in [70, 71] { Processes.exit(owner) }
    wait(10s)
    expect not exists(others) and stage_of(other) == "forgotten"
    wait(10m)
    expect exists(junk) and stage_of(run) != "forgotten"

    set_disk_fault(:ok)
    settle()
    expect exists(data) and not exists(junk) and stage_of(run) == "forgotten"
  })
}

// How a run comes to need the disk at /share.
type Way = marked_path | marked_link | link_in_kept_folder | being_marked

// Makes a folder whose `data` is kept that way, beside a kept `results`, and returns the folder.
fn lead_through_share(run: Str, way: Way) -> Text {
  top = folder_of(add_data(run))
  write_file("{top}/results/model", "model")
  point("/share/{run}", at: "{top}/data")
  point("{top}/{if way is :link_in_kept_folder { "results/" } else { "" }}best", at: "/share/{run}")
  if way is :marked_path { _ = scratch("keep /share/{run}") }
  if way is :marked_link { _ = scratch("keep {top}/best") }
  _ = scratch("keep {top}/results")
  top
}

test "however a disk that hangs is reached, it holds up no other run, and nothing marked is lost" {
  set_time_limit(120s)
  is_top_cached = each(false, true)
  with_share(is_top_cached, () => {
    (way, count, has_succeeded) = (each(Way.all), each(1, 20), each(false, true))
    Processes.spawn(70)
    runs = List.filled_by(count, _ => scratch("open stuck 70"))
    tops = runs.map(run => lead_through_share(run, way))
    for run in runs { _ = scratch("done {run}") }

    // One of their other marked links, whose disk answers, now leads to a file of the other run's.
    other = open_run(71)
    (junk, wanted) = (add_data(other), add_data(other))
    _ = scratch("keep {tops[0]}/latest")
    point("{tops[0]}/latest", at: wanted)
    if has_succeeded { _ = scratch("done {other}") }

    set_disk_fault(:stalled("/share"))
    if way is :being_marked {
      for run in runs { _ = start_command("keep /share/{run}") }
    } else {
      Processes.exit(70)
    }

    wait(1s)
    Processes.exit(71)
    if not has_succeeded { set_free_bytes(50_000_000) }
    wait(12s)

    // Only a run's own search comes to such a link, and each finds a new place that hangs.
    if way is :link_in_kept_folder and is_top_cached { wait(count * 3s) }
    expect not exists(junk) and exists(wanted) and stage_of(other) == "forgotten"
    expect runs.all(run => stage_of(run) != "forgotten")

    for top in tops { rename("{top}/results", "{top}/final") }
    set_disk_fault(:ok)
    settle()
    Processes.exit(70)
    settle()
    expect scratch("list") == ""
    expect tops.all(top => exists("{top}/data") and exists("{top}/final/model"))
  })
}

test "a disk that hangs is asked no more often as time goes by" {
  with_share(false, () => {
    run = open_run(70)
    _ = lead_through_share(run, :marked_link)
    _ = scratch("done {run}")
    began = checkpoint()
    set_disk_fault(:stalled("/share"))
    Processes.exit(70)
    wait(10s)
    expect began.was_logged("asked the share")
    later = checkpoint()
    for _ in 0..5 {
      other = open_run(71)
      succeed(other, 71)
      wait(2m)
    }

    expect not later.was_logged("asked the share")
  })
}

test "a run waits if another's marked path now passes through it to a disk that hangs" {
  with_share(false, () => {
    (marking, passed) = (open_run(70), open_run(71))
    (near, far, junk) = (add_data(marking), add_data(passed), add_data(passed))
    _ = scratch("keep {near}.best")
    point("{near}.best", at: "{far}.link")
    point("{far}.link", at: "/share/best")
    point("/share/best", at: far)
    _ = scratch("done {passed}")
    set_disk_fault(:stalled("/share"))
    Processes.exit(71)
    wait(1m)
    expect exists(junk)
    set_disk_fault(:ok)
    settle()
    expect exists(far) and not exists(junk)
  })
}

test "a mount that hangs inside a kept folder holds up only its own run" {
  with_share(false, () => {
    (run, other) = (open_run(70), open_run(71))
    (data, others) = (add_data(run), add_data(other))
    write_file("{data}.d/mount/file", "")
    for command in ["keep {data}.d", "done {run}", "done {other}"] { _ = scratch(command) }
    set_disk_fault(:stalled("{data}.d/mount"))
    for owner in [70, 71] { Processes.exit(owner) }
    wait(10s)
    expect exists(data) and not exists(others)
    set_disk_fault(:ok)
    settle()
    expect not exists(data)
  })
}

test "the daemon stops while a disk hangs, and the next one finishes the removal" {
  with_share(false, () => {
    run = open_run(70)
    top = lead_through_share(run, each(Way.marked_path, Way.link_in_kept_folder))
    _ = scratch("done {run}")
    set_disk_fault(:stalled("/share"))
    Processes.exit(70)
    wait(each(4s, 10s))
    began = checkpoint()
    scenarios.send_sigterm()
    wait(5s)
    expect began.exit_codes() == [0]

    start_daemon()
    set_disk_fault(:ok)
    settle()
    expect stage_of(run) == "forgotten" and exists("{top}/data")
  })
}
