// The daemon's side of `scratch run --resume`. test/resume.py has real processes.
import exec { Script }
import sim
import tasks
import server/scenarios {
  kill, main_host, move_clock, power_loss, run_command, set_disk_fault, wait, write_file,
}
import ./processes { Pid, Processes }
import ./records { Fact }
import ./scene {
  FakeProcesses, Launched, add_data, exists, folder_of, note, open_run, point, rename, scratch,
  send_launch, set_free_bytes, settle, stage_of, start_daemon, with_daemon,
}

with scenarios, Processes = FakeProcesses.new()

// Each attempt at the analysis has a number, which gives its id and its processes.
type Attempt = Int where 0 <= it <= 9

fn id_of(attempt: Attempt) -> Text { "dock-00000000000{attempt}" }
fn pids_of(attempt: Attempt) -> [Pid; 3] { [100 + attempt, 110 + attempt, 120 + attempt] }

fn launch(attempt: Attempt, resume: Text? = none) -> Launched {
  for pid in pids_of(attempt) { Processes.spawn(pid) }
  [command, keeper, caller] = pids_of(attempt)
  send_launch(protocol.Launch { run: id_of(attempt), command, keeper, caller, resume })
}

fn end(attempt: Attempt, fact: Fact) {
  for noted in [fact, :emptied] { note(id_of(attempt), noted) }
  for pid in pids_of(attempt) { Processes.exit(pid) }
  settle()
}

// Returns a run from `open` that's waiting, and a file in its folder.
fn failed_run() -> (Text, Text) {
  run = open_run(70)
  data = add_data(run)
  Processes.exit(70)
  settle()
  (run, data)
}

// Each folder that's listed, with its run.
fn holders() -> List<(Text, Text)> {
  var run = "", found = List<(Text, Text)>()
  for line in scratch("list").lines() {
    if not line.starts_with(" ") { run = line.cut(' ').0 }
    if line.strip_prefix("  folder ") is some(folder) { found.push((folder, run)) }
  }

  found
}

test "a resumed run has the folders, TMPDIR and marks, and no cleanup command is run again" {
  with_daemon(() => {
    Exec.register("release", Script {})
    first = id_of(0)
    _ = launch(0)
    [m, a, z] = ["m", "a", "z"].map(name => scratch("folder {first} {name}")) else panic("it's 3")
    for folder in [m, a, z] { write_file("{folder}/data", "data") }
    for command in ["cleanup {first} release", "keep {z}/data"] { _ = scratch(command) }
    (other, other_data) = failed_run()
    end(0, :failed)
    power_loss()
    Processes.boot = each("monday", "tuesday")
    start_daemon()

    expect launch(1, resume: first) == :accepted(m)
    expect holders() == [(folder_of(other_data), other)] + [a, m, z].map(it => (it, id_of(1)))
    expect stage_of(first) == "forgotten" and stage_of(id_of(1)) == "in_use"
    expect not ["log", "record"].any(kind => exists("/scratch/.daemon/{first}.{kind}"))
    end(1, :failed)
    expect launch(2, resume: id_of(1)) == :accepted(m)
    expect [m, a, z].all(folder => exists("{folder}/data"))

    end(2, :succeeded)
    expect [m, a, z].map(folder => exists("{folder}/data")) == [false, false, true]
    expect holders() == [(folder_of(other_data), other)]
    expect Exec.calls.count(words => words.has("release")) == 1
  })
}

test "a run from open gives its first listed folder as TMPDIR, which then stays that" {
  with_daemon(() => {
    run = open_run(70)
    _ = scratch("folder {run} z")
    first = scratch("folder {run} m")
    Processes.exit(70)
    settle()
    expect launch(1, resume: run) == :accepted(first)
    _ = scratch("folder {id_of(1)} a")
    end(1, :failed)
    expect launch(2, resume: id_of(1)) == :accepted(first)
  })
}

test "the old grace period doesn't touch a resumed run's folders, and they get a whole new one" {
  with_daemon(() => {
    (run, data) = failed_run()
    move_clock(23h)
    _ = launch(1, resume: run)
    move_clock(100h)
    settle()
    end(1, :failed)
    move_clock(24h - 1m)
    settle()
    expect exists(data) and scratch("list").starts_with("{id_of(1)} waiting failed ")
    move_clock(1m)
    settle()
    expect not exists(data) and scratch("list") == ""
  })
}

fn expect_refusal(run: Str, reason: Str) {
  listed = scratch("list")
  expect launch(9, resume: run) == :refused(reason)
  expect scratch("list") == listed and not exists("/scratch/.daemon/{id_of(9)}.record")
}

test "a run at any other stage is refused" {
  with_daemon(() => {
    Exec.register("hung", Script { steps: [:sleep(100h)] })
    Processes.ignored_signals = [:term, :kill]
    run = open_run(70)
    folder = folder_of(add_data(run))
    stage = each("in_use", "stopping", "cleaning", "removing")
    if stage == "stopping" { _ = scratch("helper {run} hung") }
    if stage == "cleaning" { _ = scratch("cleanup {run} hung") }
    if stage != "in_use" { Processes.exit(70) }
    settle()
    if stage == "removing" {
      main_host().edit_disk(disk => disk.denied = [folder])
      move_clock(24h)
      settle()
    }

    expect_refusal(run, "that run is at {stage}, and not at waiting")
  })
}

test "a run that has succeeded is refused, even while it waits for its turn" {
  here = Place { host: "lab", boot: "monday", init_started: 1 }
  owner = processes.Identity { pid: 70, started: 1 }
  var run = Run.new(owner, here, Moment.epoch())
  run.report(:succeeded)
  run.drop_owners([owner], Moment.epoch())
  for stage in [runs.Stage.stopping, :cleaning] { run.advance(stage) }
  expect why_not(run, here) == "that run has succeeded"
}

test "a run that's unknown, resumed already, without a folder or another machine's is refused" {
  with_daemon(() => {
    bare = open_run(71)
    Processes.exit(71)
    ((resumed, _), (foreign, _)) = (failed_run(), failed_run())
    _ = launch(1, resume: resumed)
    for id in ["", "../state", id_of(9), resumed] { expect_refusal(id, "there's no such run") }
    expect_refusal(bare, "that run has no folder")

    kill()
    Processes.host = "other"
    start_daemon()
    expect_refusal(foreign, "that run is another machine's")
  })
}

test "a run is refused if its TMPDIR has gone or been replaced, but not if another folder has" {
  with_daemon(() => {
    _ = launch(0)
    (tmpdir, other) = (scratch("folder {id_of(0)} m"), scratch("folder {id_of(0)} a"))
    end(0, :failed)
    gone = each(tmpdir, other)
    rename(gone, "/scratch/moved")
    match each("nothing", "folder", "file", "link") {
      "folder" => write_file("{gone}/data", "someone else's")
      "file" => write_file(gone, "someone else's")
      "link" => point(gone, at: "/scratch/moved")
      else => {}
    }

    if gone == tmpdir {
      expect_refusal(id_of(0), "that run's folder {tmpdir} is no longer there")
    } else {
      expect launch(1, resume: id_of(0)) == :accepted(tmpdir)
    }
  })
}

test "a resumed run whose command never started has failed, and can be resumed in turn" {
  with_daemon(() => {
    (run, data) = failed_run()
    _ = launch(1, resume: run)
    end(1, :unstarted)
    expect scratch("list").starts_with("{id_of(1)} waiting failed ") and exists(data)
    expect launch(2, resume: id_of(1)) == :accepted(folder_of(data))
  })
}

test "of several that resume a run as its grace period ends, at most one gets it, and whole" {
  with_daemon(() => {
    (run, data) = failed_run()
    is_due = each(false, true)
    set_disk_fault(:slow(300ms))
    replies = simulate(only: [], () => {
      if is_due { move_clock(24h - 7s) }
      wait(Sim.below(5000) * 1ms)
      tasks.map_index(3, at => launch(Attempt(at), resume: run))
    })

    wait(20s)
    if replies.find(:accepted(folder_of(data))) is some(winner) {
      expect replies.count(reply => reply == :refused("there's no such run")) == 2
      expect holders() == [(folder_of(data), id_of(Attempt(winner)))] and exists(data)
    } else {
      expect is_due and scratch("list") == "" and not exists(data)
    }
  })
}

test "a run that's chosen for removal while its handover is being saved isn't removed" {
  with_daemon(() => {
    (run, data) = failed_run()
    set_disk_fault(:slow(2s))
    (reply, _) = tasks.all(
      () => launch(1, resume: run),
      () => {
        wait(1s)
        move_clock(24h)
      },
    )

    wait(20s)
    expect reply == :accepted(folder_of(data))
    expect holders() == [(folder_of(data), id_of(1))] and exists(data)
  })
}

test "a mark that's being followed as its run is resumed is accepted, and holds" {
  with_daemon(() => {
    (run, data) = failed_run()
    set_disk_fault(:stalled(data))
    (kept, _) = tasks.all(
      () => run_command("keep {data}"),
      () => {
        wait(1s)
        expect launch(1, resume: run) == :accepted(folder_of(data))
        set_disk_fault(:ok)
      },
    )

    end(1, :succeeded)
    expect kept.exit_code == 0 and scratch("list") == "" and exists(data)
  })
}

// Returns a run that's waiting, and a file in each of its two folders.
fn failed_run_with_two_folders() -> (Text, List<Text>) {
  run = open_run(70)
  files = [add_data(run), add_data(run)].sorted()
  Processes.exit(70)
  settle()
  (run, files)
}

fn resume_twice(run: Str) -> [Launched; 2] { [launch(1, resume: run), launch(2, resume: run)] }

fn check_one_holder(files: [Text], replies: [Launched]) {
  if not scenarios.program_is_running() { start_daemon() }
  settle()

  // A full disk cuts the grace period short, if nobody has resumed the run by then.
  was_full =
    FileInfo.disk_space.calls.any(call => call.result is :ok(space) and space.available == 0)
  if was_full and scratch("list") == "" {
    expect not replies.any(reply => reply is :accepted(_)) and not files.any(file => exists(file))
    return
  }

  holder = holders().first()?.1 else panic("no run has them")
  expect holders() == files.map(file => (folder_of(file), holder))
  expect scratch("list").count("dock-") == 1 and files.all(file => exists(file))
  for at, reply in replies {
    if reply == :accepted(folder_of(files[0])) { expect holder == id_of(Attempt(at + 1)) }
  }

  for attempt in [1, 2] { end(attempt, :failed) }
  move_clock(24h)
  settle()
  expect scratch("list") == "" and not files.any(file => exists(file))
}

test "whatever fails during a resume, one run has all the folders, and they go in the end" {
  with_daemon(() => {
    (run, files) = failed_run_with_two_folders()
    check_one_holder(files, simulate(() => resume_twice(run)))
  })
}

test "a run whose resume is refused on a full disk goes early, like any other that failed" {
  with_daemon(() => {
    (run, files) = failed_run_with_two_folders()
    faults = "disk_full(write, 1), lost_request(Processes.shares_numbers, 1)"
    check_one_holder(files, simulate(replay: faults, () => resume_twice(run)))
  })
}

test "a run whose removal began while nothing could be saved is refused after a restart" {
  with_daemon(() => {
    is_launched = each(false, true)
    if is_launched { _ = launch(0) }
    run = if is_launched { id_of(0) } else { open_run(70) }
    data = add_data(run)
    _ = scratch("keep {folder_of(data)}/best")
    write_file("{folder_of(data)}/best", "This stops the folder itself from going.")
    if is_launched { end(0, :failed) } else { Processes.exit(70) }
    settle()

    set_disk_fault(:full)
    set_free_bytes(0)
    wait(20s)
    expect not exists(data)
    kill()
    set_disk_fault(:ok)
    set_free_bytes(1_000_000_000)
    start_daemon()
    settle()
    expect_refusal(run, "that run's removal has begun")
    move_clock(24h)
    settle()
    expect scratch("list") == "" and not exists("/scratch/.daemon/{run}.removing")
  })
}
