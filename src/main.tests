import exec { Script }
import file_details
import sockets
import server/scenarios { kill, power_loss, run_command }
import ./scene {
  FakeProcesses, open_run, refusal, scratch, settle, stage_of, start_daemon, start_helper,
  with_daemon,
}

with scenarios, Processes = FakeProcesses.new()

test "a run lists its owners and its outcome, even after a power cut" {
  with_daemon(() => {
    run = open_run(70)
    Processes.spawn(71)
    expect scratch("share {run} 71") == "" and scratch("done {run}") == ""
    power_loss()
    start_daemon()
    listed = scratch("list")
    expect listed.starts_with("{run} in_use succeeded 2027-")
    expect listed.ends_with("\n  owner 70\n  owner 71")
  })
}

test "runs are listed by when they were opened or ended, and each one's lines in a set order" {
  with_daemon(() => {
    Exec.register("release", Script {})
    for owner in [70, 71] { Processes.spawn(owner) }
    (first, second) = (scratch("open z 70"), scratch("open a 71"))
    (folder, helper) = (scratch("folder {first} poses"), start_helper(first))
    for _ in 0..2 { _ = scratch("cleanup {first} release") }
    _ = scratch("keep {folder}/best")
    expect listed_lines() == [
      first,
      "  owner 70",
      "  helper {helper}",
      "  cleanups 2",
      "  folder {folder}",
      "  kept {folder}/best",
      second,
      "  owner 71",
    ]

    Processes.exit(70)
    settle()
    expect stage_of(first) == "waiting"
    expect listed_lines().filter(line => not line.starts_with(" ")) == [second, first]
  })
}

// What `list` prints, with each heading cut down to its run's id.
fn listed_lines() -> List<Text> {
  scratch("list")
    .lines()
    .map(line => Text(if line.starts_with(" ") { line } else { line.cut(' ').0 }))
}

test "a mistaken request is refused with its reason" {
  with_daemon(() => {
    expect refusal("open dock 70") == "process 70 isn't running"
    expect refusal("done dock") == "there's no such run"
    expect run_command("open ../dock 70").exit_code == 2
    expect run_command("open dock 0").exit_code == 2
  })
}

test "a missing command is mistyped, and changes nothing" {
  with_daemon(() => {
    run = open_run(70)
    listed = scratch("list")
    result = run_command(each("run a", "helper {run}", "cleanup {run}") + each("", " --"))
    expect result.exit_code == 2 and result.stderr.contains("a command is needed")
    expect scratch("list") == listed
  })
}

test "a caller whose process numbers aren't the daemon's is refused" {
  with_daemon(() => {
    Processes.callers_are_contained = true
    expect refusal("list") == "the daemon has to run in the same PID namespace as you"
  })
}

test "a second daemon doesn't start, and the first carries on" {
  with_daemon(() => {
    expect run_command("serve").exit_code == 3
    expect stage_of(open_run(70)) == "in_use"
  })
}

test "the daemon doesn't start in a folder that others can write in" {
  with_daemon(() => {
    kill()
    folder: Path = if each(true, false) { "/scratch" } else { "/scratch/.daemon" }
    scenarios.main_host()
      .run_function(() => file_details.chmod(folder, 0o770) catch e { panic("{e}") })
    expect refusal("serve").ends_with("has to be yours, and nobody else's to write in")
  })
}

test "the daemon doesn't start without a /proc of its own" {
  with_daemon(() => {
    kill()
    Processes.here.answer_next(:unknown)
    expect refusal("serve") == "/proc doesn't show this process"
  })
}

test "the daemon and its client each refuse another user" {
  with_daemon(() => {
    for user in each([0, 1000], [1000, 0]) {
      Sockets.peer_credentials.answer_next(:known(sockets.Credentials {
        process: 70,
        user,
        group: 0,
      }))
    }

    expect refusal("list") == "this daemon is another user's"
  })
}
