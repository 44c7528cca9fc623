import server/scenarios { kill, power_loss, run_command }
import ./scene {
  FakeProcesses, open_run, refusal, scratch, settle, stage_of, start_daemon, with_daemon,
}

with scenarios, Processes = FakeProcesses.new()

test "a run lists its owners and its outcome, even after a power cut" {
  with_daemon(() => {
    run = open_run(70)
    Processes.spawn(71)
    expect scratch("share {run} 71") == "" and scratch("done {run}") == ""
    power_loss()
    start_daemon()
    listed = scratch("list")
    expect listed.starts_with("{run} in_use succeeded 2027-")
    expect listed.ends_with("\n  owner 70\n  owner 71")
  })
}

test "a mistaken request is refused with its reason" {
  with_daemon(() => {
    expect refusal("open dock 70") == "process 70 isn't running"
    expect refusal("done dock") == "there's no such run"
    expect run_command("open ../dock 70").exit_code == 2
    expect run_command("open dock 0").exit_code == 2
  })
}

test "a caller whose process numbers aren't the daemon's is refused" {
  with_daemon(() => {
    Processes.callers_are_contained = true
    expect refusal("list") == "the daemon has to run in the same PID namespace as you"
  })
}

test "a second daemon doesn't start, and the first carries on" {
  with_daemon(() => {
    expect run_command("serve").exit_code == 3
    expect stage_of(open_run(70)) == "in_use"
  })
}
