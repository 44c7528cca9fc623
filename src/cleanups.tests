import exec { Script }
import net
import tasks
import server/scenarios { kill, main_host, send_sigterm, set_disk_fault, wait }
import ./processes { Processes }
import ./scene {
  FakeProcesses, add_data, daemon_root, exists, open_run, scratch, settle, stage_of, start_daemon,
  with_daemon,
}

with scenarios, Processes = FakeProcesses.new()

// Opens a run that succeeds, with these cleanup commands.
fn run_with(owner: processes.Pid, commands: [Str]) -> Text {
  Exec.register("quick", Script {})
  Exec.register("slow", Script { steps: [:sleep(20s)] })
  Exec.register("broken", Script { code: 3 })
  Exec.register("garbage", Script { runnable: false })
  Exec.register("hung", Script { steps: [:sleep(100h)], ignores_signals: true })
  run = open_run(owner)
  for command in commands { _ = scratch("cleanup {run} {command}") }
  _ = scratch("done {run}")
  run
}

fn started() -> List<Text> { Exec.calls.map(words => words.join(" ")) }

test "commands run newest first, after the helpers have stopped and before the folders go" {
  with_daemon(() => {
    run = run_with(70, ["slow", "quick 2"])
    data = add_data(run)
    _ = scratch("helper {run} quick helper")
    guardian = "/proc/self/exe guardian"
    Processes.ignored_signals = [:term]
    Processes.exit(70)
    wait(9s)
    expect started() == [guardian, "quick helper"]
    wait(10s)
    expect started() == [guardian, "quick helper", "quick 2", "slow"] and exists(data)
    wait(20s)
    expect started().size == 4 and not exists(data)
  })
}

test "after a command fails, the rest still run, and the folders get a grace period" {
  with_daemon(() => {
    failing = each("broken", "garbage")
    run = run_with(70, ["quick", failing])
    Processes.exit(70)
    settle()
    expect started() == [failing, "quick"] and scratch("list").contains("{run} waiting failed")
  })
}

test "a command that hangs holds up no other run, and is given up on" {
  with_daemon(() => {
    (stuck, other) = (run_with(70, ["hung"]), run_with(71, ["quick"]))
    for owner in [70, 71] {
      Processes.exit(owner)
      settle()
    }

    expect stage_of(stuck) == "cleaning" and stage_of(other) == "forgotten"
    wait(62m)
    expect stage_of(stuck) == "waiting"
  })
}

test "a restart repeats only the command that it interrupted" {
  with_daemon(() => {
    run = run_with(70, ["quick 1", "slow", "quick 3"])
    Processes.exit(70)
    settle()
    if each(true, false) { kill() } else { send_sigterm() }
    start_daemon()
    wait(30s)
    expect started() == ["quick 3", "slow", "slow", "quick 1"] and stage_of(run) == "forgotten"
  })
}

// A caller that's in the middle of a request keeps the daemon going for over three seconds.
fn stop_daemon(is_held_up: Bool) {
  if not is_held_up { return send_sigterm() }
  _ = tasks.all(
    () => main_host().run_function(() => {
      connection = net.connect_at(daemon_root().socket()) catch e { panic("{e}") }
      _ = Net.write(connection, "\{")
      _ = tasks.sleep(5s)
    }),
    () => {
      wait(10ms)
      send_sigterm()
    },
  )
}

test "a command is run again just if it's cut short, or fails within a second of the stop" {
  set_time_limit(120s)
  with_daemon(() => {
    Exec.register("copy", Script { steps: [:sleep(3s)], code: 20 })
    run = run_with(70, ["quick", "copy"])
    data = add_data(run)
    Processes.exit(70)
    while started().is_empty() { wait(20ms) }

    // The stop comes at each fifth of a second around the failure, but not on the limit itself.
    (after_failure, is_held_up) = (each(-12..12) * 200ms + 100ms, each(false, true))
    wait(3s + after_failure)
    stop_daemon(is_held_up)
    Exec.register("copy", Script {})
    start_daemon()
    settle()

    if after_failure < 1s and (after_failure > -1s or not is_held_up) {
      expect started() == ["copy", "copy", "quick"] and not exists(data)
    } else {
      expect started().count(command => command == "copy") == 1 and started().last() == "quick"
      expect scratch("list").contains("{run} waiting failed") and exists(data)
    }
  })
}

test "on a full disk, each command still runs once" {
  with_daemon(() => {
    _ = run_with(70, ["quick 1", "quick 2"])
    set_disk_fault(:full)
    Processes.exit(70)
    wait(20s)
    expect started() == ["quick 2", "quick 1"]
  })
}

test "commands wait while /proc can't be listed, since a helper may be left" {
  with_daemon(() => {
    _ = run_with(70, ["quick"])
    Processes.can_be_listed = false
    Processes.exit(70)
    settle()
    expect started() == []
    Processes.can_be_listed = true
    settle()
    expect started() == ["quick"]
  })
}

test "a run with no commands doesn't wait for a turn to run them" {
  with_daemon(() => {
    for _ in 0..max_runs_at_once { _ = run_with(71, ["hung"]) }
    Processes.exit(71)
    settle()
    data = add_data(run_with(70, []))
    Processes.exit(70)
    settle()
    expect not exists(data)
  })
}
