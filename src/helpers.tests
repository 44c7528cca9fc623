import exec { Script }
import sim
import tasks
import server/scenarios { kill, power_loss, run_command, set_disk_fault, wait }
import ./scene {
  FakeProcesses, add_data, exists, open_run, refusal, scratch, settle, stage_of, start_daemon,
  start_helper, with_daemon,
}

with scenarios, Processes = FakeProcesses.new()

test "a helper that ignores SIGTERM is killed after its time, and only then do its folders go" {
  with_daemon(() => {
    run = open_run(70)
    (data, helper) = (add_data(run), start_helper(run))
    _ = scratch("done {run}")
    settle()
    expect Processes.signal never called

    Processes.ignored_signals = [:term]
    Processes.exit(70)
    wait(9s)
    expect Processes.running.has(helper) and exists(data)
    wait(10s)
    expect Processes.signal.calls.map(call => call.args.kind) == [:term, :cont, :kill]
    expect not exists(data)
  })
}

test "folders stay for as long as a helper can't be killed, or can't be seen" {
  with_daemon(() => {
    run = open_run(70)
    (data, helper) = (add_data(run), start_helper(run))
    _ = scratch("done {run}")
    Processes.ignored_signals = [:term, :kill]
    if each(false, true) { Processes.hidden.add(helper) }
    Processes.exit(70)
    wait(1m)
    expect stage_of(run) == "stopping" and exists(data)
  })
}

test "a restarted daemon stops a failed run's helpers at once, even one that it never recorded" {
  with_daemon(() => {
    (run, other) = (open_run(70), open_run(71))
    (_, bystander) = (start_helper(run), start_helper(other))
    kill()
    Processes.spawn(80)
    Processes.tags[80] = run
    Processes.exit(70)
    start_daemon()
    settle()
    expect Processes.running.keys().sorted() == [71, bystander] and stage_of(run) == "waiting"
  })
}

test "a process that has a helper's number, or after a reboot its start time too, isn't signaled" {
  with_daemon(() => {
    run = open_run(70)
    helper = start_helper(run)
    power_loss()
    if each(false, true) { Processes.boot = "tuesday" } else { Processes.spawn(helper) }
    Processes.exit(70)
    start_daemon()
    settle()
    expect stage_of(run) == "waiting"
    expect Processes.signal never called
  })
}

test "helpers that are asked for as the run ends are either refused or stopped" {
  with_daemon(() => {
    run = open_run(70)
    Exec.register("server", Script {})
    simulate(only: [], () => {
      Processes.exit(70)
      wait(Sim.below(700) * 1ms)
      _ = tasks.map_index(3, _ => run_command("helper {run} server"))
    })

    settle()
    expect Processes.running.is_empty() and stage_of(run) == "waiting"
  })
}

test "after a restart, a helper's orphan is stopped, and that of a later process isn't" {
  with_daemon(() => {
    run = open_run(70)
    (first, second) = (start_helper(run), start_helper(run))
    kill()
    Processes.leave_orphan(first, 80)
    Processes.spawn(second)
    Processes.leave_orphan(second, 81)
    Processes.exit(70)
    start_daemon()
    settle()
    expect Processes.running.keys() == [81] and stage_of(run) == "waiting"
  })
}

test "where sessions have no serials, a run waits for what may be its helper's orphan" {
  with_daemon(() => {
    Processes.has_serials = false
    run = open_run(70)
    Processes.leave_orphan(start_helper(run), 80)
    Processes.exit(70)
    wait(1m)
    expect stage_of(run) == "stopping"
    Processes.exit(80)
    settle()
    expect stage_of(run) == "waiting"
    expect Processes.signal never called
  })
}

test "after a reboot, a session with a helper's number and serial is a stranger's" {
  with_daemon(() => {
    run = open_run(70)
    Processes.leave_orphan(start_helper(run), 80)
    power_loss()
    Processes.boot = "tuesday"
    start_daemon()
    settle()
    expect stage_of(run) == "waiting"
    expect Processes.signal never called
  })
}

test "a run that ended on another machine is left to that one, where its helpers may still run" {
  with_daemon(() => {
    run = open_run(70)
    (data, _) = (add_data(run), start_helper(run))
    _ = scratch("done {run}")
    Processes.ignored_signals = [:term]
    Processes.exit(70)
    settle()
    kill()
    Processes.host = "other"
    start_daemon()
    wait(1m)
    expect stage_of(run) == "stopping" and exists(data)

    kill()
    Processes.host = "lab"
    start_daemon()
    wait(1m)
    expect Processes.running.is_empty() and not exists(data)
  })
}

test "a helper that can't start, or can't be identified, is refused and isn't recorded" {
  with_daemon(() => {
    run = open_run(70)
    Exec.register("server", Script {})
    Exec.register("garbage", Script { runnable: false })
    expect refusal("helper {run} garbage") == "the helper isn't a program"
    Processes.look.answer_next(:ok(:unreadable))
    expect refusal("helper {run} server") == "the helper can't be read in /proc"
    expect not scratch("list").contains("helper")
  })
}

test "an orphan with no tag and its own session is stopped, and its guardian is never ended" {
  with_daemon(() => {
    (run, other) = (open_run(70), open_run(71))
    (helper, others) = (start_helper(run), start_helper(other))
    kill()
    Processes.daemonize(helper, 80)
    Processes.daemonize(others, 81)
    Processes.spawn(82)
    Processes.ignored_signals = [:term]
    Processes.exit(70)
    start_daemon()
    wait(20s)
    expect Processes.running.keys().sorted() == [71, 81, 82] and stage_of(run) == "waiting"
    expect Processes.signal.calls.all(call => call.args.process.pid == 80)
  })
}

test "a run stays at stopping while its guardian has a child that can't be seen" {
  with_daemon(() => {
    run = open_run(70)
    Processes.daemonize(start_helper(run), 80)
    Processes.hidden.add(80)
    Processes.exit(70)
    wait(1m)
    expect stage_of(run) == "stopping" and Processes.live_guardians().size == 1
    Processes.hidden.clear()
    wait(20s)
    expect stage_of(run) == "waiting" and Processes.running.is_empty()
  })
}

test "a descendant that has another run's tag is left, and its guardian doesn't wait for it" {
  with_daemon(() => {
    (run, other) = (open_run(70), open_run(71))
    Processes.daemonize(start_helper(run), 80)
    Processes.tags[80] = other
    Processes.exit(70)
    settle()
    expect stage_of(run) == "waiting" and Processes.running.has(80)
    expect Processes.live_guardians().is_empty()
  })
}

test "a helper that can't be saved is killed again" {
  with_daemon(() => {
    run = open_run(70)
    Exec.register("server", Script { steps: [:sleep(100h)] })
    set_disk_fault(:error)
    expect refusal("helper {run} server").contains("saved")
    expect Exec.signals.first() == :kill
  })
}
