import sim
import tasks
import server/scenarios {
  CommandResult, kill, main_host, move_clock, power_loss, run_command, set_disk_fault, wait,
  write_file,
}
import ./processes { Processes }
import ./scene {
  FakeProcesses, add_data, exists, folder_of, move_into, open_run, refusal, scratch, set_free_bytes,
  settle, stage_of, start_daemon, succeed, with_daemon,
}

with scenarios, Processes = FakeProcesses.new()

test "a run that succeeded loses its folders once its last owner has gone" {
  with_daemon(() => {
    run = open_run(70)
    data = add_data(run)
    write_file("/scratch/poses-0123456789ab/data", "someone else's")
    Processes.spawn(71)
    _ = scratch("share {run} 71")
    _ = scratch("done {run}")
    Processes.exit(70)
    move_clock(1000h)
    settle()
    expect exists(data)

    Processes.exit(71)
    settle()
    expect not exists(data) and stage_of(run) == "forgotten"
    expect exists("/scratch/poses-0123456789ab/data")
  })
}

test "a reused number doesn't hold a run, and an owner that can't be read does" {
  with_daemon(() => {
    (reused, hidden) = (open_run(70), open_run(71))
    Processes.spawn(70)
    Processes.hidden.add(71)
    settle()
    expect stage_of(reused) == "waiting" and stage_of(hidden) == "in_use"
    expect refusal("share {reused} 70") == "that run has ended"
    expect refusal("folder {reused} late") == "that run has ended"
  })
}

test "a failed run's folders stay for the grace period, which a restart doesn't change" {
  with_daemon(() => {
    run = open_run(70)
    data = add_data(run)
    for report in each("", "failed done", "done failed").words() { _ = scratch("{report} {run}") }
    move_clock(100h)
    Processes.exit(70)
    settle()
    move_clock(24h - 1m)
    kill()
    start_daemon()
    settle()
    expect exists(data)
    move_clock(1m)
    settle()
    expect not exists(data)
  })
}

test "a reboot ends every run, even if a process has an owner's number and start time" {
  with_daemon(() => {
    run = open_run(70)
    power_loss()
    Processes.boot = "tuesday"
    start_daemon()
    settle()
    expect stage_of(run) == "waiting"
  })
}

test "a removal that's stuck is tried again, and holds up no other" {
  with_daemon(() => {
    stuck = open_run(70)
    other = scratch("open other 70")
    (stuck_data, other_data) = (add_data(stuck), add_data(other))
    main_host().edit_disk(disk => disk.denied = [folder_of(stuck_data)])
    for run in [stuck, other] { _ = scratch("done {run}") }
    Processes.exit(70)
    settle()
    expect stage_of(stuck) == "removing" and not exists(other_data)
    main_host().edit_disk(disk => disk.denied = [])
    expect refusal("keep {stuck_data}") == "it's too late, since that folder is being removed"
    wait(1m)
    expect stage_of(stuck) == "forgotten" and not exists(stuck_data)
  })
}

test "a process that joins as the last owner leaves is either refused or protected" {
  with_daemon(() => {
    run = open_run(70)
    data = add_data(run)
    _ = scratch("done {run}")
    for pid in 71..74 { Processes.spawn(pid) }
    codes = simulate(only: [], () => {
      Processes.exit(70)
      wait(Sim.below(700) * 1ms)
      tasks.map_index(3, i => run_command("share {run} {71 + i}").exit_code)
    })

    settle()
    expect exists(data) == codes.has(0)
    expect scratch("list").count("owner") == codes.count(code => code == 0)
  })
}

// One run is to end just as another, which lasts, asks for a folder. Each has a file.
data Overlap { lasting: Text, ending_data: Text, lasting_data: Text }

fn Overlap.new() -> Overlap {
  (ending, lasting) = (open_run(70), open_run(71))
  (ending_data, lasting_data) = (add_data(ending), add_data(lasting))
  for run in [ending, lasting] { _ = scratch("done {run}") }
  Overlap { lasting, ending_data, lasting_data }
}

fn Overlap.play(self) -> CommandResult {
  Processes.exit(70)
  made = run_command("folder {@lasting} more")
  settle()
  made
}

fn Overlap.check(self, made: CommandResult) {
  // After it kills the daemon alone, `simulate` may also cut the power, and then leaves it stopped.
  if not scenarios.program_is_running() {
    expect scenarios.current_failure() is some(:process_crash(_) | :power_loss(_))
    expect main_host().take_service_exit_codes() == []
    start_daemon()
  }

  wait(70s)
  expect not exists(@ending_data) and exists(@lasting_data)
  if made.exit_code == 0 { expect scratch("list").contains(made.stdout.trim()) }
}

test "whatever fails, a folder that was handed out stays with its owner, and goes afterward" {
  with_daemon(() => {
    overlap = Overlap.new()
    overlap.check(simulate(() => overlap.play()))
  })
}

// Only a long search, with `--for`, comes to these faults by itself.
test "a folder stays with its owner, and goes afterward, if the power fails just after a kill" {
  with_daemon(() => {
    overlap = Overlap.new()
    made = simulate(
      replay: "crash(Disk.open, 1), process_crash(crash, 1), power_loss(end_of_command, 1)",
      () => overlap.play(),
    )
    overlap.check(made)
  })
}

test "a run that's killed while the disk is full is still cleaned up" {
  with_daemon(() => {
    run = open_run(70)
    data = add_data(run)
    set_free_bytes(0)
    Processes.exit(70)
    wait(20s)
    expect not exists(data)
  })
}

test "when space is short, the oldest failed runs go until there's enough, and no live one does" {
  with_daemon(() => {
    files = [70, 71, 72, 73].map(owner => add_data(open_run(owner)))
    for file in files { write_file(file, "x".repeat(1_000_000)) }
    for owner in [73, 71, 72] {
      Processes.exit(owner)
      settle()
    }

    set_free_bytes(98_500_000)
    settle()
    expect files.map(file => exists(file)) == [true, false, true, false]
    set_free_bytes(1_000_000)
    settle()
    expect files.map(file => exists(file)) == [true, false, false, false]
  })
}

// That's so on a disk that copies on write, or while a helper takes every byte that's freed.
test "cleaning goes on while nothing at all can be saved" {
  with_daemon(() => {
    files = [70, 71].map(owner => add_data(open_run(owner)))
    set_disk_fault(:full)
    set_free_bytes(0)
    for owner in [70, 71] { Processes.exit(owner) }
    wait(20s)
    expect not files.any(file => exists(file))

    set_disk_fault(:ok)
    set_free_bytes(1_000_000_000)
    wait(70s)
    expect scratch("list") == ""
  })
}

test "a run's folder that was moved into another's is left alone, in use or in its grace period" {
  with_daemon(() => {
    (host, guest) = (open_run(70), open_run(71))
    data = add_data(host)
    moved = move_into(add_data(guest), data)
    if each(false, true) { Processes.exit(71) }
    succeed(host, 70)
    expect exists(moved) and not exists(data)
  })
}

test "a disk that can't be measured cuts no grace period short" {
  with_daemon(() => {
    data = add_data(open_run(70))
    Processes.exit(70)
    settle()
    for _ in 0..20 { FileInfo.disk_space.answer_next(:failed(:denied)) }
    set_free_bytes(50_000_000)
    settle()
    expect exists(data)
    wait(10s)
    expect not exists(data)
  })
}
