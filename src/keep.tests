// What `scratch keep` spares. Links are in marked_links.tests, and renames in published.tests.
import sim
import server/scenarios { power_loss, run_command, set_disk_fault, wait, write_file }
import ./processes { Processes }
import ./scene {
  FakeProcesses, add_data, exists, folder_of, move_into, open_run, refusal, scratch, set_free_bytes,
  settle, stage_of, start_daemon, succeed, with_daemon,
}

with scenarios, Processes = FakeProcesses.new()

test "what's marked to keep survives, even if it's marked during the grace period" {
  with_daemon(() => {
    run = open_run(70)
    (early, late, whole) = (add_data(run), add_data(run), add_data(run))
    write_file("{early}2", "junk")
    _ = scratch("keep {early}")
    _ = scratch("keep {whole.trim_suffix("data")}")
    Processes.exit(70)
    settle()
    _ = scratch("keep {late}")
    expect scratch("list").contains("  kept {late}")
    expect refusal("keep /scratch/other")
      == "that isn't in a scratch folder, or its parent doesn't exist"

    power_loss()
    start_daemon()
    set_free_bytes(50_000_000)
    settle()
    expect stage_of(run) == "forgotten" and not exists("{early}2")
    expect exists(early) and exists(late) and exists(whole)
  })
}

test "a mark that races with the removal is either refused or honored" {
  with_daemon(() => {
    run = open_run(70)
    data = add_data(run)
    _ = scratch("done {run}")
    set_disk_fault(:slow(100ms))
    result = simulate(only: [], () => {
      Processes.exit(70)
      wait(Sim.below(4000) * 1ms)
      run_command("keep {data}")
    })

    settle()
    expect exists(data) == (result.exit_code == 0)
  })
}

test "once its own run is cleaned up, a moved folder goes with its host, unless it has a mark" {
  with_daemon(() => {
    host = open_run(70)
    is_same_run = each(false, true)
    guest = if is_same_run { host } else { open_run(71) }
    (data, guest_data) = (add_data(host), add_data(guest))
    mark = each(none, guest_data, folder_of(guest_data))
    if mark is some(path) { _ = scratch("keep {path}") }
    moved = move_into(guest_data, data)
    if each(false, true) { write_file(guest_data, "in a new folder of the same name") }

    if not is_same_run { succeed(guest, 71) }
    power_loss()
    start_daemon()
    succeed(host, 70)
    expect exists(moved) == (mark is not none) and not exists(data)
  })
}

test "a marked path that can't be followed holds up only its own run" {
  with_daemon(() => {
    (run, other) = (open_run(70), open_run(71))
    (data, junk) = (add_data(run), add_data(run))
    for command in ["keep {data}", "done {run}", "done {other}"] { _ = scratch(command) }
    FileInfo.stat.answer_next(:failed(:other))
    for owner in [70, 71] { Processes.exit(owner) }
    settle()
    expect stage_of(run) == "removing" and exists(junk) and stage_of(other) == "forgotten"
    wait(1m)
    expect exists(data) and not exists(junk)
  })
}
