// Compares the whole daemon with a plain model of the rules, over generated histories.
import exec { Script }
import server/scenarios { kill, main_host, move_clock, power_loss, run_command }
import ./scene {
  FakeProcesses, add_data, exists, folder_of, note, open_run, scratch, send_launch, set_free_bytes,
  settle, stage_of, start_daemon, start_helper, succeed, with_daemon,
}

with scenarios, Processes = FakeProcesses.new()

// Each has a run, and a process that first owns it.
table Who | pid: Pid {
  ann     | 70
  bo      | 71
}

// Which number a process is named by. The thread exits soon afterward.
type Naming = own_number | thread

fn number_of(who: Who, naming: Naming) -> Pid {
  if naming is :own_number { return who.pid }
  Processes.threads[who.pid + 10] = who.pid
  who.pid + 10
}

type Event =
  | share(run: Who, process: Who, Naming)
  | exit(Who)
  | reuse_number(Who)
  | say_done(Who)
  | say_failed(Who)
  | keep(Who)
  | resume(run: Who, process: Who)
  | pass_13_hours
  | run_short
  | restart
  | cut_power

type History = List<Event> where it.size <= 12

data ModelRun {
  id: Text,
  first_id: Text,  // before it was resumed
  file: Text,
  helper: Pid,
  owners: Set<Who>,
  said_done: Bool = false,
  said_failed: Bool = false,
  is_kept: Bool = false,
  hours_since_end: Int = 0,
  is_removed: Bool = false,
}

fn begin(who: Who, naming: Naming) -> ModelRun {
  Processes.spawn(who.pid)
  id = scratch("open dock {number_of(who, naming)}")
  helper = start_helper(id)
  _ = scratch("cleanup {id} release {id}")
  ModelRun { id, first_id: id, file: add_data(id), helper, owners: Set.of([who]) }
}

// Runs a command that has to be accepted just if it's `allowed`, and returns that.
fn ask(command: Str, allowed: Bool) -> Bool {
  expect run_command(command).exit_code == if allowed { 0 } else { 1 }
  allowed
}

fn play(event: Event, edit runs: List<ModelRun>) {
  match event {
    :share(who, process, naming) => {
      edit run = runs[Int(who)]
      allowed = not run.owners.is_empty() and Processes.running.has(process.pid)
      if ask("share {run.id} {number_of(process, naming)}", allowed) { run.owners.add(process) }
    }
    :exit(process) | :reuse_number(process) => {
      if event is :exit(_) { Processes.exit(process.pid) } else { Processes.spawn(process.pid) }
      for edit run in runs { run.owners.swap_remove(process) }
    }
    :say_done(who) => {
      edit run = runs[Int(who)]
      if ask("done {run.id}", not run.owners.is_empty()) { run.said_done = true }

      // A resumed run only succeeds by its command's exit.
      if run.id != run.first_id and not run.owners.is_empty() { note(run.id, :succeeded) }
    }
    :say_failed(who) => {
      edit run = runs[Int(who)]
      if ask("failed {run.id}", not run.owners.is_empty()) { run.said_failed = true }
    }
    :keep(who) => {
      edit run = runs[Int(who)]
      if ask("keep {run.file}", not run.is_removed) { run.is_kept = true }
    }
    :resume(who, process) => {
      edit run = runs[Int(who)]
      allowed = run.owners.is_empty() and not run.is_removed and Processes.running.has(process.pid)

      // One process plays the command, its keeper and `scratch run`.
      pid = process.pid
      id = protocol.RunId.of(protocol.make_unique("dock")) else panic("that makes an id")
      request = protocol.Launch { run: id, command: pid, keeper: pid, caller: pid, resume: run.id }
      reply = send_launch(request)
      expect (reply is :accepted(_)) == allowed
      :accepted(tmpdir) = reply else return
      expect tmpdir == folder_of(run.file) and stage_of(run.id) == "forgotten"
      (run.id, run.owners, run.hours_since_end) = (id, Set.of([process]), 0)
      (run.said_done, run.said_failed) = (false, false)
    }
    :pass_13_hours => {
      move_clock(13h)
      for edit run in runs {
        if run.owners.is_empty() { run.hours_since_end += 13 }
      }
    }
    :run_short => {
      set_free_bytes(50_000_000)
      settle()
      set_free_bytes(900_000_000)
      for edit run in runs { run.is_removed = run.owners.is_empty() }
    }
    :restart | :cut_power => {
      if event is :restart { kill() } else { power_loss() }
      start_daemon()
    }
  }
}

fn check(edit run: ModelRun) {
  has_ended = run.owners.is_empty()
  if has_ended and ((run.said_done and not run.said_failed) or run.hours_since_end >= 24) {
    run.is_removed = true
  }

  expect stage_of(run.id)
    == if run.is_removed { "forgotten" } else if has_ended { "waiting" } else { "in_use" }
  expect exists(run.file) == (run.is_kept or not run.is_removed)

  has_first_ended = has_ended or run.id != run.first_id
  expect Processes.running.has(run.helper) == not has_first_ended
  expect Exec.calls.count(words => words.has(run.first_id)) == if has_first_ended { 1 } else { 0 }
}

test "helpers, commands and files go just when the rules say" (history: History, naming: Naming) {
  set_time_limit(120s)
  with_daemon(() => {
    Exec.register("release", Script {})
    var runs = Who.all.map(who => begin(who, naming))

    // Every history ends with both runs cleaned up.
    ending: List<Event> = [:exit(:ann), :pass_13_hours, :exit(:bo), :pass_13_hours, :pass_13_hours]
    for event in history + ending {
      play(event, edit runs)
      Processes.threads.clear()
      settle()
      for edit run in runs { check(edit run) }
    }

    expect scratch("list") == ""
  })
}

test "however many runs are stuck, and at whichever stage, one that isn't is cleaned up" {
  set_time_limit(120s)
  with_daemon(() => {
    Exec.register("hung", Script { steps: [:sleep(100h)] })
    Processes.ignored_signals = [:term, :kill]
    Processes.spawn(71)
    stage = each("stopping", "cleaning", "removing")
    for _ in 0..each(1, 200) {
      stuck = scratch("open stuck 71")
      match stage {
        "stopping" => _ = scratch("helper {stuck} hung")
        "cleaning" => _ = scratch("cleanup {stuck} hung")
        else => {
          folder = folder_of(add_data(stuck))
          main_host().edit_disk(disk => disk.denied.push(folder))
        }
      }

      _ = scratch("done {stuck}")
    }

    Processes.exit(71)
    settle()
    run = open_run(70)
    data = add_data(run)
    succeed(run, 70)
    expect not exists(data)
    expect scratch("list").count(" {stage} ") == scratch("list").count("stuck-")
  })
}
