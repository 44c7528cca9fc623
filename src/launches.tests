// The daemon's side of `scratch run`. The tests play its processes, and test/run.py has real ones.
import exec { Script }
import sim
import tasks
import server/scenarios { kill, move_clock, power_loss, run_command, set_disk_fault, wait }
import ./processes { Pid, Processes }
import ./protocol { Linger }
import ./records { Fact }
import ./scene {
  FakeProcesses, add_data, exists, note, scratch, send_launch, settle, stage_of, start_daemon,
  start_helper, with_daemon,
}

with scenarios, Processes = FakeProcesses.new()

const id = "dock-0123456789ab"
const caller = 70
const keeper = 71
const command = 72
const request = protocol.Launch { run: id, command, keeper, caller }

// Returns the path of a file in the run's folder.
fn launch(linger: Linger? = none) -> Text {
  Processes.spawn(caller)
  Processes.spawn(keeper)
  Processes.fork(caller, command)
  Processes.running[command].parent = keeper
  expect send_launch(protocol.Launch { ..request, linger }) is :accepted(none)
  add_data(id)
}

fn fork(parent: Int, child: Int) { Processes.fork(Pid(parent), Pid(child)) }

fn end_command(fact: Fact) {
  Processes.exit(command)
  note(id, fact)
  Processes.exit(caller)
}

fn end_keeper() {
  note(id, :emptied)
  Processes.exit(keeper)
}

fn is_listed_as(stage_and_outcome: Str) -> Bool {
  scratch("list").starts_with("{id} {stage_and_outcome} ")
}

fn listed_owners() -> List<Int> {
  scratch("list").lines().filter_map(line => (try line.strip_prefix("  owner ")).to_int()).sorted()
}

test "a run succeeds just if its command exits with 0, and nothing overrules that" {
  with_daemon(() => {
    Exec.register("false", Script { code: 1 })
    data = launch()
    said = each("done {id}", "failed {id}", "cleanup {id} false")
    _ = scratch(said)
    expect is_listed_as(
      if said.starts_with("failed") { "in_use failed" } else { "in_use unreported" }
    )
    expect listed_owners() == [command]

    is_down = each(false, true)
    if is_down { kill() }
    fact = each(Fact.succeeded, Fact.failed)
    end_command(fact)
    end_keeper()
    if is_down { start_daemon() }
    settle()
    if fact is :succeeded and said.starts_with("done") {
      expect stage_of(id) == "forgotten" and not exists(data)
      expect not exists("/scratch/.daemon/{id}.record")
    } else {
      expect is_listed_as("waiting failed") and exists(data)
    }
  })
}

test "the outcome is listed at once, and the run stays in use while its keeper lives" {
  with_daemon(() => {
    data = launch()
    end_command(:succeeded)
    expect is_listed_as("in_use succeeded") and listed_owners() == []
    settle()
    expect is_listed_as("in_use succeeded") and exists(data)
  })
}

test "an exit that was noted survives a reboot, and a run with none has failed" {
  with_daemon(() => {
    data = launch()
    kill()
    has_exited = each(false, true)
    if has_exited { end_command(:succeeded) }
    power_loss()
    Processes.boot = "tuesday"
    start_daemon()
    settle()
    expect if has_exited { not exists(data) } else { is_listed_as("waiting failed") }
  })
}

test "if the keeper is killed, the run waits for its caller to note the exit" {
  with_daemon(() => {
    data = launch()
    for pid in [keeper, command] { Processes.exit(pid) }
    settle()
    expect is_listed_as("in_use unreported")
    is_noted = each(false, true)
    if is_noted { note(id, :succeeded) }
    Processes.exit(caller)
    settle()
    expect if is_noted { not exists(data) } else { is_listed_as("waiting failed") }
  })
}

test "a run whose command never started gets no grace period" {
  with_daemon(() => {
    data = launch()
    note(id, :unstarted)
    end_command(:failed)
    end_keeper()
    settle()
    expect stage_of(id) == "forgotten" and not exists(data)
  })
}

test "the command is listed while it lives, and then each descendant, but no helper or stranger" {
  with_daemon(() => {
    _ = launch()
    _ = start_helper(id)
    for (parent, child) in [(keeper, 80), (80, 81), (caller, 82)] { fork(parent, child) }
    Processes.run_variables[82] = id
    expect listed_owners() == [command]
    end_command(:succeeded)
    expect listed_owners() == [80, 81]

    Processes.exit(80)
    Processes.exit(81)
    end_keeper()
    settle()
    expect stage_of(id) == "forgotten" and Processes.running.keys() == [82]
  })
}

test "without its keeper, a run is held by what has its variable or was ever found below that" {
  with_daemon(() => {
    data = launch()
    helper = start_helper(id)
    Processes.tags[helper] = id
    for (parent, child) in [(keeper, 80), (80, 81), (command, 82), (helper, 83)] {
      fork(parent, child)
    }

    for pid in [80, helper, 83] { Processes.run_variables[pid] = id }
    Processes.exit(keeper)
    settle()
    end_command(:succeeded)
    expect listed_owners() == [80, 81, 82]

    kill()
    last = each(80, 81, 82)
    Processes.running.retain((pid, _) => pid == last or not [80, 81, 82].has(pid))
    is_hidden = each(false, true)
    if is_hidden { Processes.hidden.add(last) }
    start_daemon()
    settle()
    expect is_listed_as("in_use succeeded") and exists(data)
    expect listed_owners() == if is_hidden { [] } else { [last] }
    expect Processes.signal never called

    Processes.hidden.clear()
    Processes.spawn(last)  // A stranger takes its number.
    Processes.run_variables.swap_remove(last)
    wait(10s)
    expect stage_of(id) == "forgotten" and Processes.running.keys() == [last]
  })
}

test "without its keeper, a run is held while /proc can't be listed" {
  with_daemon(() => {
    data = launch()
    Processes.can_be_listed = false
    Processes.exit(keeper)
    end_command(:succeeded)
    settle()
    expect is_listed_as("in_use succeeded") and exists(data)
  })
}

test "an id can't be used twice" {
  with_daemon(() => {
    _ = launch()
    expect send_launch(request) == :refused("that id is taken")
      and is_listed_as("in_use unreported")
  })
}

// What can happen while a leftover's time runs. A sharer stays for this many seconds.
type Event = pass(seconds: Seconds) | share(seconds: Seconds) | restart | set_clock_forward
type Seconds = Int where 0 <= it <= 25
type History = List<Event> where it.size <= 5

test "a leftover is stopped when its time is up, and never before" (
  history: History,
  has_linger: Bool,
) {
  set_time_limit(120s)
  with_daemon(() => {
    _ = launch(if has_linger { 20s } else { none })
    fork(keeper, 80)
    Processes.spawn(90)  // A stranger
    Processes.run_variables[90] = id
    wait(25s)
    end_command(:succeeded)

    // Its time is counted from the first of these at the soonest, and from the second at the
    // latest.
    var alone_since = Clock.monotonic(), watched_since = Clock.monotonic()
    for event in history + [:pass(25)] {
      match event {
        :pass(seconds) => wait(seconds * 1s)
        :share(seconds) => {
          Processes.spawn(91)
          _ = scratch("share {id} 91")
          wait(seconds * 1s)
          Processes.exit(91)
          (alone_since, watched_since) = (Clock.monotonic(), Clock.monotonic())
        }
        :restart => {
          kill()
          start_daemon()
          watched_since = Clock.monotonic()
        }
        :set_clock_forward => move_clock(1h)
      }

      is_stopped = not Processes.running.has(80)
      if not has_linger or Clock.monotonic() - alone_since < 20s { expect not is_stopped }
      if has_linger and Clock.monotonic() - watched_since > 22s { expect is_stopped }
      expect is_listed_as(if is_stopped { "in_use failed" } else { "in_use succeeded" })
      if is_stopped { break }
    }

    expect Processes.signal.calls.all(call => call.args.process.pid == 80)
  })
}

test "a leftover that ignores SIGTERM is killed before the helpers stop, even on a failing disk" {
  with_daemon(() => {
    data = launch(0s)
    _ = start_helper(id)
    fork(keeper, 80)
    Processes.ignored_signals = [:term]
    end_command(:succeeded)
    fault = each(scenarios.DiskFault.ok, scenarios.DiskFault.error)
    set_disk_fault(fault)
    wait(9s)
    expect Processes.signal.calls.map(call => call.args.kind) == [:term, :cont]
    wait(3s)
    expect Processes.signal.calls.map(call => call.args.process.pid) == [80, 80, 80]
    end_keeper()
    wait(20s)
    expect Processes.running.is_empty() and is_listed_as("waiting failed") and exists(data)
  })
}

test "a run whose leftovers go in time succeeds" {
  with_daemon(() => {
    data = launch(20s)
    fork(keeper, 80)
    end_command(:succeeded)
    wait(19s)
    Processes.exit(80)
    settle()
    end_keeper()
    settle()
    expect not exists(data)
  })
}

test "no leftover is signaled once a share that races with its time has been accepted" {
  with_daemon(() => {
    _ = launch(0s)
    for pid in 80..83 { fork(keeper, pid) }
    Processes.ignored_signals = [:term]
    end_command(:succeeded)
    var counts = List<Int>()
    simulate(only: [], () => {
      wait(Sim.below(700) * 1ms)
      counts = tasks.map_index(3, at => {
        expect run_command("share {id} {80 + at}").exit_code == 0
        Processes.signal.calls.size
      })
    })

    wait(20s)
    expect counts.all(count => count == Processes.signal.calls.size)
    expect listed_owners() == [80, 81, 82]
  })
}

test "a paused command is woken, with its group, just if nothing else is left to wake it" {
  with_daemon(() => {
    _ = launch()
    for pid in [80, 81] { fork(command, pid) }
    Processes.spawn(90)  // A stranger
    strangers_group = each(command, 90)
    Processes.running[90].group = strangers_group
    for pid in [command, 80] { Processes.running[Pid(pid)].group = command }

    (is_paused, is_stranger_paused) = (each(false, true), each(false, true))
    for pid in [command, 80, 81] { Processes.running[Pid(pid)].is_paused = is_paused }
    Processes.running[90].is_paused = is_stranger_paused
    has_caller = each(false, true)
    if not has_caller { Processes.exit(caller) }
    if each(false, true) { Processes.exit(keeper) }
    settle()

    has_job = has_caller or (is_stranger_paused and strangers_group == command)
    calls = Processes.signal.calls
    woken = Set.of(calls.map(call => Int(call.args.process.pid))).keys().sorted()
    expect woken == if is_paused and not has_job { [command, 80] } else { [] }
    expect calls.all(call => call.args.kind is :cont)
  })
}
