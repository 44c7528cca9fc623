// The daemon's side of `scratch run`. The tests play its processes, and test/run.py has real ones.
import exec { Script }
import server/scenarios { kill, main_host, power_loss, wait }
import ./client
import ./processes { Pid, Processes }
import ./protocol
import ./records { Fact }
import ./scene {
  FakeProcesses, add_data, exists, scratch, settle, stage_of, start_daemon, with_daemon,
}

with scenarios, Processes = FakeProcesses.new()

const id = "dock-0123456789ab"
const caller = 70
const keeper = 71
const command = 72

fn ask_to_launch() -> Bool {
  request = protocol.Launch { run: id, command, keeper, caller }
  main_host().run_function(() => {
    client.send(Root.new("/scratch"), :launch(request)) catch _ { return false }
    true
  })
}

// Returns the path of a file in the run's folder.
fn launch() -> Text {
  Processes.spawn(caller)
  Processes.spawn(keeper)
  Processes.fork(caller, command)
  Processes.running[command].parent = keeper
  expect ask_to_launch()
  add_data(id)
}

fn fork(parent: Int, child: Int) { Processes.fork(Pid(parent), Pid(child)) }

fn note(fact: Fact) {
  main_host().run_function(() => records.note(Root.new("/scratch"), id, fact, durable: true))
}

fn end_command(fact: Fact) {
  Processes.exit(command)
  note(fact)
  Processes.exit(caller)
}

fn end_keeper() {
  note(:emptied)
  Processes.exit(keeper)
}

fn is_listed_as(stage_and_outcome: Str) -> Bool {
  scratch("list").starts_with("{id} {stage_and_outcome} ")
}

fn listed_owners() -> List<Int> {
  scratch("list").lines().filter_map(line => (try line.strip_prefix("  owner ")).to_int()).sorted()
}

test "a run succeeds just if its command exits with 0, and nothing overrules that" {
  with_daemon(() => {
    Exec.register("false", Script { code: 1 })
    data = launch()
    said = each("done {id}", "failed {id}", "cleanup {id} false")
    _ = scratch(said)
    expect is_listed_as(
      if said.starts_with("failed") { "in_use failed" } else { "in_use unreported" }
    )
    expect listed_owners() == [command]

    is_down = each(false, true)
    if is_down { kill() }
    fact = each(Fact.succeeded, Fact.failed)
    end_command(fact)
    end_keeper()
    if is_down { start_daemon() }
    settle()
    if fact is :succeeded and said.starts_with("done") {
      expect stage_of(id) == "forgotten" and not exists(data)
      expect not exists("/scratch/.daemon/{id}.record")
    } else {
      expect is_listed_as("waiting failed") and exists(data)
    }
  })
}

test "the outcome is listed at once, and the run stays in use while its keeper lives" {
  with_daemon(() => {
    data = launch()
    end_command(:succeeded)
    expect is_listed_as("in_use succeeded") and listed_owners() == []
    settle()
    expect is_listed_as("in_use succeeded") and exists(data)
  })
}

test "an exit that was noted survives a reboot, and a run with none has failed" {
  with_daemon(() => {
    data = launch()
    kill()
    has_exited = each(false, true)
    if has_exited { end_command(:succeeded) }
    power_loss()
    Processes.boot = "tuesday"
    start_daemon()
    settle()
    expect if has_exited { not exists(data) } else { is_listed_as("waiting failed") }
  })
}

test "if the keeper is killed, the run waits for its caller to note the exit" {
  with_daemon(() => {
    data = launch()
    for pid in [keeper, command] { Processes.exit(pid) }
    settle()
    expect is_listed_as("in_use unreported")
    is_noted = each(false, true)
    if is_noted { note(:succeeded) }
    Processes.exit(caller)
    settle()
    expect if is_noted { not exists(data) } else { is_listed_as("waiting failed") }
  })
}

test "a run whose command never started gets no grace period" {
  with_daemon(() => {
    data = launch()
    note(:unstarted)
    end_command(:failed)
    end_keeper()
    settle()
    expect stage_of(id) == "forgotten" and not exists(data)
  })
}

test "the command is listed while it lives, and then each descendant, but no helper or stranger" {
  with_daemon(() => {
    Exec.register("server", Script {})
    _ = launch()
    _ = scratch("helper {id} server")
    for (parent, child) in [(keeper, 80), (80, 81), (caller, 82)] { fork(parent, child) }
    Processes.run_variables[82] = id
    expect listed_owners() == [command]
    end_command(:succeeded)
    expect listed_owners() == [80, 81]

    Processes.exit(80)
    Processes.exit(81)
    end_keeper()
    settle()
    expect stage_of(id) == "forgotten" and Processes.running.keys() == [82]
  })
}

test "without its keeper, a run is held by what has its variable or was ever found below that" {
  with_daemon(() => {
    Exec.register("server", Script {})
    data = launch()
    helper = Pid.of(scratch("helper {id} server").to_int() else 0) else panic("it prints a number")
    Processes.tags[helper] = id
    for (parent, child) in [(keeper, 80), (80, 81), (command, 82), (helper, 83)] {
      fork(parent, child)
    }

    for pid in [80, helper, 83] { Processes.run_variables[pid] = id }
    Processes.exit(keeper)
    settle()
    end_command(:succeeded)
    expect listed_owners() == [80, 81, 82]

    kill()
    last = each(80, 81, 82)
    Processes.running.retain((pid, _) => pid == last or not [80, 81, 82].has(pid))
    is_hidden = each(false, true)
    if is_hidden { Processes.hidden.add(last) }
    start_daemon()
    settle()
    expect is_listed_as("in_use succeeded") and exists(data)
    expect listed_owners() == if is_hidden { [] } else { [last] }
    expect Processes.signal never called

    Processes.hidden.clear()
    Processes.spawn(last)  // A stranger takes its number.
    Processes.run_variables.swap_remove(last)
    wait(10s)
    expect stage_of(id) == "forgotten" and Processes.running.keys() == [last]
  })
}

test "without its keeper, a run is held while /proc can't be listed" {
  with_daemon(() => {
    data = launch()
    Processes.can_be_listed = false
    Processes.exit(keeper)
    end_command(:succeeded)
    settle()
    expect is_listed_as("in_use succeeded") and exists(data)
  })
}

test "an id can't be used twice" {
  with_daemon(() => {
    _ = launch()
    expect not ask_to_launch() and is_listed_as("in_use unreported")
  })
}
