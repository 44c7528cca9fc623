// Each helper has a guardian: a copy of this program that starts it, and becomes the parent of
// every orphan that descends from it. So whatever those do, and even while there's no daemon, their
// parents lead back to the guardian. It exits once it has no children, which shows that none is
// left.
//
// The daemon sends it a line of orders, reads a line of answer, and sends an empty line once it has
// recorded the helper.
import exec
import io
import json { Json }
import net
import streams
import system
import tasks
import ./adopters
import ./processes { Identity, Pid, Processes, tag_variable }
import ./protocol { Instruction, Refused }
import ./root { Root }
import ./run_files

// A guardian's own start of a program gives up after 30 s.
const answer_timeout = 40s

// Killing what a helper has started gives up after 5 s.
const dismissal_timeout = 6s

pub data Helper { identity: Identity, session_serial: Int? }

type Answer = started(Helper) | refused(Text)

Answer is Json

// Starts a helper, and has it killed again unless `record` succeeds, which also gets its guardian.
// That's detached, since it has to outlive a daemon that stops while the run is in use.
pub fn start<E>(orders: Instruction, record: fn(Helper, Identity) fails E) -> (Pid, exec.ChildId) {
  // The helper can only be given the variables and privileges that its guardian has.
  options = exec.Start {
    input: :pipe,
    output: :pipe,
    group: :new_session,
    settings: [exec.any_env(tag_variable, orders.run)],
    overrides: exec.any_environment(),
    input_permit: exec.any_input(),
    privileges: exec.any_privileges(),
  }

  guardian = started(exec.start_detached("/proc/self/exe guardian", options))
  input = Exec.stream(guardian, :input) else panic("the input is a pipe")
  output = Exec.stream(guardian, :output) else panic("the output is a pipe")
  helper = {
    answered = ask(orders, input, output)
    record(answered, adopters.identify(Exec.pid(guardian), role: "the helper"))
    answered
  } catch e {
    Net.close(input)
    _ = tasks.uncanceled(dismissal_timeout, () => exec.wait_for_end(guardian))
    Net.close(output)
    fail e
  }

  _ = tasks.uncanceled(answer_timeout, () => Net.write(input, "\n"))
  for pipe in [input, output] { Net.close(pipe) }
  (helper.identity.pid, guardian.into_id())
}

fn ask(orders: Instruction, input: net.ConnId, output: net.ConnId) -> Helper {
  answer = tasks.limit_waits(answer_timeout, () => {
    input.add("{json.encode(orders)}\n")
    var lines = streams.LineReader.new(system.no_limit)
    _ = output.next_line(edit lines)
    json.decode<Answer>(lines.line())
  }) catch _ {
    fail Refused { reason: "the helper didn't start: its guardian didn't answer" }
  }

  match answer {
    :started(helper) => helper
    :refused(reason) => fail Refused { reason }
  }
}

// The child is killed if it's dropped.
fn started(take result: exec.DetachedResult) -> exec.Child {
  match result {
    :started(child) => child.into_owner()
    :not_runnable => fail Refused { reason: "the helper isn't a program" }
    :failed(reason) => fail Refused { reason: "the helper didn't start: {reason}" }
  }
}

pub fn is_guardian(pid: Int) -> Bool {
  words = io.read_text("/proc/{pid}/cmdline") catch _ { return false }
  words == "/proc/self/exe\0guardian\0"
}

// All that a guardian does.
pub fn serve(root: Root) {
  adopters.catching_signals(signals => {
    var input = io.stdin()
    orders = json.decode<Instruction>(input.read_line() else return)
    (child, helper) = start_helper(orders, root) catch Refused { reason } {
      _ = answer(:refused(reason))
      return stop_orphans()
    }

    is_recorded = answer(:started(helper)) and ((input.read_line() is not none) catch _ { false })
    if not is_recorded {
      _ = exec.stop(child, :kill, 0s)
      return stop_orphans()
    }

    id = child.into_id()
    while has_children(id) and signals.next() is not none {}
  })
}

fn start_helper(orders: Instruction, root: Root) -> (exec.Child, Helper) {
  // No orphan can come before there's a guardian to adopt it.
  claim before exec.start_detached(_, _) { Exec.adopt_orphans returned :done }

  if Exec.adopt_orphans() is :failed(reason) {
    fail Refused { reason: "the helper didn't start: {reason}" }
  }

  program = orders.program()
  options = program.options(orders.run, run_files.log(root, orders.run), :new_session)
  child = started(exec.start_detached(program.to_command(), options))
  identity = adopters.identify(Exec.pid(child), role: "the helper")
  session_serial: Int? = if Processes.session_serial(identity.pid) is :known(serial) {
    serial
  } else {
    none
  }

  (child, Helper { identity, session_serial })
}

// Returns false if the daemon has gone.
fn answer(with_this: Answer) -> Bool {
  io.write_stdout("{json.encode(with_this)}\n") catch _ { return false }
  true
}

// One that can't be killed is left to its run's end, like any process that has the run's tag.
fn stop_orphans() {
  exec.stop_adopted(:kill, 0s) catch _ {}
}

// Collects the children that have exited, and returns whether any may be left.
fn has_children(helper: exec.ChildId) -> Bool {
  is_helper_running = not Exec.has_ended(helper)
  adopters.collect_exited()
  is_helper_running or adopters.has_orphans(is_ignored: _ => false)
}
