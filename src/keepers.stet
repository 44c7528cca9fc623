// Each run of `scratch run` has a keeper: a copy of this program that's the parent of the command,
// and becomes the parent of every orphan that descends from it. It notes the command's exit, tells
// `scratch run` of it, and exits after the last descendant.
//
// The command has to be in the caller's job, and the keeper mustn't be, or killing the job would
// set the orphans free. So it starts its child from inside the job, and then leaves.
import exec
import io
import json { Json }
import net
import sockets
import tasks
import unix
import ./adopters
import ./descendants
import ./guardians
import ./pauses
import ./processes { Identity, Pid, Processes }
import ./programs
import ./protocol { Refused }
import ./records { Fact }
import ./root { Root }
import ./run_files

pub type Ending = exited(code: Int) | killed(signal: Int)

pub Ending is Json

pub fn Ending.fact(self) -> Fact {
  claim (result is :succeeded) == (self == :exited(0))
  claim result is :succeeded | :failed

  if self is :exited(0) { :succeeded } else { :failed }
}

// Starts a copy of this program that has all that this one was given, and outlives it. Its orphans
// will be this one's children.
pub fn start_copy(arguments: [Text]) -> exec.ChildId {
  // No orphan can come before there's a parent to adopt it.
  claim before exec.start_detached(_, _) { Exec.adopt_orphans returned :done }

  if Exec.adopt_orphans() is :failed(reason) {
    fail Refused { reason: "the command didn't start: {reason}" }
  }

  options = exec.Start {
    input: :inherit,
    output: :inherit,
    error: :inherit,
    group: :inherit,
    passes_inherited_fds: true,
  }

  match exec.start_detached(programs.own_command("/proc/self/exe", arguments), options) {
    :started(child) => child
    :not_runnable => fail Refused { reason: "the command didn't start: this program can't be run" }
    :failed(reason) => fail Refused { reason: "the command didn't start: {reason}" }
  }
}

// Starts the process that will become the command. Then this program begins again at `serve`, in a
// session of its own and with none of the caller's streams. It only returns by failing.
pub fn begin(run: Str) {
  command = Exec.pid(start_copy(["starter", run]))
  arguments: List<Text> = ["keeper", run, "{command}"]
  options = exec.Start { input: :discard, output: :discard, error: :discard }

  // To setsid, /proc/self/exe would be its own file, so it's handed this one as its input.
  if open_own_program() is some(program) {
    again: List<Text> = ["/proc/self/fd/0"] + arguments
    with_program = exec.Start { ..copy options, input: :conn(program.id()) }
    for setsid in programs.setsid_paths {
      _ = exec.replace(programs.own_command(setsid, again), with_program)
    }
  }

  reason = exec.replace(programs.own_command("/proc/self/exe", arguments), options)
  fail Refused { reason: "the command's keeper didn't start: {reason}" }
}

fn open_own_program() -> net.Conn? {
  file = io.open("/proc/self/exe") catch _ { return none }
  if Exec.from_file(file.handle, 0) is :ok(program) { program } else { none }
}

// All that a keeper does once it has left the caller's job.
pub fn serve(root: Root, run: Str, command: Pid) {
  // The exit that's noted is the command's, and the keeper only leaves once it has no descendant.
  claim before records.note(_, noted, fact, _) {
    noted == run and any collect(asked) returned some(ending) {
      asked == command
        and (fact == ending.fact() or (fact is :emptied and last has_descendants returned false))
    }
  }

  // It only ever wakes the `scratch run` that it's connected to, and what it finds below itself.
  claim before Processes.signal(process, kind) {
    (kind is :cont | :chld and any peer_of(_) returned caller { caller == process })
      or (kind is :cont and any descendants.of_keeper(keeper, _) returned own {
        Process.pid returned keeper and own.has(process)
      })
  }

  adopters.catching_signals(signals => {
    // Exec only lists the orphans of a program that has asked for them itself.
    if Exec.adopt_orphans() is :failed(reason) { fail reason }
    connection = net.connect_at(run_files.meeting_point(root, run))
    caller = peer_of(connection)
    ending = wait_for_end(command, caller, connection, signals) else return
    _ = Net.write(connection, json.encode(ending))
    Processes.signal(caller, :cont)  // It only looks for that report after a signal.
    records.note(root, run, ending.fact(), durable: true)
    pauses.wake_after_end(command, caller)

    while has_descendants() { _ = signals.next() else return }
    records.note(root, run, :emptied)
  })
}

// Returns none if it's canceled.
fn wait_for_end(
  command: Pid,
  caller: Identity,
  connection: net.Conn,
  signals: sockets.SignalQueue,
) -> Ending? {
  var relay = pauses.Relay.new(command, caller), has_caller = true
  loop {
    if collect(command) is some(ending) { return ending }

    relay.step(has_caller)
    if has_caller {
      (has_closed, _) = tasks.race(() => wait_for_close(connection), () => signals.next())
      has_caller = not has_closed
    } else {
      _ = signals.next()
    }

    if tasks.is_canceled() { return none }
    relay.let_caller_settle()
  }
}

// `scratch run` sends nothing, and only closes its end by exiting. Returns false if it's canceled.
fn wait_for_close(connection: net.Conn) -> Bool {
  var nothing = List<u8>()
  Net.read(connection, edit nothing, 1) is not :canceled
}

pub fn peer_of(connection: net.Conn) -> Identity {
  :known(peer) = Sockets.peer_credentials(connection)
    else fail Refused { reason: "the command's processes can't tell each other apart" }
  adopters.identify(peer.process)
}

// Collects the children that have exited, and returns how the command ended if it's among them.
pub fn collect(command: Pid) -> Ending? {
  claim if result is some(:exited(code)) {
    any Exec.reap returned :exited(pid, its_code) { pid == command and its_code == code }
  }

  loop {
    match Exec.reap() {
      :exited(pid, code) => if pid == command { return :exited(code) }
      :killed(pid, signal) => if pid == command { return :killed(signal) }
      :none_exited | :busy | :failed(_) => return none
    }
  }
}

// Helpers don't count. They come here if the command started a daemon, and that has exited.
fn has_descendants() -> Bool {
  adopters.collect_exited()
  adopters.has_orphans(is_ignored: guardians.is_guardian)
}
