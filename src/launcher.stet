// `scratch run`. It starts a keeper, whose child is a *starter*: a copy of this program that waits
// for orders, and then becomes the command. So the daemon has saved both before anything has run.
//
// They call back on a socket, since a pipe would take a descriptor that the command may need.
import exec
import io
import json { Json }
import net
import sockets
import streams
import system
import tasks
import unix
import ./adopters
import ./client
import ./keepers { Ending }
import ./pauses
import ./processes { Identity, Processes }
import ./programs { Words }
import ./protocol { Name, Refused, RunId, Linger }
import ./records
import ./root { Root }
import ./run_files

// `env` has the variables to add to those that the starter inherited.
data Orders { command: Words, env: Map<Text, Text> }

Orders is Json

data Peer { identity: Identity, connection: net.Conn }

// Returns the code to exit with.
pub fn run(root: Root, name: Name, command: Words, linger: Linger?, resume: Text?) -> u8 {
  daemon = client.connect(root)
  programs.check_exists(command) catch reason {
    fail Refused { reason: "{command[0]} can't start: {reason}" }
  }

  id = RunId.of(protocol.make_unique(name)) else panic("that makes an id")
  caller = adopters.identify(Process.pid())
  (child, keeper, starter) = gather(root, id)
  launch = protocol.Launch {
    run: id,
    command: starter.identity.pid,
    keeper: keeper.identity.pid,
    caller: caller.pid,
    tag: Env.get_any(processes.tag_variable).map(tag => "{tag}"),
    linger,
    resume,
  }

  folder = register(daemon, launch, name) catch e {
    dismiss(starter)
    fail e
  }

  orders = Orders { command, env: variables_for(id, folder) }
  kinds = unix.SignalKind.all.filter(kind => kind.can_be_received and kind is not :tstp)
  (ending, was_interrupted) = sockets.receive_signals(kinds, signals => {
    _ = Net.write(starter.connection, "{json.encode(orders)}\n")
    wait_for_end(starter.identity, caller, keeper, child, signals)
  })

  // The keeper notes this too, but it may have been killed, or be slower than the caller's `list`.
  records.note(root, id, ending.fact())

  // A shell only leaves its loop or its script after Ctrl-C if its child ends by that signal.
  if was_interrupted and ending == :killed(unix.SignalKind.int.number) {
    Signals.exit_with_signal(:int)
  }

  match ending {
    :exited(code) => u8(code)
    :killed(signal) => u8(128 + signal)
  }
}

// Starts the keeper, and returns it and the starter once both are ready.
fn gather(root: Root, id: Str) -> (exec.ChildId, Peer, Peer) {
  claim before io.remove(path, _) { path == run_files.meeting_point(root, id) }

  listener = net.listen_at(run_files.meeting_point(root, id))
  {
    child = keepers.start_copy(["keeper", id])
    (first, second) = tasks.cancel_when(
      () => (accept(listener), accept(listener)),
      () => _ = Exec.wait_without_reaping(child),
    )

    io.remove(run_files.meeting_point(root, id), durable: false)
    if first.identity.pid == Exec.pid(child) {
      (child, first, second)
    } else {
      (child, second, first)
    }
  } catch e {
    io.remove(run_files.meeting_point(root, id), durable: false)
    fail e
  }
}

fn accept(listener: net.Conn) -> Peer {
  :ok(connection) = Net.accept(listener)
    else fail Refused { reason: "the command's keeper didn't answer" }
  Peer { identity: keepers.peer_of(connection), connection }
}

// Returns the path of the folder for TMPDIR.
fn register(take daemon: net.Conn, launch: protocol.Launch, name: Name) -> Text {
  reply = client.ask(daemon, :launch(launch))
  if launch.resume is not none {
    return reply.path else fail Refused { reason: "the daemon named no folder" }
  }

  client.ask(daemon, :folder(protocol.NewFolder { run: launch.run, name })).path
    else fail Refused { reason: "the daemon made no folder" }
}

// Waits for it to exit, since it has the caller's streams.
fn dismiss(starter: Peer) {
  var nothing = List<u8>()
  _ = Net.write(starter.connection, "\n")
  _ = Net.read(starter.connection, edit nothing, 1)
}

fn variables_for(id: Str, folder: Str) -> Map<Text, Text> {
  var env = Map.of_pairs([(Text(processes.run_variable), Text(id)), ("TMPDIR", Text(folder))])

  // No child of a Stet program inherits these.
  for name in Env.names() {
    if name.starts_with("STET_") and Env.get_any(name) is some(value) { env[name] = "{value}" }
  }

  env
}

// The keeper sends a signal after its report, so only signals have to be waited for. Also returns
// whether Ctrl-C was typed.
fn wait_for_end(
  command: Identity,
  caller: Identity,
  keeper: Peer,
  child: exec.ChildId,
  signals: sockets.SignalQueue,
) -> (Ending, Bool) {
  // While the command is in the job, it's only sent the two signals that ask `run` to end.
  claim before Processes.signal(process, kind) {
    (process == command and kind is :term | :hup) or (process == caller and kind is :tstp)
  }

  // Once it leads a group, that's the job which it would have had, and nothing goes to it alone.
  claim before Processes.signal(process, _) {
    process == caller or last processes.leads_group(command) returned false
  }

  claim before Processes.signal_group(leader, _) {
    leader == command.pid and last processes.leads_group(command) returned true
  }

  var report = List<u8>(), was_interrupted = false
  loop {
    has_keeper = Net.read_some(keeper.connection, edit report, 64) is :ok(_)
    if json.try_decode<Ending>(report.utf8_lossy()) is some(ending) {
      return (ending, was_interrupted)
    }

    if not has_keeper {
      // It was killed, and the command is this process's child once it has gone.
      _ = exec.wait_for_end(child)
      if keepers.collect(command.pid) is some(ending) { return (ending, was_interrupted) }
      if processes.look(command.pid) is :absent { break }
    }

    kinds = pauses.next_signals(signals)
    if kinds.is_empty() { break }
    for kind in kinds {
      handle_signal(kind, command, caller)
      if kind is :int and processes.look(caller.pid) is :seen(own) and own.is_in_foreground {
        was_interrupted = true
      }
    }
  }

  fail Refused { reason: "the command has ended, but its keeper was killed before it said how" }
}

fn handle_signal(kind: unix.SignalKind, command: Identity, caller: Identity) {
  match kind {
    :tstp => pauses.pass_on_ctrl_z(command, caller)
    :chld => pauses.pause_with_command(command, caller)
    // A command that starts a group, as timeout does, leaves a job that it would have led.
    :term | :hup | :int | :quit | :cont | :winch if processes.leads_group(command) =>
      Processes.signal_group(command.pid, kind)
    :term | :hup => Processes.signal(command, kind)
    else => {}
  }
}

// All that a starter does. It only returns if the command hasn't started.
pub fn start(root: Root, id: Str) -> u8 {
  connection = net.connect_at(run_files.meeting_point(root, id)) catch _ { return 1 }
  var lines = streams.LineReader.new(system.no_limit)
  has_line = connection.next_line(edit lines) catch _ { false }
  if has_line and json.try_decode<Orders>(lines.line().utf8_lossy()) is some(orders) {
    reason = programs.become(orders.command, orders.env)
    why = if reason is :invalid { "it isn't a program" } else { "{reason}" }
    records.note(root, id, :unstarted)
    fail Refused { reason: "{orders.command[0]} can't start: {why}" }
  }

  // If `scratch run` is still there, it says why.
  records.note(root, id, :unstarted)
  1
}
