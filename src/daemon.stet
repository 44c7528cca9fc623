// Listens on the socket, and runs the cleaning beside that.
import cores
import error
import io
import json
import net
import semaphore
import sockets
import system
import tasks
import unix
import server/listener
import server/saved_state
import ./cleanups
import ./helpers { Children, Started, Stopper }
import ./launches { Watcher }
import ./owners
import ./policy { Policy }
import ./processes { Pid, Place, Processes }
import ./progress { Ended, EndedRuns, StageLock }
import ./protocol { Refused, Reply, Request, max_request_bytes }
import ./removal { Remover }
import ./requests
import ./root { Root }
import ./shutdown { Notice, Shutdown }
import ./state { database }
import ./waits { WaitList, Waits }

const poll_interval = 500ms

const listener_options: listener.Options = listener.Options {
  shutdown_timeout: 4s,
  idle_timeout: forever,  // A script may keep its connection for as long as it runs.
  files_per_connection: 4,
  memory_per_connection: 256 << 10,
}

// A run and its folders are forgotten in one change, which mustn't be refused for its size.
const store_options = saved_state.Options { max_change_bytes: system.no_limit }

pub data Options { policy: Policy, stop_timeout: Duration, cleanup_timeout: Duration }

// Serves until SIGTERM or SIGINT.
pub fn serve(root: Root, options: Options) {
  system.private_file_modes()
  :known(here) = Processes.here() else fail error.other("/proc doesn't show this process")
  root.prepare()
  with saved_state.Store = database.open_in(root.store(), store_options) {
    with Ended = EndedRuns.among(database.state().runs.all().to_list(), here),
        StageLock = semaphore.Semaphore.new(1),
        Shutdown = Notice.new(),
        Started = Children.new(),
        Waits = WaitList.new() {
      listen(root, here, options)
    }
  }
}

fn listen(root: Root, here: Place, options: Options) {
  has_listened = database.upkeep().run(
    () => listener.serve(
      net.socket_at(root.socket()),
      0,
      listener_options,
      _ => Console.line("listening on {root.socket().display()}"),
      connection => talk(edit connection, root, here),
      send_goodbye,
      background: () => clean(root, here, options),
    )
  )
  if not has_listened { fail error.other("the daemon couldn't listen") }
}

// Each stage of a run has a task that sees it through, so a slow stage holds up no other.
fn clean(root: Root, here: Place, options: Options) {
  _ = tasks.all(
    shutdown.watch,
    () => repeat(() => owners.check_all(here)),
    () => {
      var watcher = Watcher.new(root, here, options.stop_timeout)
      repeat(() => watcher.step())
    },
    () => {
      var stopper = Stopper.new(here, options.stop_timeout)
      repeat(() => stopper.step())
    },
    () => cleanups.serve(root, options.cleanup_timeout, poll_interval),
    () => {
      progress.sweep()
      var remover = Remover.new(root, options.policy)
      tasks.cancel_when(() => repeat(() => remover.catch_up()), waits.serve)
    },
  )
}

// A step fails only when the daemon is stopping.
fn repeat(step: fn() fails tasks.CancelReason) {
  while tasks.sleep(poll_interval) is :woke {
    step() catch _ { return }
  }
}

fn talk(edit connection: listener.Connection, root: Root, here: Place) {
  check_caller(connection.socket) catch e { return connection.send(error_line(e.reason)) }
  loop {
    connection.mark_idle()
    line = connection.read_line(max_request_bytes)
    connection.send(answer(line, root, here))
  }
}

fn check_caller(socket: net.ConnId) {
  :known(caller) = Sockets.peer_credentials(socket)
    else fail Refused { reason: "the daemon can't tell who you are" }
  if caller.user != Process.user() { fail Refused { reason: "this daemon is another user's" } }

  // Otherwise the daemon would watch the wrong processes, and clean while the real owners live.
  if not (Pid.of(caller.process) is some(pid) and Processes.shares_numbers(pid) is :ok(true)) {
    fail Refused { reason: "the daemon has to run in the same PID namespace as you" }
  }
}

fn answer(line: [u8], root: Root, here: Place) -> Text {
  reply = {
    request = json.decode_strict<Request>(line)
    requests.carry_out(request, root, here)
  } catch e {
    return error_line(match e {
      Refused(refused) => refused.reason
      json.Error(invalid) => "the request is invalid: {invalid}"
      tasks.CancelReason(_) | cores.Interrupted(_) => "the daemon is stopping"
      io.Error(failure) => "{failure}"
      error.Error(unsaved) if unsaved.had_no_effect() => "it wasn't saved: {unsaved}"
      error.Error(unsure) => "it may not have been saved: {unsure}"
    })
  }

  "{json.encode(reply)}\n"
}

fn error_line(reason: Str) -> Text { "{json.encode(Reply { error: reason })}\n" }

fn send_goodbye(socket: net.Conn, reason: listener.EndReason) {
  match reason {
    :full => _ = Net.write(socket, error_line("the daemon has too many callers"))
    :too_long => _ = Net.write(socket, error_line("the request is over 1 MiB"))
    :draining | :idle | :stopped(_) | :closed | :aborted => {}
  }
}
