// `scratch serve` is the daemon, and each command for scripts sends it one request.
import cli
import error
import exec
import io
import settings
import system
import server/saved_state
import ./cleanups
import ./client
import ./daemon
import ./folders
import ./guardians
import ./helpers
import ./inventory
import ./keepers
import ./launcher
import ./launches
import ./leftovers
import ./owners
import ./pauses
import ./policy { Percent, Policy }
import ./proc_fs { ProcFs }
import ./processes { Pid, Processes }
import ./programs { Words }
import ./progress
import ./protocol { Name, Refused, Request, RunId }
import ./records
import ./removal
import ./requests
import ./root { Root }
import ./run_files
import ./runs
import ./state

// Apart from the store's files, the logs, the records, the signs of removal and the socket of
// `scratch run`, nothing is deleted but by `folders.remove`.
claim never uses files except [
  files.read,
  folders.create,
  folders.remove,
  inventory.of,
  records.create,
  records.discard,
  records.note,
  launcher.gather,
  Exec.replace,
  run_files.remove_log_and_record,
  run_files.make_removal_sign,
  run_files.drop_removal_sign,
  programs.Program.options,
  Root.prepare,
  Exec.spawn,
  saved_state.Store,
  saved_state.Database.open_in,
  saved_state.Database.attend,
]

// There's no way round the functions whose claims say when a run may be cleaned.
claim never uses folders.remove except [removal.Remover.catch_up, requests.add_folder]

claim never uses Processes.signal except [
  helpers.Stopper.step,
  keepers.serve,
  launcher.wait_for_end,
  pauses.wake_keeper_and_caller,
  pauses.wake_group,
  leftovers.Leftovers.stop_if_due,
]

claim never uses Processes.signal_group except [launcher.wait_for_end]
claim never uses ProcessControl except [Processes.signal, Processes.signal_group]

claim never uses Exec.spawn except [
  helpers.start,
  guardians.serve,
  cleanups.clean,
  keepers.start_copy,
  keepers.begin,
  programs.become,
]

claim never uses runs.Run.drop_owners except [owners.check_all, launches.WatchedRun.check]
claim never uses runs.Run.record_exit except [launches.WatchedRun.check]
claim never uses runs.Run.advance except [progress.advance]
claim never uses state.State.hand_over except [requests.open_launched_run]

claim never uses progress.advance except [
  helpers.Stopper.step,
  cleanups.clean,
  removal.Remover.catch_up,
]

// Cleans up a script's folders and helpers once the last process that uses them has gone.
type Action =
  // run a command, and clean up after all that it starts
  | run(name: Name, command: cli.Rest, RunOptions)
  | serve(Serve)  // run the daemon
  | open(name: Name, pid: Pid)  // begin a run that this process owns, and print its id
  | share(run: Text, pid: Pid)  // make another process an owner too
  | folder(run: Text, name: Name)  // make a scratch folder, and print its path
  | helper(run: Text, command: cli.Rest)  // start a helper process, and print its number
  | cleanup(run: Text, command: cli.Rest)  // add a command to run when the run has ended
  | keep(path: cli.File)  // never delete this scratch folder, or this path in one
  | done(run: Text)  // say that the run succeeded, so it needs no grace period
  | failed(run: Text)  // say that the run failed, even if someone says done
  | list  // show the runs that aren't cleaned up yet
  | guardian  // only for the daemon, which starts one beside each helper
  | keeper(run: RunId, command: Pid?)  // only for `run`, which starts one beside its command
  | starter(run: RunId)  // only for `run`, whose command begins as this

data RunOptions {
  linger: Span?,  // stop what the command leaves running after this long
  resume: Text?,  // take over this failed run's folders, and make none
}

data Serve {
  grace: Span = 24h,           // how long a failed run's folders stay
  min_free: Percent = 10,      // with less of the disk free, those folders go early
  stop_timeout: Span = 10s,    // how long a helper or a leftover has between SIGTERM and SIGKILL
  cleanup_timeout: Span = 1h,  // how long each cleanup command may take
}

type Span = Duration where it >= 0s

Action is cli.Cli
RunOptions is cli.Cli { linger as "--linger DURATION", resume as "--resume RUN" }

Serve is cli.Cli {
  grace as "--grace DURATION"
  min_free as "--min-free PERCENT"
  stop_timeout as "--stop-timeout DURATION"
  cleanup_timeout as "--cleanup-timeout DURATION"
}

fn Serve.options(self) -> daemon.Options {
  daemon.Options {
    policy: Policy { grace: @grace, min_free: @min_free },
    stop_timeout: @stop_timeout,
    cleanup_timeout: @cleanup_timeout,
  }
}

// Returns the code to exit with.
fn perform(action: Action) -> u8 {
  root = Root.new(
    settings.path("SCRATCH_ROOT") else fail settings.invalid("SCRATCH_ROOT", "it isn't set")
  )
  request: Request = match action {
    :run(name, command, options) =>
      return launcher.run(root, name, words_of(command), options.linger, options.resume)
    :starter(run) => return launcher.start(root, run)
    :keeper(run, command) => {
      if command is some(pid) { keepers.serve(root, run, pid) } else { keepers.begin(run) }
      return 0
    }
    :serve(serve) => {
      daemon.serve(root, serve.options())
      return 0
    }
    :guardian => {
      guardians.serve(root)
      return 0
    }
    :open(name, pid) => :open(protocol.Open { name, pid })
    :share(run, pid) => :share(protocol.Share { run, pid })
    :folder(run, name) => :folder(protocol.NewFolder { run, name })
    :helper(run, command) => :helper(instruction(run, command))
    :cleanup(run, command) => :cleanup(instruction(run, command))
    :keep(path) => :keep(protocol.Keep { path: absolute(path.text()) })
    :done(run) => :done(protocol.Report { run })
    :failed(run) => :failed(protocol.Report { run })
    :list => :list
  }

  client.send(root, request)
  0
}

fn words_of(rest: cli.Rest) -> Words {
  var words = rest.texts()
  if words.first() == "--" { words.remove(0) }
  Words.of(words) else fail cli.invalid("scratch", "a command is needed")
}

// The command is to run as it would have here, in this folder and with these variables.
fn instruction(run: Str, rest: cli.Rest) -> protocol.Instruction {
  command = words_of(rest)
  var env = Map<Text, Text>()
  for name in Env.names() {
    if Env.get_any(name) is some(value) { env[name] = "{value}" }
  }

  protocol.Instruction { run, command, directory: io.real_path("."), env }
}

fn absolute(path: Str) -> Text {
  if path.starts_with("/") { path } else { "{io.real_path(".")}/{path}" }
}

// This is apart from main so that tests can make up the processes.
pub fn run_command_line() -> u8 {
  action = cli.read<Action>("scratch") catch e { return cli.report(e) }
  perform(action) catch e {
    match e {
      cli.Error(mistyped) => cli.report(mistyped)
      settings.Invalid(invalid) => io.report(2, "scratch: {invalid}")
      Refused(refused) => io.report(1, "scratch: {system.unquoted_line(refused.reason)}")
      error.Error(failure) => io.report(failure.exit_code(), "scratch: {failure}")
      else => io.report(1, "scratch: {e}")
    }
  }
}

fn main() -> u8 {
  with Processes = ProcFs {} { run_command_line() }
}
