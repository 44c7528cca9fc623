// Helpers that run the daemon and its commands on a simulated machine, with made-up processes.
import exec { Script }
import file_details
import io
import system
import unix
import server/scenarios { becomes_true, main_host, read_file, run_command, start, wait, write_file }
import ./client
import ./main
import ./processes { Identity, Pid, Place, Processes, Status, CensusEntry }
import ./protocol { Refused }
import ./records { Fact }
import ./root { Root }

with scenarios, Processes = FakeProcesses.new()

pub shared type FakeProcesses {
  pub host: Text = "lab",
  pub boot: Text = "monday",
  pub running: Map<Pid, Status> = Map(),
  pub threads: Map<Pid, Pid> = Map(),  // each thread's process, for all but its first
  pub tags: Map<Pid, Text> = Map(),
  pub run_variables: Map<Pid, Text> = Map(),
  pub session_serials: Map<Pid, Int> = Map(),
  pub has_serials: Bool = true,
  pub ignored_signals: List<unix.SignalKind> = [],
  pub can_be_listed: Bool = true,
  pub hidden: Set<Pid> = Set(),
  pub callers_are_contained: Bool = false,
  ticks: Int = 0,
  guardians: Set<Identity> = Set(),
  children: Set<Pid> = Set(),
  unguarded: Pid? = none,
}

pub fn FakeProcesses.new() -> FakeProcesses { FakeProcesses {} }

pub fn FakeProcesses.spawn(edit self, pid: Pid) {
  @ticks += 1
  identity = Identity { pid, started: @ticks }
  @running[pid] = Status { identity, parent: 1, session: pid, has_exited: false }
  if @has_serials { @session_serials[pid] = @ticks }
}

// Has a process hand over to a child that starts a session, and that its parent adopts.
pub fn FakeProcesses.daemonize(edit self, parent: Pid, orphan: Pid) {
  @spawn(orphan)
  @running[orphan].parent = @running[parent].parent
  @exit(parent)
}

pub fn FakeProcesses.fork(edit self, parent: Pid, child: Pid) {
  @spawn(child)
  @running[child].parent = parent
  @running[child].session = @running[parent].session
}

// A guardian lives for as long as it has a child.
pub fn FakeProcesses.live_guardians(self) -> List<Status> {
  @guardians.filter_map(identity => {
    if not @running.any((_, child) => child.parent == identity.pid) { return none }
    Status { identity, parent: 1, session: identity.pid, has_exited: false }
  })
}

// A new helper is looked at by its guardian, and then that's looked at by the daemon.
fn FakeProcesses.meet_child(edit self, pid: Pid) {
  @spawn(pid)
  if @unguarded.take() is some(helper) {
    @guardians.add(@running[pid].identity)
    @running[helper].parent = pid
    @exit(pid)
  } else {
    @unguarded = pid
  }
}

// Has a process exit, and leave an orphan in its session, as if its guardian had been killed.
pub fn FakeProcesses.leave_orphan(edit self, parent: Pid, orphan: Pid) {
  @spawn(orphan)
  @running[orphan].session = @running[parent].session
  if @has_serials { @session_serials[orphan] = @session_serials[parent] }
  @exit(parent)
}

pub fn FakeProcesses.exit(edit self, pid: Pid) { @running.swap_remove(pid) }

pub FakeProcesses is Processes {
  fn here(self) -> Processes.here { :known(Place { host: @host, boot: @boot, init_started: 1 }) }

  fn look(edit self, pid: Pid) -> Processes.look {
    if pid >= unix.first_child_pid and @children.add(pid) { @meet_child(pid) }
    if @live_guardians().first_where(it => it.identity.pid == pid) is some(guardian) {
      return :ok(:seen(guardian))
    }

    if @hidden.has(pid) { return :ok(:unreadable) }

    // /proc shows a thread as if it were a process.
    status = @running.get(@threads.get(pid) else pid) else return :ok(:absent)
    :ok(:seen(Status { ..status, identity: Identity { ..status.identity, pid } }))
  }

  fn process_of(self, thread: Pid) -> Processes.process_of {
    pid = @threads.get(thread) else thread
    if @running.has(pid) and not @hidden.has(pid) { :known(pid) } else { :unknown }
  }

  fn shares_numbers(self, _pid: Pid) -> Processes.shares_numbers { :ok(not @callers_are_contained) }

  fn session_serial(self, pid: Pid) -> Processes.session_serial {
    if @session_serials.get(pid) is some(serial) { :known(serial) } else { :unknown }
  }

  fn census(self) -> Processes.census {
    if not @can_be_listed { return :unknown }
    visible = @running.values().filter(status => not @hidden.has(status.identity.pid))
    :listed((visible + @live_guardians()).map(status => {
      pid = status.identity.pid
      CensusEntry {
        status,
        tag: @tags.get(pid),
        session_serial: @session_serials.get(pid),
        run: @run_variables.get(pid),
      }
    }))
  }

  fn signal(edit self, process: Identity, kind: unix.SignalKind) {
    if kind is :kill { @guardians.swap_remove(process) }
    if @running.get(process.pid)?.identity != process { return }
    if kind is :term | :kill and not @ignored_signals.has(kind) { @exit(process.pid) }
  }

  fn signal_group(self, _leader: Pid, _kind: unix.SignalKind) {}
}

pub fn with_daemon(scene: fn()) {
  scenarios.run(
    main.run_command_line,
    autostart: false,
    settings: ["SCRATCH_ROOT=/scratch", "serve"],
    other_programs: _ => main.run_command_line(),  // The guardians
    () => {
      start_daemon()
      scene()
    },
  )
}

// The SCRATCH_ROOT of `with_daemon`.
pub fn daemon_root() -> Root { Root.new("/scratch") }

pub fn start_daemon() {
  start([])
  expect becomes_true(10s, () => run_command("list").exit_code == 0)
}

// Runs a command that has to succeed, and returns what it printed.
pub fn scratch(arguments: Str) -> Text {
  result = run_command(arguments)
  expect result.stderr == "" and result.exit_code == 0
  result.stdout.trim()
}

// Runs a command that has to be refused, and returns the reason.
pub fn refusal(arguments: Str) -> Text {
  result = run_command(arguments)
  expect result.stdout == "" and result.exit_code == 1
  result.stderr.trim().trim_prefix("scratch: ")
}

// Starts a process, and opens a run that it owns.
pub fn open_run(owner: Pid) -> Text {
  Processes.spawn(owner)
  scratch("open dock {owner}")
}

// What the daemon says to a launch. It only names a folder if the run resumes another.
pub type Launched = accepted(tmpdir: Text?) | refused(reason: Text) | no_reply

// Sends the request that `scratch run` would. The test has to play the processes that it names.
pub fn send_launch(request: protocol.Launch) -> Launched {
  main_host().run_function(() => {
    Launched.accepted(client.ask(client.connect(daemon_root()), :launch(request)).path) catch e {
      if e is Refused(refused) { :refused(refused.reason) } else { :no_reply }
    }
  })
}

// Notes a fact in a run's record, as its keeper would.
pub fn note(run: Str, fact: Fact) {
  main_host().run_function(() => records.note(daemon_root(), run, fact, durable: true))
}

pub fn start_helper(run: Str) -> Pid {
  Exec.register("server", Script {})
  Pid.of(scratch("helper {run} server --port 1").to_int() else 0) else panic("it prints a number")
}

// Ends a run as a success, and expects it to be cleaned up.
pub fn succeed(run: Str, owner: Pid) {
  _ = scratch("done {run}")
  Processes.exit(owner)
  settle()
  expect stage_of(run) == "forgotten"
}

pub fn stage_of(run: Str) -> Text {
  for line in scratch("list").lines() {
    if line.words().list() is [id, stage, ..] and id == run { return stage }
  }

  "forgotten"
}

// Lets the daemon finish all that doesn't have to wait.
pub fn settle() { wait(5s) }

// The disk has a billion bytes.
pub fn set_free_bytes(bytes: Int) { main_host().edit_disk(disk => disk.free_bytes = bytes) }

// Makes a folder with a file in it, and returns the file's path.
pub fn add_data(run: Str) -> Text {
  path = "{scratch("folder {run} poses")}/data"
  write_file(path, "data")
  path
}

pub fn exists(path: Str) -> Bool { read_file(path) is not none }

pub fn folder_of(data: Str) -> Text { data.trim_suffix("/data") }

// Moves the folder that holds one such file into the other's, and returns the first's new path.
pub fn move_into(moving: Str, staying: Str) -> Text {
  to = "{folder_of(staying)}/input"
  rename(folder_of(moving), to)
  "{to}/data"
}

pub fn rename(from: Str, to: Str) {
  main_host().run_function(() => {
    io.rename(system.any_path(from), system.any_path(to)) catch e { panic("{e}") }
  })
}

// Makes a link, in place of any that has its name.
pub fn point(link: Str, at: Str) {
  main_host().run_function(() => {
    {
      io.remove(system.any_path(link))
      file_details.make_symlink(system.any_path(at), system.any_path(link))
      io.sync_parent(system.any_path(link))
    } catch e {
      panic("{e}")
    }
  })
}
