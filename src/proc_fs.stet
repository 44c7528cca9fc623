// The real provider of `Processes`, which reads /proc.
import io
import unix
import ./processes { Identity, Pid, Place, Processes, Sighting, Status, CensusEntry, tag_variable }
import ./protocol

// A process may fork and exit between being listed and being read, so a census lists /proc again
// until nothing is new. On a busy machine that may never be so.
const max_listings = 20

pub data ProcFs {}

pub ProcFs is Processes {
  fn here(self) -> Processes.here {
    // A /proc that was mounted for another namespace has other numbers than signals do.
    own = parse_status(read("/proc/self/stat") else return :unknown) else return :unknown
    if own.identity.pid != Process.pid() { return :unknown }

    :ok(host) = Process.host_name() else return :unknown
    boot = read("/proc/sys/kernel/random/boot_id") else return :unknown
    init_started: Int? = if sighting_of(1) is :seen(init) { init.identity.started } else { none }
    :known(Place { host, boot: boot.trim(), init_started })
  }

  fn look(self, pid: Pid) -> Processes.look { :ok(sighting_of(pid)) }

  fn process_of(self, thread: Pid) -> Processes.process_of {
    if thread_group_of(thread) is some(pid) { :known(pid) } else { :unknown }
  }

  fn shares_numbers(self, pid: Pid) -> Processes.shares_numbers {
    status = read("/proc/{pid}/status") else return :ok(false)

    // NSpid has the process's number in each namespace, from this one inward.
    :ok(not status.lines().any(line => line.starts_with("NSpid:") and line.words().count() > 2))
  }

  fn session_serial(self, pid: Pid) -> Processes.session_serial {
    if session_serial_of(pid) is some(serial) { :known(serial) } else { :unknown }
  }

  fn census(self) -> Processes.census {
    var found = List<CensusEntry>(), tried = Set.of([1, Process.pid()])
    for _ in 0..max_listings {
      names = io.list_names("/proc") catch _ { return :unknown }
      pids = names.filter_map(name => Pid.of(try name.to_int())).filter(pid => not tried.has(pid))
      if pids.is_empty() { break }

      for pid in pids {
        tried.add(pid)
        :seen(status) = sighting_of(pid) else continue
        variables = read("/proc/{pid}/environ") else ""
        found.push(CensusEntry {
          status,
          tag: run_named_by(tag_variable, variables),
          session_serial: session_serial_of(pid),
          run: run_named_by(processes.run_variable, variables),
        })
      }
    }

    :listed(found)
  }

  fn signal(self, process: Identity, kind: unix.SignalKind) {
    _ = ProcessControl.signal_exact(process.pid, process.started, kind)
  }

  fn signal_group(self, leader: Pid, kind: unix.SignalKind) {
    _ = ProcessControl.signal_group(leader, kind)
  }
}

// Returns none if the file can't be read, which doesn't show that its process has gone.
fn read(path: Path) -> Text? {
  bytes = io.read(path) catch _ { return none }
  bytes.utf8_lossy()
}

fn sighting_of(pid: Pid) -> Sighting {
  if read("/proc/{pid}/stat") is some(line) and parse_status(line) is some(status) {
    return :seen(status)
  }

  // With hidepid, /proc leaves out a process that has become another user, so ask the kernel too.
  if Process.is_alive(pid) { :unreadable } else { :absent }
}

fn thread_group_of(thread: Pid) -> Pid? {
  status = try read("/proc/{thread}/status")
  (_, rest) = status.cut_text("\nTgid:")
  Pid.of(try (try rest).cut('\n').0.trim().to_int())
}

// A value that can't name a run doesn't count.
fn run_named_by(name: Str, variables: Str) -> Text? {
  prefix = "{name}="
  for variable in variables.split(0) {
    if variable.strip_prefix(prefix) is some(tag) and protocol.is_run_id(tag) { return tag }
  }

  none
}

// The scheduler numbers an "autogroup" for each new session, even where it's set not to use them.
fn session_serial_of(pid: Pid) -> Int? {
  line = try read("/proc/{pid}/autogroup")
  (try line.strip_prefix("/autogroup-")).cut(' ').0.to_int()
}

// Reads /proc/PID/stat. A process chooses its own name, which may have spaces and parentheses.
fn parse_status(line: Str) -> Status? {
  (pid, _) = line.cut(' ')
  (_, after_name) = line.cut_last(')')
  fields = (try after_name).words().list()
  if fields.size < 20 { return none }

  Status {
    identity: Identity { pid: try Pid.of(try pid.to_int()), started: try fields[19].to_int() },
    parent: try fields[1].to_int(),
    session: try fields[3].to_int(),
    // A process also shows as a zombie if its first thread has exited while others still work.
    has_exited: fields[0] == "Z" and fields[17] == "1",
    is_paused: fields[0] == "T",
    group: try fields[2].to_int(),
    is_in_foreground: fields[2] == fields[5],
  }
}
