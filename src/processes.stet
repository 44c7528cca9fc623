// What can be known about other processes, and the rule for when one has gone.
import unix

// Linux never hands out a number above 2^22.
pub type Pid = Int where 1 <= it <= 1 << 22

// One process. A number is reused, but not together with its start time, which is in clock ticks
// since the boot.
pub data Identity { pid: Pid, started: Int }

// Where an Identity has its meaning. `init_started` tells containers on one kernel apart, and is
// none if /proc hides process 1.
pub data Place { host: Text, boot: Text, init_started: Int? }

pub fn Place.was_rebooted(self, here: Place) -> Bool { @host == here.host and @boot != here.boot }

// What /proc says of a process. One that `has_exited` is only waiting for its parent to collect it.
pub data Status {
  identity: Identity,
  parent: Int,
  session: Int,
  has_exited: Bool,
  is_paused: Bool = false,
  group: Int = 0,
  is_in_foreground: Bool = false,  // of its terminal, so that Ctrl-C reaches it
}

// What was found under a number. After :unreadable, a process may or may not have it.
pub type Sighting = seen(Status) | absent | unreadable

// The variable that tells which run a process was started for. Its descendants inherit it.
pub const tag_variable = "SCRATCH_STARTED_FOR"

// The variable that `scratch run` gives its command, with the run's id.
pub const run_variable = "SCRATCH_RUN"

// One process in a census. `tag` and `run` are the values of those two variables, if it has them.
pub data CensusEntry { status: Status, tag: Text?, session_serial: Int?, run: Text? = none }

// A census isn't taken in one instant, so it can miss a process that forks and exits meanwhile.
pub const empty_censuses_needed = 2

// A session is named by its leader's number, which another can have once it's empty. Its serial
// isn't used again until a reboot.
pub data Session { leader: Pid, serial: Int }

pub port Processes {
  here() within forever -> known(Place) | unknown
  look(pid: Pid) within forever -> Sighting

  // The process that a thread is part of. A process's own number is that of its first thread.
  process_of(thread: Pid) within forever -> known(Pid) | unknown

  // Whether a number means the same to that process as to the daemon, which it doesn't inside a
  // container.
  shares_numbers(pid: Pid) within forever -> Bool

  // The serial of the session that a process is in. Not every kernel has them.
  session_serial(pid: Pid) within forever -> known(Int) | unknown

  // Every process that can be read, but for process 1 and the one that asks.
  census() within forever -> listed(List<CensusEntry>) | unknown

  // Does nothing if another process has taken the number, or if this user may not signal it.
  signal(process: Identity, kind: unix.SignalKind)

  signal_group(leader: Pid, kind: unix.SignalKind)
}

pub fn look(pid: Pid) -> Sighting {
  if Processes.look(pid) is :ok(sighting) { sighting } else { :unreadable }
}

pub fn is_paused(process: Identity) -> Bool {
  look(process.pid) is :seen(status) and status.identity == process and status.is_paused
}

pub fn leads_group(process: Identity) -> Bool {
  look(process.pid) is :seen(status) and status.identity == process and status.group == process.pid
}

// Looks for the process that a caller means by a number, which may be that of any of its threads.
pub fn look_up(number: Pid) -> Sighting {
  claim if result is :seen(_) {
    any Processes.process_of(asked) returned :known(pid) {
      asked == number and any look(seen) returned sighting { seen == pid and sighting == result }
    }
  }

  if Processes.process_of(number) is :known(pid) { return look(pid) }
  if look(number) is :absent { :absent } else { :unreadable }
}

// Whether what was found under a process's number shows that the process has gone.
pub fn shows_gone(sighting: Sighting, process: Identity) -> Bool {
  // A process that's seen running hasn't gone, and doubt never counts against it.
  claim if sighting is :seen(status) and status.identity == process and not status.has_exited {
    not result
  }

  claim if sighting is :unreadable { not result }

  // A newcomer under the same number doesn't stand in for it.
  claim if sighting is :seen(status) and status.identity.started != process.started { result }
  claim if sighting is :absent { result }

  match sighting {
    :seen(status) => status.has_exited or status.identity != process
    :absent => true
    :unreadable => false
  }
}

// Whether a process that was registered at `place` is known to have gone.
pub fn has_gone(process: Identity, place: Place, here: Place) -> Bool {
  // It takes a reboot of the same machine, or a sighting under that very number.
  claim if result and place != here { place.host == here.host and place.boot != here.boot }
  claim if place == here {
    any look(pid) returned sighting {
      pid == process.pid and result == shows_gone(sighting, process)
    }
  }

  if place == here { return shows_gone(look(process.pid), process) }

  // Nothing outlives a reboot, but the processes of another machine or container can't be seen.
  place.was_rebooted(here)
}
