// Pauses and wakes the processes of a `scratch run`. A shell only sees its own child, the *caller*,
// which is `scratch run` itself. So that has to be paused just when the command is. And Linux wakes
// a paused group that loses its last parent in the session, but the command's parent is the keeper,
// which is in another. So that has to be done here too.
//
// When                                         Who      Does what
// Ctrl-Z, if the command leads its own group   caller   pauses that group
// the command is paused                        keeper   tells the caller, which pauses itself
// the command goes on, or ends                 keeper   wakes the caller
// the command is paused, and has no caller     keeper   wakes the command's group
// the command ends, and leaves a paused group  keeper   wakes that group
//
// The keeper may be killed or paused too, so the daemon stands in for it:
// the command is paused, and has no caller     daemon   wakes the command's group
// the command has ended                        daemon   wakes the keeper and the caller
//
// `fg` takes nothing from here. It's a SIGCONT, which launcher.stet passes on like other signals.
import sockets
import tasks
import unix
import ./descendants
import ./processes { CensusEntry, Identity, Pid, Processes }
import ./rounds { Round, Seen }
import ./runs { Launch }

const wake_interval = 20ms

// How long `scratch run` is given to pause itself, or to catch Ctrl-Z again after `fg`.
const settling_time = 50ms

// The caller's part

// A command that's still in the caller's job has had the key already. One that leads a group gets
// SIGSTOP, since with its parent in another session, Linux wouldn't pause it for SIGTSTP.
pub fn pass_on_ctrl_z(command: Identity, caller: Identity) {
  if has_no_shell(caller) { return }
  if processes.leads_group(command) { Processes.signal_group(command.pid, :stop) }
}

// Call this on SIGCHLD, which comes from the keeper or, if that was killed, from Linux.
pub fn pause_with_command(command: Identity, caller: Identity) {
  if processes.is_paused(command) { Processes.signal(caller, :tstp) }
}

// The group of a terminal's first process, as under `ssh -t`, is no shell's job. So Linux doesn't
// pause it for Ctrl-Z, and there would be no `fg` to wake a command that was.
fn has_no_shell(caller: Identity) -> Bool {
  processes.look(caller.pid) is :seen(own) and own.is_in_foreground and own.group == own.session
}

// SIGTSTP is only caught during this wait. So Ctrl-Z doesn't pause this process if the command
// ignores it, but this process can pause itself.
pub fn next_signals(signals: sockets.SignalQueue) -> List<unix.SignalKind> {
  sockets.receive_signals([:tstp], ctrl_z => {
    (first, second) = tasks.race(() => signals.next(), () => ctrl_z.next())
    [first, second].filter_map(kind => kind)
  })
}

// The keeper's part

// Keeps the caller in step with the command.
pub type Relay { command: Pid, caller: Identity, was_paused: Bool = false }

pub fn Relay.new(command: Pid, caller: Identity) -> Relay { Relay { command, caller } }

// Call this whenever the command may have been paused or woken, or the caller may have gone.
pub fn Relay.step(edit self, has_caller: Bool) {
  // In this order, a Ctrl-Z between the two can't look like a command that went on alone.
  is_caller_paused = processes.is_paused(@caller)
  paused_group = group_if_paused(@command)
  is_paused = paused_group is not none
  if paused_group is some(group) and not has_caller { wake_below_keeper(group) }
  if is_paused and not is_caller_paused { Processes.signal(@caller, :chld) }

  // `fg` wakes both by itself, and then a SIGCONT from here could undo the next Ctrl-Z.
  if @was_paused and not is_paused and is_caller_paused { Processes.signal(@caller, :cont) }
  @was_paused = is_paused
}

// Call this between hearing of a change and the next step.
pub fn Relay.let_caller_settle(self) {
  if @was_paused { _ = tasks.sleep(settling_time) }
}

// Call this once the command has ended. It returns when the caller has exited.
pub fn wake_after_end(command: Pid, caller: Identity) {
  // The caller may have been about to pause itself just as the command ended.
  while Process.identity().parent == caller.pid and tasks.sleep(wake_interval) is :woke {
    Processes.signal(caller, :cont)
  }

  // If the command led a group, and was killed while that was paused, the rest have no job now.
  if Exec.adopted() is :ok(orphans) and orphans.any(pid => group_if_paused(pid) == command) {
    wake_below_keeper(command)
  }
}

fn group_if_paused(pid: Int) -> Int? {
  :seen(status) = processes.look(try Pid.of(pid)) else return none
  if status.is_paused { status.group } else { none }
}

fn wake_below_keeper(group: Int) {
  :listed(census) = Processes.census() else return
  wake_group(group, descendants.of_keeper(Process.pid(), census), census)
}

// The daemon's part

// Wakes those of a run's processes that nobody else may be left to wake.
pub fn wake_stranded(seen: Seen, edit round: Round) {
  if seen.run.place != round.here { return }
  if seen.has_command_gone {
    wake_keeper_and_caller(seen.launch)
  } else {
    wake_if_abandoned(seen, edit round)
  }
}

// While either is paused, the exit may not be noted, and the run can't end.
fn wake_keeper_and_caller(launch: Launch) {
  claim before Processes.signal(process, kind) {
    kind is :cont and (process == launch.keeper or process == launch.caller)
  }

  for process in [launch.keeper, launch.caller] {
    if processes.is_paused(process) { Processes.signal(process, :cont) }
  }
}

// The keeper does this too, but it may have been killed along with `scratch run`.
fn wake_if_abandoned(seen: Seen, edit round: Round) {
  // Nothing is woken while `scratch run` is there to do it, and then only this run's processes.
  claim before wake_group(_, own, _) {
    processes.has_gone(process: seen.launch.caller) returned true
      and any Round.descendants_of(_, asked) returned some(found) {
        asked.id == seen.id and found == own
      }
  }

  launch = seen.launch
  :seen(command) = processes.look(launch.command.pid) else return
  if command.identity != launch.command or not command.is_paused { return }
  if not processes.has_gone(launch.caller, seen.run.place, round.here) { return }

  own = round.descendants_of(seen) else return
  census = round.census else panic("they were found in it")
  wake_group(command.group, own, census.processes)
}

// For both the keeper and the daemon

// Wakes the run's `own` processes in the command's group.
fn wake_group(group: Int, own: [Identity], census: [CensusEntry]) {
  // It ends nothing, and signals no stranger, nor a descendant that has left the group.
  claim before Processes.signal(process, kind) {
    kind is :cont and own.has(process) and any found in census {
      found.status.identity == process and found.status.group == group
    }
  }

  members = census.map(process => process.status).filter(status => status.group == group)

  // The group is then a job that's still there, and whoever wakes that wakes these.
  if members.any(status => status.is_paused and not own.has(status.identity)) { return }

  // The last that was read goes first, since a parent may pause again if it finds its child paused.
  for status in reverse members {
    if own.has(status.identity) { Processes.signal(status.identity, :cont) }
  }
}
