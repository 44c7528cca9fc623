// What a helper's guardian and a command's keeper have in common. Each adopts all the orphans that
// descend from its child, and stays until the last of them has exited.
import sockets
import unix
import ./processes { Identity, Pid }
import ./protocol { Refused }

// Runs `work`, which no signal that can be caught then ends. One that was meant for another process
// would otherwise set the orphans free.
pub fn catching_signals<E>(work: fn(sockets.SignalQueue) fails E) {
  sockets.receive_signals(unix.SignalKind.all.filter(kind => kind.can_be_received), work)
}

// Identifies a process that's known to have this number still, though it may have exited. `role` is
// what a refusal calls it.
pub fn identify(number: Int, role: Str? = none) -> Identity {
  if Pid.of(number) is some(pid) and processes.look(pid) is :seen(status) { return status.identity }
  fail Refused { reason: "{role else "process {number}"} can't be read in /proc" }
}

pub fn collect_exited() {
  while Exec.reap() is :exited(_, _) | :killed(_, _) {}
}

// Whether any orphan may be left, apart from running ones that `is_ignored` picks out. One that has
// exited counts until it's collected.
pub fn has_orphans(is_ignored: fn(Int) -> Bool) -> Bool {
  // In this order, a child can't be missed by handing over to its own child between the two.
  :ok(running) = Exec.adopted() else return true
  not running.all(pid => is_ignored(pid)) or Exec.unreaped() is not :ok([])
}
