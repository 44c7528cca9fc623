// Finds all the processes that a run's helpers have started, however indirectly.
import ./processes { Identity, Tagged }

// A process belongs to a run if it's `known` to, if it has the run's tag, or if its parent or its
// session's leader does. Each helper leads a new session, which only its descendants can be in. No
// one sign is enough, since a process can clear its variables, be orphaned or start a session.
pub fn of_run(id: Str, known: Set<Identity>, census: [Tagged]) -> List<Identity> {
  var pids = Set<Int>()
  loop {
    count = pids.size
    for Tagged { status, tag } in census {
      is_related = tag is none and (pids.has(status.parent) or pids.has(status.session))
      if is_related or tag == id or known.has(status.identity) { pids.add(status.identity.pid) }
    }

    if pids.size == count { break }
  }

  census.map(process => process.status.identity).filter(process => pids.has(process.pid))
}
