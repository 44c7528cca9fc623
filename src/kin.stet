// Finds all the processes that a run's helpers have started, however indirectly.
import ./processes { Identity, Session, Tagged }

// A process belongs to a run if it's `known` to, if it has the run's tag, if it's in one of the
// `sessions` that the helpers began, or if its parent or its session's leader belongs. No one sign
// is enough, since a process can clear its variables, be orphaned or start a session.
pub fn of_run(
  id: Str,
  known: Set<Identity>,
  sessions: [Session],
  census: [Tagged],
) -> List<Identity> {
  var pids = Set<Int>()
  loop {
    count = pids.size
    for Tagged { status, tag, session_serial } in census {
      is_related = pids.has(status.parent)
        or pids.has(status.session)
        or sessions.any(begun => begun.leader == status.session and begun.serial == session_serial)
      if tag == id or known.has(status.identity) or (tag is none and is_related) {
        pids.add(status.identity.pid)
      }
    }

    if pids.size == count { break }
  }

  census.map(process => process.status.identity).filter(process => pids.has(process.pid))
}

// Whether some process may be a helper's orphan, and may just as well be the orphan of a later
// process that had the helper's number. Only a session's serial tells those apart.
pub fn is_in_doubt(helpers: [Identity], sessions: [Session], census: [Tagged]) -> Bool {
  helpers.any(helper => {
    has_serial = sessions.any(begun => begun.leader == helper.pid)
    not census.any(process => process.status.identity.pid == helper.pid) and census.any(process => {
      process.status.session == helper.pid
        and process.tag is none
        and not process.status.has_exited
        and not (has_serial and process.session_serial is not none)
    })
  })
}
