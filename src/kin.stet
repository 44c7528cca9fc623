// Finds all the processes that a run's helpers have started, however indirectly.
import ./lineage
import ./processes { Identity, Session, CensusEntry }

// A process belongs to a run if it's `known` to, if it has the run's tag, if it's in one of the
// `sessions` that the helpers began, or if its parent or its session's leader belongs. No one sign
// is enough, since a process can clear its variables, be orphaned or start a session.
pub fn of_run(
  id: Str,
  known: Set<Identity>,
  sessions: [Session],
  census: [CensusEntry],
) -> List<Identity> {
  // Nobody with a sign of belonging is missed.
  claim every process in census {
    if has_sign(process, id, known, sessions) { result.has(process.status.identity) }
  }

  // Nor is an untagged process whose parent or session's leader was found.
  claim every process in census {
    if process.tag is none and result.any(found => descends(process, found.pid)) {
      result.has(process.status.identity)
    }
  }

  // No stranger is found: any list of numbers that misses nobody in those ways has all that are.
  claim every family: List<Int> {
    if misses_nobody(family, id, known, sessions, census) {
      every found in result { family.has(found.pid) }
    }
  }

  with_sign = census.filter(process => {
    process.tag == id
      or known.has(process.status.identity)
      or (process.tag is none and sessions.any(begun => {
        begun.leader == process.status.session and begun.serial == process.session_serial
      }))
  })

  roots = Set.of(with_sign.map(process => process.status.identity))

  // A descendant with another run's tag is that run's, and so is what descends from it.
  candidates = census.filter_map(process => {
    if process.tag is none or roots.has(process.status.identity) { process.status } else { none }
  })

  lineage.of(roots, candidates)
}

spec fn has_sign(process: CensusEntry, id: Str, known: Set<Identity>, sessions: [Session]) -> Bool {
  process.tag == id
    or known.has(process.status.identity)
    or (process.tag is none and any begun in sessions {
      process.status.session == begun.leader and process.session_serial == begun.serial
    })
}

spec fn descends(process: CensusEntry, pid: Int) -> Bool {
  process.status.parent == pid or process.status.session == pid
}

spec fn misses_nobody(
  family: [Int],
  id: Str,
  known: Set<Identity>,
  sessions: [Session],
  census: [CensusEntry],
) -> Bool {
  every process in census {
    has_relative = family.has(process.status.parent) or family.has(process.status.session)
    if has_sign(process, id, known, sessions) or (process.tag is none and has_relative) {
      family.has(process.status.identity.pid)
    }
  }
}

// Whether some process may be a helper's orphan, and may just as well be the orphan of a later
// process that had the helper's number. Only a session's serial tells those apart.
pub fn is_in_doubt(helpers: [Identity], sessions: [Session], census: [CensusEntry]) -> Bool {
  helpers.any(helper => {
    has_serial = sessions.any(begun => begun.leader == helper.pid)
    not census.any(process => process.status.identity.pid == helper.pid) and census.any(process => {
      process.status.session == helper.pid
        and process.tag is none
        and not process.status.has_exited
        and not (has_serial and process.session_serial is not none)
    })
  })
}
