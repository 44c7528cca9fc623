// Finds what descends from some processes. kin.stet uses this for a run's helpers, and
// descendants.stet for its command.
import ./processes { Identity, Status }

// Returns the roots, and each process whose parent or session's leader is one that's returned.
// All of them come from `among`, in its order, and some may have exited.
pub fn of(roots: Set<Identity>, among: [Status]) -> List<Identity> {
  // Nobody is missed.
  claim every status in among {
    if roots.has(status.identity)
        or result.any(found => status.parent == found.pid or status.session == found.pid) {
      result.has(status.identity)
    }
  }

  // No stranger is found: any list of numbers that misses nobody has all that are.
  claim every family: List<Int> {
    if is_closed(family, roots, among) {
      every found in result { family.has(found.pid) }
    }
  }

  var pids = Set<Int>()
  loop {
    invariant every family: List<Int> {
      if is_closed(family, roots, among) {
        every pid in pids { family.has(pid) }
      }
    }

    count = pids.size
    spec before = pids
    for at, status in among {
      invariant pids.size >= count and (pids.size > count or identical(pids, before))
      invariant pids.size > count or every earlier in among[..at] {
        if roots.has(earlier.identity) or pids.has(earlier.parent) or pids.has(earlier.session) {
          pids.has(earlier.identity.pid)
        }
      }

      if roots.has(status.identity) or pids.has(status.parent) or pids.has(status.session) {
        pids.add(status.identity.pid)
      }
    }

    if pids.size == count { break }
  }

  among.map(status => status.identity).filter(process => pids.has(process.pid))
}

// Whether these numbers include the roots', and those of each one's children and session.
pub spec fn is_closed(family: [Int], roots: Set<Identity>, among: [Status]) -> Bool {
  every status in among {
    if roots.has(status.identity) or family.has(status.parent) or family.has(status.session) {
      family.has(status.identity.pid)
    }
  }
}
