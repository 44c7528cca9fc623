// Finds the processes that descend from the command of a `scratch run`.
import ./lineage
import ./processes { Identity, CensusEntry }
import ./runs { Launch }

// Returns those that are running, with the command and the keeper. `remembered` has any that were
// found before, and `guardians` has every helper's.
//
// While the keeper lives, they're just what's below it. If it `was_killed`, its orphans have other
// parents, and the run's variable has to do. A stranger may have that too, so it's a last resort.
pub fn of_run(
  id: Str,
  launch: Launch,
  remembered: [Identity],
  was_killed: Bool,
  guardians: Set<Identity>,
  census: [CensusEntry],
) -> List<Identity> {
  // No stranger is found, whatever its variables, unless the keeper was killed. That is, any list
  // of numbers with the run's own processes, and their children and sessions, has all that are
  // found.
  claim every family: List<Int> {
    is_complete = every process in census {
      status = process.status
      is_own = status.identity == launch.command
        or status.identity == launch.keeper
        or remembered.has(status.identity)
      if is_own
          or (was_killed and process.run == id)
          or family.has(status.parent)
          or family.has(status.session) {
        family.has(status.identity.pid)
      }
    }

    if is_complete {
      every found in result { family.has(found.pid) }
    }
  }

  // No running child of one that's found is missed, unless it's a helper's guardian.
  claim every process in census {
    status = process.status
    if not status.has_exited
        and not guardians.has(status.identity)
        and (status.identity == launch.command
          or status.identity == launch.keeper
          or result.any(found => found.pid == status.parent)) {
      result.has(status.identity)
    }
  }

  var roots = Set.of([launch.command, launch.keeper])
  roots.extend(remembered)
  if was_killed { roots.extend(with_variable(id, launch, census)) }

  // A keeper adopts the guardians of a daemon that its command started.
  others = census.filter(process => not guardians.has(process.status.identity))
  running_below(roots, others)
}

// What a keeper finds below itself. A census leaves out the process that takes it.
pub fn of_keeper(keeper: Int, census: [CensusEntry]) -> List<Identity> {
  children = census.filter(process => process.status.parent == keeper)
  running_below(Set.of(children.map(process => process.status.identity)), census)
}

// Helpers and cleanup commands inherit the variable from the script that asks for them. What tells
// them apart is a tag that the command didn't have.
fn with_variable(id: Str, launch: Launch, census: [CensusEntry]) -> List<Identity> {
  claim every found in result {
    any process in census { process.status.identity == found and process.run == id }
  }

  tagged = census.filter(process => process.tag is not none and process.tag != launch.tag)
  helping = Set.of(running_below(Set.of(tagged.map(process => process.status.identity)), census))
  census
    .filter(process => process.run == id and not helping.has(process.status.identity))
    .map(process => process.status.identity)
}

// The roots and their descendants, whatever their tags.
fn running_below(roots: Set<Identity>, census: [CensusEntry]) -> List<Identity> {
  claim every family: List<Int> {
    if is_closed(family, roots, census) {
      every found in result { family.has(found.pid) }
    }
  }

  claim every process in census {
    status = process.status
    if not status.has_exited
        and (roots.has(status.identity) or result.any(found => found.pid == status.parent)) {
      result.has(status.identity)
    }
  }

  related = Set.of(lineage.of(roots, census.map(process => process.status)))
  census
    .filter(process => related.has(process.status.identity) and not process.status.has_exited)
    .map(process => process.status.identity)
}

// Whether these numbers include the roots', and those of each one's children and session.
spec fn is_closed(family: [Int], roots: Set<Identity>, census: [CensusEntry]) -> Bool {
  every process in census {
    status = process.status
    if roots.has(status.identity) or family.has(status.parent) or family.has(status.session) {
      family.has(status.identity.pid)
    }
  }
}
