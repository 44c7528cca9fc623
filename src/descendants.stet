// Finds the processes that descend from the command of a `scratch run`.
import ./kin
import ./processes { Identity, Tagged }
import ./runs { Launch }

// Returns those that are running, with the command and the keeper. `remembered` has any that were
// found before, and `guardians` has every helper's.
//
// While the keeper lives, they're just what's below it. If it `was_killed`, its orphans have other
// parents, and the run's variable has to do. A stranger may have that too, so it's a last resort.
pub fn of_run(
  id: Str,
  launch: Launch,
  remembered: [Identity],
  was_killed: Bool,
  guardians: Set<Identity>,
  census: [Tagged],
) -> List<Identity> {
  // The search starts from nothing but the run's own processes, unless the keeper was killed.
  claim if not was_killed { with_variable never called }

  var roots = Set.of([launch.command, launch.keeper])
  roots.extend(remembered)
  if was_killed { roots.extend(with_variable(id, launch, census)) }

  // A keeper adopts the guardians of a daemon that its command started.
  others = census.filter(process => not guardians.has(process.status.identity))
  running_below(roots, others)
}

// Helpers and cleanup commands inherit the variable from the script that asks for them. What tells
// them apart is a tag that the command didn't have.
fn with_variable(id: Str, launch: Launch, census: [Tagged]) -> List<Identity> {
  claim every found in result {
    any process in census { process.status.identity == found and process.run == id }
  }

  tagged = census.filter(process => process.tag is not none and process.tag != launch.tag)
  helping = Set.of(running_below(Set.of(tagged.map(process => process.status.identity)), census))
  census
    .filter(process => process.run == id and not helping.has(process.status.identity))
    .map(process => process.status.identity)
}

// The roots and their descendants, whatever their tags.
fn running_below(roots: Set<Identity>, census: [Tagged]) -> List<Identity> {
  family = Set.of(kin.of_run("", roots, [], census.map(process => Tagged { ..process, tag: none })))
  census
    .filter(process => family.has(process.status.identity) and not process.status.has_exited)
    .map(process => process.status.identity)
}
