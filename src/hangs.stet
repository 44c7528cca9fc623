// Gives up on work whose disk has stopped answering, as a dead network share does. It goes by the
// work's steps and not by its length, since a large tree on a good disk takes long too.
import cores
import tasks

// A disk counts as hung after this many checks in a row find no new step. Counting them, and not
// reading the clock, leaves out any time for which the daemon itself was held up.
const checks_allowed = 30
const check_interval = 100ms

// `place` is the path that was being looked up, if the work was at one.
pub data Hung { place: Text? }

locked port Pulse = Steps { begin, add, latest, end }

default Pulse = Steps {}

// The latest step of each piece of work that's being watched, by its number.
type Steps { by_work: Map<Int, Step> = Map(), next_work: Int = 0 }

data Step { number: Int = 0, place: Text? = none }

fn Steps.begin(edit self) -> Int {
  @next_work += 1
  @by_work[@next_work] = Step {}
  @next_work
}

fn Steps.add(edit self, work: Int, place: Str?) {
  if edit @by_work.get(work) is some(step) { step = Step { number: step.number + 1, place } }
}

fn Steps.latest(self, work: Int) -> Step? { @by_work.get(work) }
fn Steps.end(edit self, work: Int) { @by_work.swap_remove(work) }

// What work reports its steps to. A `limited` one has the places that are known to hang.
pub type Watch = unlimited | limited(work: Int, hung: Set<Text>)

pub fn Watch.step(self) {
  if self is :limited(work, _) { Pulse.add(work, none) }
}

pub fn Watch.before_lookup(self, place: Str) {
  :limited(work, hung) = self else return
  if hung.has(place) { fail Hung { place } }
  Pulse.add(work, place)
}

// Runs `f` without blocking other tasks, and fails with Hung if its steps stop.
pub fn unless_hung<R: Owned, E>(
  known: Set<Text>,
  f: concurrent fn(Watch) -> R fails E | Hung,
) -> R {
  work = Pulse.begin()
  watch = Watch.limited(work, known)
  var stuck_at: Text? = none
  tasks.cancel_when_with(
    edit stuck_at,
    () => cores.without_blocking(() => f(watch)),
    place => {
      place = wait_for_hang(work)
      Pulse.end(work)
    },
  ) catch cores.Interrupted(_) {
    if tasks.cancel_reason() is some(reason) { fail reason }
    fail Hung { place: stuck_at }
  }
}

// Returns early if it's canceled.
fn wait_for_hang(work: Int) -> Text? {
  var seen = Pulse.latest(work), checks = 0
  while checks < checks_allowed and tasks.sleep(check_interval) is :woke {
    latest = Pulse.latest(work)
    (seen, checks) = (latest, if latest == seen { checks + 1 } else { 0 })
  }

  seen?.place
}
