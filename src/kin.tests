import ./processes { Pid, Status }

const helper = Identity { pid: 50, started: 900 }
const its_session = Session { leader: 50, serial: 7 }

fn process(
  pid: Pid,
  parent: Int,
  session: Int,
  tag: Text? = none,
  started: Int = 900,
) -> CensusEntry {
  identity = Identity { pid, started }
  CensusEntry {
    status: Status { identity, parent, session, has_exited: false },
    tag,
    session_serial: none,
  }
}

fn found_in(census: [CensusEntry]) -> List<Pid> {
  of_run("dock", Set.of([helper]), [its_session], census).map(found => found.pid)
}

test "descendants are found by their parent, their session or their tag, in any order" {
  expect found_in([
    process(10, parent: 20, session: 10),
    process(20, parent: 1, session: 50),
    process(30, parent: 1, session: 29, tag: "dock"),
    process(50, parent: 5, session: 50),
  ]) == [10, 20, 30, 50]
}

test "a process that has a helper's old number isn't found, and nor are its children" {
  expect found_in([
    process(50, parent: 1, session: 50, started: 901),
    process(51, parent: 50, session: 50, started: 902),
  ]) == []
}

test "a tagged process doesn't bring in its parent, its neighbors or another run's helper" {
  expect found_in([
    process(10, parent: 1, session: 10),
    process(11, parent: 10, session: 10),
    process(12, parent: 10, session: 10, tag: "dock"),
    process(13, parent: 12, session: 13, tag: "fold"),
  ]) == [12]
}

// What becomes of an orphan in session 50, given whether the helper's serial was recorded.
fn orphan_with(session_serial: Int?, is_recorded: Bool) -> Text {
  census = [CensusEntry { ..process(51, parent: 1, session: 50), session_serial }]
  sessions: List<Session> = if is_recorded { [its_session] } else { [] }
  match (
    of_run("dock", Set.of([helper]), sessions, census),
    is_in_doubt([helper], sessions, census),
  ) {
    ([], false) => "ignored"
    ([], true) => "waited for"
    (_, false) => "stopped"
    (_, true) => "both"
  }
}

test orphan_with {
  7, true     => "stopped"
  8, true     => "ignored"
  none, true  => "waited for"
  7, false    => "waited for"
  none, false => "waited for"
}

test "nothing is in doubt if the session's leader is there, or its orphan is tagged or a zombie" {
  orphan = process(51, parent: 1, session: 50)
  newcomer = process(50, parent: 1, session: 50, started: 901)
  zombie = CensusEntry { ..orphan, status: Status { ..orphan.status, has_exited: true } }
  expect not is_in_doubt([helper], [], [newcomer, orphan])
  expect not is_in_doubt([helper], [], [CensusEntry { ..orphan, tag: "fold" }, zombie])
}
