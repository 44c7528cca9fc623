import ./processes { Pid, Status }

const helper = Identity { pid: 50, started: 900 }

fn process(pid: Pid, parent: Int, session: Int, tag: Text? = none, started: Int = 900) -> Tagged {
  identity = Identity { pid, started }
  Tagged { status: Status { identity, parent, session, has_exited: false }, tag }
}

fn found_in(census: [Tagged]) -> List<Pid> {
  of_run("dock", Set.of([helper]), census).map(found => found.pid)
}

test "descendants are found by their parent, their session or their tag, in any order" {
  expect found_in([
    process(10, parent: 20, session: 10),
    process(20, parent: 1, session: 50),
    process(30, parent: 1, session: 29, tag: "dock"),
    process(50, parent: 5, session: 50),
  ]) == [10, 20, 30, 50]
}

test "a process that has a helper's old number isn't found, and nor are its children" {
  expect found_in([
    process(50, parent: 1, session: 50, started: 901),
    process(51, parent: 50, session: 50, started: 902),
  ]) == []
}

test "a tagged process doesn't bring in its parent, its neighbors or another run's helper" {
  expect found_in([
    process(10, parent: 1, session: 10),
    process(11, parent: 10, session: 10),
    process(12, parent: 10, session: 10, tag: "dock"),
    process(13, parent: 12, session: 13, tag: "fold"),
  ]) == [12]
}
