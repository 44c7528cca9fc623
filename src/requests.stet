// Carries out what scripts ask for. Each change is on disk before it's acknowledged.
import codec
import server/rules
import ./processes { Identity, Pid, Place }
import ./protocol { Listed, Name, Refused, Reply, Request }
import ./runs { Outcome, Run }
import ./state { State, database }

pub fn carry_out(request: Request, here: Place) -> Reply {
  match request {
    :open(open) => return Reply { run: open_run(open.name, identify(open.pid), here) }
    :share(share) => add_owner(share.run, identify(share.pid), here)
    :done(done) => report(done.run, :succeeded)
    :failed(failed) => report(failed.run, :failed)
    :list => return Reply { runs: list(database.state()) }
  }

  Reply {}
}

fn identify(pid: Pid) -> Identity {
  match processes.look(pid) {
    :seen(status) if not status.has_exited => status.identity
    :seen(_) | :absent => fail Refused { reason: "process {pid} isn't running" }
    :unreadable => fail Refused { reason: "process {pid} can't be read in /proc" }
  }
}

fn make_unique(name: Name) -> Text { "{name}-{codec.hex(Random.bytes(6))}" }

// Nothing can be added to a run once its cleaning has begun.
fn run_in_use(state: State, id: Str) -> Run {
  run = state.runs.get(id) else fail Refused { reason: "there's no such run" }
  if run.stage is not :in_use { fail Refused { reason: "that run has ended" } }
  run
}

fn open_run(name: Name, owner: Identity, here: Place) -> Text {
  id = make_unique(name)
  database.change(rules.no_caller(), (state, tx) => {
    state.runs.insert(id, Run.new(owner, here, tx.now))
  })

  id
}

fn add_owner(id: Str, owner: Identity, here: Place) {
  database.change(rules.no_caller(), (state, tx) => {
    tx.allow_when_full()
    var run = run_in_use(state, id)
    if run.place != here {
      fail Refused { reason: "that run is from another boot or machine" }
    }

    run.add_owner(owner)
    state.runs.put(id, run)
  })
}

fn report(id: Str, outcome: Outcome) {
  database.change(rules.no_caller(), (state, tx) => {
    tx.allow_when_full()
    var run = run_in_use(state, id)
    run.report(outcome)
    state.runs.put(id, run)
  })
}

fn list(state: State) -> List<Listed> {
  var listed = List<Listed>()
  for (id, run) in state.runs.all().to_list() {
    listed.push(Listed {
      run: id,
      stage: run.stage,
      outcome: run.outcome,
      since: run.since,
      owners: run.owners.map(owner => owner.pid),
    })
  }

  listed.sorted_by(entry => entry.since)
}
