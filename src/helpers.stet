// Starts a run's helper processes, and stops them once it has ended.
import exec
import unix
import ./guardians { Helper }
import ./kin
import ./processes { CensusEntry, Identity, Pid, Place, Processes, Session, empty_censuses_needed }
import ./progress { Ended }
import ./protocol { Instruction }
import ./runs { Run }
import ./terminations { Termination }

// The guardians that are this daemon's children. Each is collected when its run has ended.
pub shared port Started = Children { add, take_all }

pub type Children { by_run: Map<Text, List<exec.ChildId>> }

pub fn Children.new() -> Children { Children { by_run: Map() } }

fn Children.add(edit self, id: Str, child: exec.ChildId) {
  @by_run.get_or_insert(id, []).push(child)
}

fn Children.take_all(edit self, id: Str) -> List<exec.ChildId> { @by_run.swap_remove(id) else [] }

// Starts a helper, and kills it again unless `record` succeeds, which also gets its guardian.
pub fn start<E>(instruction: Instruction, record: fn(Helper, Identity) fails E) -> Pid {
  (pid, guardian) = guardians.start(instruction, record)
  Started.add(instruction.run, guardian)
  pid
}

// Has the runs whose helpers are being stopped. They get `patience` between SIGTERM and SIGKILL.
pub type Stopper { here: Place, patience: Duration, stops: Map<Text, Stop> = Map() }

// `known` has every process found so far, which may be all that ties it to the run once its parent
// has exited.
type Stop {
  helpers: List<Identity> = [],
  guardians: List<Identity> = [],
  sessions: List<Session> = [],
  known: Set<Identity> = Set(),
  termination: Termination = Termination.new(),
  empty_censuses: Int = 0,
}

fn Stop.new(run: Run, here: Place) -> Stop {
  claim every process: Identity {
    result.known.has(process)
      == (run.place == here and (run.helpers.has(process) or run.guardians.has(process)))
  }

  claim result.guardians == if run.place == here { run.guardians } else { [] }
  claim result.sessions == if run.place == here { run.sessions } else { [] }
  claim result.empty_censuses == 0

  // After a reboot, a helper's identity or its session's serial could be some other process's.
  if run.place != here { return Stop {} }
  known = Set.of(run.helpers + run.guardians)
  Stop { helpers: run.helpers, guardians: run.guardians, sessions: run.sessions, known }
}

pub fn Stopper.new(here: Place, patience: Duration) -> Stopper { Stopper { here, patience } }

// Takes each stopping run one step on. A run whose helper can't be killed stays at this stage.
pub fn Stopper.step(edit self) {
  // Signals are only sent for a run that has no owner and is at this stage.
  claim never uses Processes.signal except [Stop.signal_survivors]
  claim before Stop.signal_survivors(_, id, _, _) { progress.was_listed_at(id, :stopping) }

  claim before Stop.signal_survivors(_, _, census, _) {
    any Processes.census returned :listed(taken) { taken == census }
  }

  // A run only goes on once enough censuses in a row have found none of its processes.
  claim before progress.advance(id, finished) {
    finished is :stopping
      and any Stop.signal_survivors(stop, checked, _, _) returned _ {
        checked == id and stop.empty_censuses >= 2
      }
  }

  stopping = Ended.at_stage(:stopping)
  if stopping.is_empty() { return }
  :listed(census) = Processes.census() else return

  for (id, run) in stopping {
    edit stop = @stops.get_or_insert(id, Stop.new(run, @here))
    stop.signal_survivors(id, census, @patience)
    if stop.empty_censuses < empty_censuses_needed { continue }

    @stops.swap_remove(id)
    for child in Started.take_all(id) { _ = exec.wait_for_end(child) }
    progress.advance(id, finished: :stopping)
  }
}

fn Stop.signal_survivors(edit self, id: Str, census: [CensusEntry], patience: Duration) {
  // A census counts as empty only if each process that was ever found is seen to have gone.
  claim every process in old @known { @known.has(process) }
  claim if @empty_censuses > 0 {
    every process in @known { processes.shows_gone(process: process) returned true }
  }

  // And only if none of them was new or running in it, since that one may have started another.
  claim if @empty_censuses > 0 {
    every process in census {
      status = process.status
      if @known.has(status.identity) { status.has_exited and (old @known).has(status.identity) }
    }
  }

  claim @empty_censuses == 0 or @empty_censuses == old @empty_censuses + 1
  claim if kin.is_in_doubt(old @helpers, old @sessions, census) { @empty_censuses == 0 }

  // It adds just the run's kin to what's known, and signals no other process.
  claim any kin.of_run(run, _, _, among) returned found {
    run == id and among == census and every process: Identity {
      @known.has(process) == ((old @known).has(process) or found.has(process))
    }
  }

  claim before kin.of_run(_, known, sessions, among) {
    identical(known, old @known) and sessions == old @sessions and among == census
  }

  claim before Processes.signal(process, _) {
    (old @known).has(process)
      or any kin.of_run(run, _, _, _) returned found { run == id and found.has(process) }
  }

  // A guardian is only ever ended if it's the parent of a process that isn't the run's to stop.
  claim before Processes.signal(process, kind) {
    if (old @guardians).has(process) and kind is not :cont {
      any has_foreign_child(guardian, _, among) returned true {
        guardian == process and among == census
      }
    }
  }

  its_kin = kin.of_run(id, @known, @sessions, census)
  has_newcomer = its_kin.any(process => not @known.has(process))
  @known.extend(its_kin)
  running = census
    .filter(process => @known.has(process.status.identity) and not process.status.has_exited)
    .map(process => process.status.identity)
  survivors = running.filter(process => not @guardians.has(process))
  if survivors.is_empty() {
    // Only guardians are left. Each exits by itself after its last child, unless it's paused.
    for guardian in running {
      can_go = not has_newcomer and has_foreign_child(guardian, @known, census)
      Processes.signal(guardian, if can_go { :kill } else { :cont })
    }

    // A process in doubt can't be signaled, and nor can the folders go from under it.
    is_empty = running.is_empty()
      and not has_newcomer
      and not kin.is_in_doubt(@helpers, @sessions, census)
      and @known.keys().all(process => processes.shows_gone(processes.look(process.pid), process))
    @empty_censuses = if is_empty { @empty_censuses + 1 } else { 0 }
    return
  }

  @empty_censuses = 0
  @termination.signal(survivors, patience)
}

// Such a child is another run's, or is this daemon, if a helper started that.
fn has_foreign_child(guardian: Identity, known: Set<Identity>, census: [CensusEntry]) -> Bool {
  Process.identity().parent == guardian.pid or census.any(process => {
    status = process.status
    status.parent == guardian.pid and not status.has_exited and not known.has(status.identity)
  })
}
