// Finds out how the runs of `scratch run` stand, from /proc and their records, and changes nothing.
// launches.stet acts on what's found, and `list` shows it.
import ./descendants
import ./processes { CensusEntry, Identity, Place, Processes }
import ./records
import ./root { Root }
import ./runs { Launch, Outcome, Run }
import ./state { database }

// One look at all the runs. They share a census, which is only taken if one of them needs it.
pub type Round { root: Root, pub readonly here: Place, pub readonly census: Census? = none }

pub data Census { processes: List<CensusEntry>, guardians: Set<Identity>, keepers: Set<Identity> }

pub fn Round.new(root: Root, here: Place) -> Round { Round { root, here } }

// A run, and what was found of it. `gone` has those of its owners that have gone.
pub data Seen {
  id: Str,
  run: read Run,
  launch: read Launch,
  gone: List<Identity>,
  exit: Outcome,
  has_command_gone: Bool,
  was_keeper_killed: Bool,
}

pub fn Round.see(self, id: Str, run: Run, launch: Launch) -> Seen {
  from id, run, launch
  claim result.id == id and result.run == run and result.launch == launch
  claim every owner in result.gone { processes.has_gone(process: owner) returned true }

  // Only the run's own record can spare it a grace period, or show that no descendant is left.
  claim any records.read(_, asked) returned facts {
    asked == id
      and (result.exit is not :succeeded or facts.has(:succeeded))
      and (result.exit is not :unstarted or facts.has(:unstarted))
      and result.was_keeper_killed
        == (run.place == @here and result.gone.has(launch.keeper) and not facts.has(:emptied))
  }

  // An earlier run's work doesn't lose its grace period because a command couldn't start.
  claim if launch.is_resumed { result.exit is not :unstarted }

  gone = run.owners.filter(owner => processes.has_gone(owner, run.place, @here))
  has_command_gone = gone.has(launch.command) or not run.owners.has(launch.command)
  is_over = has_command_gone
    and processes.has_gone(launch.keeper, run.place, @here)
    and processes.has_gone(launch.caller, run.place, @here)

  // This comes last, so it has all that those which have gone will ever note.
  facts = records.read(@root, id)
  noted = records.outcome_of(facts)
  Seen {
    id,
    run,
    launch,
    gone,
    exit: match noted {
      :unreported if is_over => :failed
      :unstarted if launch.is_resumed => :failed
      else => noted
    },
    has_command_gone,
    was_keeper_killed: run.place == @here and gone.has(launch.keeper) and not facts.has(:emptied),
  }
}

fn take_census() -> Census? {
  :listed(processes) = Processes.census() else return none
  saved = database.state().runs.all().values()
  Census {
    processes,
    guardians: Set.of(saved.flat_map(run => run.guardians)),
    keepers: Set.of(saved.filter_map(run => run.launch?.keeper)),
  }
}

// Returns none if /proc can't be listed. Inner runs' keepers are among them.
pub fn Round.descendants_of(edit self, seen: Seen) -> List<Identity>? {
  if @census is none { @census = take_census() }
  census = try @census
  descendants.of_run(
    seen.id, seen.launch, seen.run.descendants, seen.was_keeper_killed, census.guardians,
    census.processes,
  )
}

// What's left of a run's own work once its command has gone.
pub fn Round.leftovers_of(edit self, seen: Seen) -> List<Identity> {
  run = seen.run
  if run.place != @here or not seen.has_command_gone or not run.owners.has(seen.launch.keeper) {
    return []
  }

  found = @descendants_of(seen) else return []
  census = @census else panic("they were found in it")

  // The census may be from before the command's exit.
  found.filter(
    process => not census.keepers.has(process) and not processes.has_gone(process, run.place, @here)
  )
}

// The owners and the outcome for `list`, which may come just after the command's exit.
pub fn Round.as_listed(edit self, id: Str, run: Run) -> (List<Identity>, Outcome) {
  launch = run.launch else return (run.owners, run.outcome)
  if run.stage is not :in_use { return (run.owners, run.outcome) }

  seen = @see(id, run, launch)
  named = run.owners.filter(owner => owner != launch.keeper and not seen.gone.has(owner))
  unnamed = @leftovers_of(seen).filter(process => not named.has(process))
  (named + unnamed, if run.outcome is :unreported { seen.exit } else { run.outcome })
}
