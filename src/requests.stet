// Carries out what scripts ask for. Each change is on disk before it's acknowledged.
import cores
import io
import semaphore
import server/rules
import server/saved_state
import ./folders
import ./helpers
import ./marks
import ./processes { Identity, Pid, Place }
import ./programs { Program }
import ./progress { StageLock }
import ./protocol { Instruction, Listed, Name, Refused, Reply, Request, make_unique }
import ./records
import ./resumes
import ./root { Root }
import ./rounds { Round }
import ./run_files
import ./runs { Outcome, Run }
import ./state { Folder, State, database }

pub fn carry_out(request: Request, root: Root, here: Place) -> Reply {
  match request {
    :open(open) => return Reply { run: locked(() => open_run(open.name, identify(open.pid), here)) }
    :launch(launch) => return Reply { path: locked(() => open_launched_run(launch, root, here)) }
    :share(share) => locked(() => add_owner(share.run, identify(share.pid), here))
    :folder(folder) => return Reply {
      path: locked(() => add_folder(folder.run, folder.name, root)),
    }
    :helper(helper) => return Reply { pid: locked(() => add_helper(helper, here)) }
    :cleanup(cleanup) => locked(() => add_cleanup(cleanup.run, cleanup.program(), root))
    :keep(keep) => mark_to_keep(keep.path, root)
    :done(done) => locked(() => report(done.run, :succeeded))
    :failed(failed) => locked(() => report(failed.run, :failed))
    :list => return Reply { runs: locked(() => list(database.state(), root, here)) }
  }

  Reply {}
}

// No run changes while `work` runs.
fn locked<R: Owned, E>(work: fn() -> R fails E) -> R { semaphore.with_permit(StageLock, work) }

fn identify(pid: Pid) -> Identity {
  match processes.look_up(pid) {
    :seen(status) if not status.has_exited => status.identity
    :seen(_) | :absent => fail Refused { reason: "process {pid} isn't running" }
    :unreadable => fail Refused { reason: "process {pid} can't be read in /proc" }
  }
}

// Nothing can be added to a run once its cleaning has begun.
fn run_in_use(id: Str) -> Run {
  run = progress.latest(id) else fail Refused { reason: "there's no such run" }
  if run.stage is not :in_use { fail Refused { reason: "that run has ended" } }
  run
}

// All of a run's processes have to be from one place.
fn run_in_use_at(id: Str, here: Place) -> Run {
  run = run_in_use(id)
  if run.place != here {
    fail Refused { reason: "that run is from another boot or machine" }
  }

  run
}

fn open_run(name: Name, owner: Identity, here: Place) -> Text {
  id = make_unique(name)
  database.change(rules.no_caller(), (state, tx) => {
    state.runs.insert(id, Run.new(owner, here, tx.now))
  })

  id
}

// `scratch run` chooses the id, so that it can note a failure to start even if the reply is lost.
// Returns the path for TMPDIR if the run resumes another.
fn open_launched_run(asked: protocol.Launch, root: Root, here: Place) -> Text? {
  // It only takes over the run that was asked for, if that can be resumed, and touches no folder.
  claim before State.hand_over(_, from, to) {
    asked.resume == from
      and to == asked.run
      and any resumes.plan(planned, _, place) returned _ { planned == from and place == here }
  }

  claim never uses files except [
    files.read,
    records.create,
    records.discard,
    resumes.retire,
    saved_state.Store,
  ]

  if progress.latest(asked.run) is not none { fail Refused { reason: "that id is taken" } }
  launch = runs.Launch {
    command: identify(asked.command),
    keeper: identify(asked.keeper),
    caller: identify(asked.caller),
    tag: asked.tag,
    linger: asked.linger,
    is_resumed: asked.resume is not none,
  }

  handover = asked.resume.map(earlier => resumes.plan(earlier, root, here))
  records.create(root, asked.run)
  database.change(rules.no_caller(), (state, tx) => {
    var run = Run.launched(launch, here, tx.now)
    if handover is some(planned) {
      run.set_tmpdir(planned.tmpdir)
      state.hand_over(planned.from, to: asked.run)
    }

    state.runs.insert(asked.run, run)
  }) catch e {
    if e.had_no_effect() { records.discard(root, asked.run) }
    fail e
  }

  done = try handover
  Log.line("{done.from}: resumed as {asked.run}")
  resumes.retire(done.from, root)
  done.path
}

fn save(id: Str, run: Run) {
  database.change(rules.no_caller(), (state, tx) => {
    tx.allow_when_full()
    state.runs.put(id, run)
  })
}

fn add_owner(id: Str, owner: Identity, here: Place) {
  var run = run_in_use_at(id, here)

  run.add_owner(owner)
  save(id, run)
}

// A crash between making the folder and saving it leaves an empty one that nobody was told of. In
// the other order, the daemon could take someone else's folder for its own.
fn add_folder(id: Str, label: Name, root: Root) -> Text {
  // The only folder that this removes is the one that it has just made.
  claim before folders.remove(_, removed, stamp, _, _) {
    any folders.create(_, made) returned its_stamp { made == removed and its_stamp == stamp }
  }

  _ = run_in_use(id)
  name = make_unique(label)
  path = "{io.real_path(root.path)}/{name}"
  stamp = folders.create(root.path, name)
  database.change(rules.no_caller(), (state, _) => {
    state.add_folder(name, Folder { run: id, stamp })
  }) catch e {
    _ = folders.remove(root.path, name, stamp)
    fail e
  }

  path
}

fn add_helper(instruction: Instruction, here: Place) -> Pid {
  var run = run_in_use_at(instruction.run, here)
  helpers.start(instruction, (helper, guardian) => {
    run.add_helper(helper.identity, helper.session_serial, guardian)
    save(instruction.run, run)
  })
}

fn add_cleanup(id: Str, program: Program, root: Root) {
  var run = run_in_use(id)

  // Later there will be no script to tell.
  if program.options(id, run_files.log(root, id), :default).why_invalid(program.to_command())
      is some(why) {
    fail Refused { reason: "that command could never start: {why}" }
  }

  number = run.cleanups_left
  run.add_cleanup()
  database.change(rules.no_caller(), (state, _) => {
    state.cleanups.insert((id, number), program)
    state.runs.put(id, run)
  })
}

// This works during the grace period too, so that whoever inspects a run can rescue its results.
// The path is followed before `StageLock` is taken, since a disk on its way may hang.
fn mark_to_keep(path: Str, root: Root) {
  earlier = database.state()
  root_path = io.real_path(root.path)
  route = cores.without_blocking(() => marks.resolve(path, root_path))
  ends = route.ends.filter(mark => database.state().folders.has(mark.folder))
  if ends.is_empty() {
    fail Refused { reason: "that isn't in a scratch folder, or its parent doesn't exist" }
  }

  files =
    cores.without_blocking(() => ends.filter_map(end => (end, try end.fingerprint(root_path))))
  locked(() => {
    for mark in route.marks() {
      // Its run may even have been resumed or forgotten meanwhile.
      folder = database.state().folders.get(mark.folder) else earlier.folders.get(mark.folder)
      if folder is some(found) and progress.latest(found.run)?.stage is none | some(:removing) {
        fail Refused { reason: "it's too late, since that folder is being removed" }
      }
    }

    database.change(rules.no_caller(), (state, tx) => {
      tx.allow_when_full()
      state.keep(path, route.marks(), tx.now)
      for (mark, file) in files { state.keep_file(mark, file) }
    })
  })
}

fn report(id: Str, outcome: Outcome) {
  var run = run_in_use(id)
  run.report(outcome)
  save(id, run)
}

fn list(state: State, root: Root, here: Place) -> List<Listed> {
  root_path = io.real_path(root.path)
  var listed = List<Listed>(), round = Round.new(root, here)
  for (id, saved) in state.runs.all().to_list() {
    run = progress.Ended.get(id) else saved
    (owners, outcome) = round.as_listed(id, run)
    names = state.folders_of(id).map(((name, _)) => name)
    listed.push(Listed {
      run: id,
      stage: run.stage,
      outcome,
      since: run.since,
      owners: owners.map(owner => owner.pid),
      helpers: run.helpers.map(helper => helper.pid),
      cleanups_left: run.cleanups_left,
      folders: names.map(name => "{root_path}/{name}"),
      kept: names.flat_map(name => state.kept_in(name).map(path => "{root_path}/{name}/{path}")),
    })
  }

  listed.sorted_by(entry => entry.since)
}
