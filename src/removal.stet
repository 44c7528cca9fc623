// Removes the folders of runs that have ended, one run at a time.
import cores
import io
import tasks
import unix
import ./folders { Removal }
import ./hangs { Hung }
import ./marks { Mark }
import ./policy { Policy }
import ./progress { Ended }
import ./root { Root }
import ./run_files
import ./search { Findings, Search }
import ./state { Folder, database }
import ./survey { Survey }
import ./waits { Waits }

const retry_delay = 1m

// A survey follows every run's marked paths, so runs that go in quick succession share one.
const survey_lifetime = 1s

// `retries` has the runs whose removal failed, and when to try each again.
pub type Remover {
  root: Root,
  policy: Policy,
  retries: Map<Text, MonotonicTime> = Map(),
  surveyed: Surveyed? = none,
}

// `runs` are those whose helpers and commands, which may change links, had finished before it.
data Surveyed { survey: Frozen<Survey>, runs: Set<Text>, expires: MonotonicTime }

pub fn Remover.new(root: Root, policy: Policy) -> Remover { Remover { root, policy } }

// Removes all that should go now.
pub fn Remover.catch_up(edit self) {
  // Files are only removed for a run that has no owner and is at the last stage.
  claim never uses folders.remove except [remove_files]
  claim before remove_files(_, id, _) { progress.was_listed_at(id, :removing) }

  // A run only gets to that stage by being chosen.
  claim before progress.advance(id, finished) {
    finished is :waiting and last Remover.next_run returned some(chosen) and chosen == id
  }

  loop {
    for (id, _) in Ended.at_stage(:removing) {
      if @retries.get(id) is some(at) and Clock.monotonic() < at { continue }
      if not Waits.is_searching(id) { @remove_run(id) }
    }

    progress.advance(@next_run() else return, finished: :waiting)
  }
}

// The disk is measured again for each run, so that no more go early than have to.
fn Remover.next_run(self) -> Text? {
  // The choice goes by this policy, the clock, and a new measure of the root's disk.
  claim before Policy.choose(policy, _, now, is_short) {
    policy == @policy
      and (last Clock.now returned time and time == now)
      and any FileInfo.disk_space(path) returned answer {
        path == @root.path and is_short == (answer is :ok(space) and @policy.is_short(space))
      }
  }

  // It's among all the runs that are waiting, and the one that's chosen is returned.
  claim if result is some(id) {
    any Ended.at_stage(stage) returned listed {
      stage is :waiting
        and any Policy.choose(_, runs, _, _) returned some(chosen) {
          runs == listed.map(entry => entry.1) and listed.get(chosen)?.0 == id
        }
    }
  }

  claim if result is none {
    any Ended.at_stage(stage) returned listed {
      stage is :waiting
        and (listed.is_empty()
          or any Policy.choose(_, runs, _, _) returned chosen {
            runs == listed.map(entry => entry.1) and chosen is none
          })
    }
  }

  waiting = Ended.at_stage(:waiting)
  if waiting.is_empty() { return none }

  // A disk that can't be measured is no reason to cut a grace period short.
  is_short = FileInfo.disk_space(@root.path) is :ok(space) and @policy.is_short(space)
  chosen = try @policy.choose(waiting.map(((_, run)) => run), Clock.now(), is_short)
  waiting[chosen].0
}

// A run that's stuck, as on a mount, doesn't hold up the others.
fn Remover.remove_run(edit self, id: Str) {
  // What it spares is what was found for this run.
  claim before remove_files(_, removed, given) {
    removed == id
      and any Remover.findings_for(_, asked) returned some(found) {
        asked == id and identical(found, given)
      }
  }

  {
    findings = @findings_for(id) else return
    routes = findings.routes_of(database.state().marked_paths_of(id))
    is_stage_saved = database.state().runs.get(id)?.stage == :removing
    if not is_stage_saved { run_files.make_removal_sign(@root, id) }
    progress.forget(id, not_found: remove_files(@root, id, findings), routes: routes)
  } catch e {
    if tasks.cancel_reason() is some(reason) { fail reason }
    @retries[id] = Clock.monotonic() + retry_delay
    return Log.line("{id}: its removal will be tried again in {retry_delay}: {e}")
  }

  run_files.drop_removal_sign(@root, id)
  @retries.swap_remove(id)
  Log.line("{id}: cleaned up")
}

// Returns none if that takes a disk which hangs. The search then goes on in a task of its own.
fn Remover.findings_for(edit self, id: Str) -> Findings? {
  late = Waits.take_findings(id)
  survey = @survey_for(id)
  search = search_for(@root, id, survey) else return Findings.empty()
  hangs.unless_hung(Waits.hung_places(), watch => search.run(watch)) catch Hung { place } {
    if place is some(hung) { Waits.add_place(hung) }

    // What a late search found may be old, so it's only used if the disk is always this slow.
    if late is none {
      Log.line("{id}: its removal waits for a disk that doesn't answer")
      Waits.add_search(id, search)
    }

    return late
  }
}

fn Remover.survey_for(edit self, id: Str) -> Frozen<Survey> {
  if @surveyed is some(last) and last.runs.has(id) and Clock.monotonic() < last.expires {
    return last.survey
  }

  ready = Ended.at_stage(:waiting) + Ended.at_stage(:removing)
  survey = Frozen.of(Survey.of(database.state().all_marked_paths().keys(), @root.path))
  @surveyed = Surveyed {
    survey,
    runs: Set.of(ready.map(((run, _)) => run)),
    expires: Clock.monotonic() + survey_lifetime,
  }

  survey
}

// Returns none for a run that has no marks, and that no marked path leads through.
fn search_for(root: Root, id: Str, survey: Survey) -> Search? {
  state = database.state()
  scratch = state.folders_of(id).map(((name, folder)) => (name, folder.stamp))
  var saved = List<Mark>(), paths = state.marked_paths_of(id)
  for (folder, _) in scratch {
    saved.append(state.kept_in(folder).map(path => Mark { folder, path }))
    paths.add_all(survey.paths_through(folder))
  }

  if saved.is_empty() and paths.is_empty() { return none }
  survey.check(paths)

  others = state.protected_from(id).difference(Set.of(scratch.map(((_, stamp)) => stamp)))
  Search { root: root.path, scratch, others, saved, paths, files: state.marked_files_of(id) }
}

// Returns the names of the folders that weren't found.
fn remove_files(root: Root, id: Str, findings: Findings) -> List<Text> {
  // Only this run's folders are removed, its log and its record.
  claim never uses files except [folders.remove, io.remove]
  claim before io.remove(path, _) {
    path == run_files.log(root, id) or path == run_files.record(root, id)
  }

  claim before remove_folder(_, _, folder, given) {
    folder.run == id and identical(given, findings)
  }

  var failure: io.Error? = none, not_found = List<Text>()
  for (name, folder) in database.state().folders_of(id) {
    removal = remove_folder(root, name, folder, findings) catch io.Error(e) {
      failure = e
      continue
    }

    if removal is :missing | :replaced { not_found.push(name) }
  }

  run_files.remove_log_and_record(root, id)
  if failure is some(e) { fail e }
  not_found
}

fn remove_folder(root: Root, name: Str, folder: Folder, findings: Findings) -> Removal {
  // The removal gets the stamp that was saved for this folder, and the folders to avoid.
  claim before folders.remove(in_root, removed, stamp, _, others) {
    in_root == root.path
      and removed == name
      and stamp == folder.stamp
      and any state.State.protected_from(_, id) returned stamps {
        id == folder.run and identical(stamps, others)
      }
  }

  // It gets just the marks that were saved for this folder, and those that the search found for it.
  claim before folders.remove(_, _, _, kept, _) {
    any state.State.kept_in(_, asked) returned saved {
      asked == name and every path: Text {
        kept.has(path) == (saved.has(path) or findings.kept_in(name).has(path))
      }
    }
  }

  kept = database.state().kept_in(name).union(findings.kept_in(name))
  others = database.state().protected_from(folder.run)

  // Removing one huge file can take a long time, and scripts shouldn't have to wait for that.
  removal =
    cores.without_blocking(() => folders.remove(root.path, name, folder.stamp, kept, others))
  match removal {
    :removed | :missing => {}
    :spared => Log.line("{name} stays, with only what was marked to keep or is another run's")
    :replaced => Log.line("{name} isn't the folder that was made, so it's left alone")
  }

  removal
}
