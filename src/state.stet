// All that the daemon remembers. It's saved, so a restart carries on where the daemon stopped.
import server/saved_state
import server/store
import ./fingerprints { Fingerprint }
import ./folders { Stamp }
import ./marks { Mark }
import ./programs { Program }
import ./runs { Run }

const max_key_bytes = 8192  // The store takes no more, and adds one between two texts.

pub data State {
  runs: store.Table<Text, Run> = store.Table(),
  // Each run's cleanup commands, numbered from 0 as they were added.
  cleanups: store.Table<(Text, Int), Program> = store.Table(),
  // A folder's key is its name in the root.
  folders: store.Table<Text, Folder, store.InMemory, FolderIndexes> = store.Table(),
  // When each mark was saved, by its folder and its path below that. marks.stet explains the terms.
  kept: store.Table<(Text, Text), Moment> = store.Table(),
  // Each marked path as it was given, under each folder that it has led through.
  marked_paths: store.Table<(Text, Text), Moment> = store.Table(),
  // What each marked path named or led to as it was marked, by its folder, its path and its inode.
  marked_files: store.Table<(Text, Text, Int), Fingerprint> = store.Table(),
  // The folders of forgotten runs that had marks, and weren't found under their names.
  moved: store.Table<Text, Stamp> = store.Table(),
  // The folders of forgotten runs whose marks have yet to be dropped.
  unswept: store.Table<Text, Stamp> = store.Table(),
}

pub data Folder { run: Text, stamp: Stamp }

pub State is store.Tables
pub const database = saved_state.Database<State>.new()

pub data FolderIndexes { run: store.Index<Text> }

pub FolderIndexes is store.Indexes<Text, Folder> {
  fn add_keys(edit self, _name: Text, folder: Folder) { @run.add(folder.run) }
}

pub State is saved_state.Stored {
  fn rules(before: State, after: State, edit tx: saved_state.Tx) {
    only_forward = after.runs.all_changes(
      before.runs,
      (_, earlier, later) => match (earlier, later) {
        (some(from), some(to)) => Int(from.stage) <= Int(to.stage)
        else => true
      },
    )
    tx.guard_rule("a run never goes back to an earlier stage", only_forward)

    // Between them, these two stop a folder from being given to two runs.
    only_from_forgotten = after.folders.all_changes(
      before.folders,
      (_, earlier, later) => match (earlier, later) {
        (some(from), some(to)) => not after.runs.has(from.run) and after.runs.has(to.run)
        else => true
      },
    )
    tx.guard_rule("a folder only changes hands as its run is forgotten", only_from_forgotten)

    has_tmpdir = after.runs.all_changes(
      before.runs,
      (id, _, later) => later?.tmpdir is not some(name) or after.folders.get(name)?.run == id,
    )
    tx.guard_rule("a run's TMPDIR is one of its own folders", has_tmpdir)
  }
}

pub fn State.folders_of(self, id: Str) -> List<(Text, Folder)> {
  @folders.all_with_key(it => it.run, id).to_list()
}

// `scratch run` asks for its command's TMPDIR before that can ask for any other folder.
pub fn State.add_folder(edit self, name: Str, folder: Folder) {
  var run = @runs.get(folder.run) else panic("a folder is only made for a run that's in use")
  if run.launch is not none and @folders.count_by(it => it.run, folder.run) == 0 {
    run.set_tmpdir(name)
    @runs.put(folder.run, run)
  }

  @folders.insert(name, folder)
}

pub fn State.kept_in(self, folder: Str) -> Set<Text> {
  claim every path: Text { result.has(path) == (@kept.row((folder, path)) is not none) }

  Set.of(@kept.all().under(folder).keys().map(((_, path)) => path))
}

// Saves a marked path and the marks on its route. The store refuses any that's too long for a key.
pub fn State.keep(edit self, path: Str, marks: [Mark], now: Moment) {
  for mark in marks {
    @add_mark(mark.folder, mark.path, marked_path: path, now: now)
  }
}

// Saves a forgotten run's marked path for the other runs that it now leads through. It was accepted
// earlier, so nothing may be refused. A path that's too long just isn't followed again.
pub fn State.pass_on(edit self, path: Str, marks: [Mark], now: Moment) {
  for mark in marks {
    marked_path: Str? = if fits_in_key(mark.folder, path) { path } else { none }
    @add_mark(mark.folder, nearest_that_fits(mark), marked_path, now)
  }
}

// Does nothing unless this is a scratch folder.
fn State.add_mark(edit self, folder: Str, below: Str, marked_path: Str?, now: Moment) {
  if not @folders.has(folder) { return }
  @kept.put((folder, below), now)
  if marked_path is some(path) { @marked_paths.put((folder, path), now) }
}

// The mark's path or, if that's too long for a key, the nearest folder above it that isn't.
fn nearest_that_fits(mark: Mark) -> Str {
  var path = mark.path[..]
  while path != "" and not fits_in_key(mark.folder, path) {
    path = path[..(path.find_last('/') else 0)]
  }

  path
}

fn fits_in_key(folder: Str, path: Str) -> Bool { folder.size + path.size < max_key_bytes }

pub fn State.keep_file(edit self, mark: Mark, file: Fingerprint) {
  @marked_files.put((mark.folder, mark.path, file.inode), file)
}

pub fn State.marked_files_of(self, id: Str) -> List<Fingerprint> {
  @folders_of(id).flat_map(((name, _)) => @marked_files.all().under(name).values())
}

pub fn State.all_marked_paths(self) -> Set<Text> {
  Set.of(@marked_paths.all().keys().map(((_, path)) => path))
}

// The marked paths that have led through this run's folders.
pub fn State.marked_paths_of(self, id: Str) -> Set<Text> {
  keys = @folders_of(id).flat_map(((name, _)) => @marked_paths.all().under(name).keys())
  Set.of(keys.map(((_, path)) => path))
}

// The folders that this run's removal has to leave alone, if it finds them inside its own. A folder
// of the same run is only among them if it has marks, since it's due to go too.
pub fn State.protected_from(self, id: Str) -> Set<Stamp> {
  claim every name: Text {
    if @folders.row(name) is some(folder) and folder.run != id { result.has(folder.stamp) }
  }

  claim every name: Text {
    if @moved.row(name) is some(stamp) { result.has(stamp) }
  }

  var stamps = Set.of(@moved.all().values())
  for (name, folder) in @folders.all().to_list() {
    if folder.run != id or @has_marks(name) { stamps.add(folder.stamp) }
  }

  stamps
}

fn State.has_marks(self, folder: Str) -> Bool { @kept.count_under(folder) > 0 }

// `not_found` names the run's folders that its removal didn't find. Their marks are left for
// `sweep`, since dropping very many in one change would hold up all others. They can't go first, or
// a crash would unmark the files.
pub fn State.forget(edit self, id: Str, not_found: [Text]) {
  for (name, folder) in @folders_of(id) {
    if not_found.has(name) and @has_marks(name) { @moved.put(name, folder.stamp) }
    if @has_marks(name) { @unswept.put(name, folder.stamp) }
    @folders.remove(name)
  }

  @remove_run(id)
}

// Drops up to `limit` rows of the marks that forgotten runs have left.
pub fn State.sweep(edit self, limit: Size) {
  var room: Int = limit
  for name in @unswept.all().limit(limit).keys() {
    room -= @kept.remove_range(:under(name), room).size
    room -= @marked_paths.remove_range(:under(name), room).size
    room -= @marked_files.remove_range(:under(name), room).size
    if room == 0 { return }
    @unswept.remove(name)
  }
}

// Passes a run's folders to another, and forgets it. Their marks go by folder, so they still hold.
pub fn State.hand_over(edit self, from: Str, to: Str) {
  // All of its folders pass, as they are, and no other run's does.
  claim every name: Text {
    was = (old @folders).row(name)
    if was is some(folder) and folder.run == from {
      @folders.row(name) == Folder { run: to, stamp: folder.stamp }
    } else {
      @folders.row(name) == was
    }
  }

  claim @runs.row(from) is none
  claim identical(@kept, old @kept)
    and identical(@marked_paths, old @marked_paths)
    and identical(@marked_files, old @marked_files)

  passing = @folders_of(from)
  for done, (name, folder) in passing {
    invariant every at in 0..done {
      @folders.row(passing[at].0) == Folder { run: to, stamp: passing[at].1.stamp }
    }

    invariant every other: Text {
      (old @folders).row(other)?.run == from or @folders.row(other) == (old @folders).row(other)
    }

    @folders.put(name, Folder { ..folder, run: to })
  }

  @remove_run(from)
}

fn State.remove_run(edit self, id: Str) {
  for key in @cleanups.all().under(id).keys() { @cleanups.remove(key) }
  @runs.remove(id)
}
