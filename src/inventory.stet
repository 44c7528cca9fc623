// Lists the links and the marked files in a run's folders, for search.stet. It goes only where a
// removal would, but also into what's kept.
import file_details
import file_trees { WalkAction, WalkEntry }
import io
import system
import unix
import ./fingerprints { Fingerprint }
import ./folders { Mount, Stamp }
import ./hangs { Watch }
import ./marks { Mark }

// `path` is below the root. `is_marked` is true if the link is among the files that were asked for.
pub data Link { path: Text, target: Text, is_marked: Bool }

// `marked` has where those files are now.
pub data Inventory { links: List<Link> = [], marked: List<Mark> = [] }

data Scope { mount: Mount, others: Set<Stamp>, files: Map<Int, List<Fingerprint>> }  // by inode

// The mode that lets a folder's owner look in it.
const read_access = 0o500

// `others` has the scratch folders to stay out of, if they have been moved into these.
pub fn of(
  root_path: Path,
  scratch: [(Text, Stamp)],
  others: Set<Stamp>,
  files: [Fingerprint],
  watch: Watch,
) -> Inventory {
  // It changes nothing but the mode of a closed folder.
  claim never uses files except [
    files.read,
    io.Folder.open_to_edit,
    file_details.set_metadata,
    FileControl.chmod_in,
  ]

  root = io.Folder.open_to_edit(root_path)
  (_, mount) = folders.examine(root.handle) catch reason { fail root.error("", reason) }
  scope = Scope { mount, others, files: files.group_by(file => file.inode) }
  var inventory = Inventory {}
  for (name, stamp) in scratch {
    watch.step()
    with_open(
      root,
      name,
      stamp,
      mount,
      folder => inventory.add_all(folder, name, scope, watch),
    ) catch e {
      if not is_out_of_reach(e.reason) { fail e }
    }
  }

  inventory.links.sort_by(link => link.path[..])
  inventory
}

// A removal can't delete what this can't see for these reasons. After any other, it might.
fn is_out_of_reach(reason: system.FsError) -> Bool { reason is :missing | :denied }

fn is_closed(folder: unix.Metadata) -> Bool { (folder.mode & read_access) != read_access }

// Does nothing unless the folder is still the one that was made.
fn with_open(
  root: io.Folder,
  name: Str,
  stamp: Stamp,
  mount: Mount,
  f: fn(io.Folder) fails io.Error,
) {
  found = file_details.metadata_in(root, name) else return
  if found.kind is not :folder or found.device != mount.device or found.inode != stamp.inode {
    return
  }

  if is_closed(found) {
    file_details.set_metadata(root, name, mode: found.mode | read_access)
  }

  failure: io.Error? = {
    folder = root.subfolder(name)
    opened = folders.examine(folder.handle) catch reason { fail root.error(name, reason) }
    if opened == (stamp, mount) { f(folder) }
    none
  } catch e {
    e
  }

  if is_closed(found) { file_details.set_metadata(root, name, mode: found.mode) }
  if failure is some(e) { fail e }
}

fn Inventory.add_all(edit self, folder: io.Folder, name: Str, scope: Scope, watch: Watch) {
  // A closed folder gets its mode back, since it may be kept.
  var modes = Map<List<u8>, Int>(), failure: io.Error? = none
  file_trees.walk_in(folder, entry => {
    watch.step()
    action = @visit(entry, name, scope, edit modes) catch e {
      if not is_out_of_reach(e.reason) { failure = e }
      :skip
    }

    if action is :skip and modes.swap_remove(entry.relative_path) is some(mode) {
      _ = FileControl.chmod_in(entry.folder, entry.name, mode)
    }

    action
  })

  if failure is some(e) { fail e }
}

fn Inventory.visit(
  edit self,
  entry: WalkEntry,
  name: Str,
  scope: Scope,
  edit modes: Map<List<u8>, Int>,
) -> WalkAction {
  // It never enters a link, a mount or one of the other scratch folders.
  claim if succeeds and result is :enter {
    entry.event is :found(:folder) and any folders.examine(_) returned found {
      found.1 == scope.mount and not scope.others.has(found.0)
    }
  }

  kind = match entry.event {
    :found(found) => found
    :leaving(_) => return :skip
    :failed(reason) => fail file_trees.error_at(entry, reason)
  }

  path = system.decode_file_name(entry.relative_path)
  is_marked = scope.is_marked(entry)
  if is_marked { @marked.push(Mark { folder: name, path }) }
  if kind is :link {
    target = system.decode_file_name(file_trees.link_target_of(entry))
    @links.push(Link { path: "{name}/{path}", target, is_marked })
  }

  if kind is :folder and scope.prepare_to_enter(entry, edit modes) { :enter } else { :skip }
}

fn Scope.is_marked(self, entry: WalkEntry) -> Bool {
  if @files.is_empty() { return false }
  found = file_trees.metadata_of(entry) else return false
  candidates = @files.get(found.inode) else return false
  file = fingerprints.of_entry(entry, found)
  candidates.any(marked => marked.may_be(file))
}

fn Scope.prepare_to_enter(self, entry: WalkEntry, edit modes: Map<List<u8>, Int>) -> Bool {
  found = file_trees.metadata_of(entry) else return false
  if found.device != @mount.device { return false }
  if is_closed(found)
      and FileControl.chmod_in(entry.folder, entry.name, found.mode | read_access) is :done {
    modes[entry.relative_path] = found.mode
  }

  opened = file_trees.open_entry(entry) else return false
  (stamp, mount) = folders.examine(opened.handle) catch reason {
    fail file_trees.error_at(entry, reason)
  }

  mount == @mount and not @others.has(stamp)
}
