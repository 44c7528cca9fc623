// Looks through a run's folders before they're removed. It goes only where a removal would, but
// also into what's kept.
import file_details
import file_trees { WalkAction, WalkEntry }
import io
import system
import unix
import ./folders { Mount, Stamp }

// `path` is below the root.
pub data Link { path: Text, target: Text }

pub data Inventory { links: List<Link> = [] }

// The mode that lets a folder's owner look in it.
const read_access = 0o500

// `others` has the scratch folders to stay out of, if they have been moved into these.
pub fn of(root_path: Path, scratch: [(Text, Stamp)], others: Set<Stamp>) -> Inventory {
  // It changes nothing but the mode of a closed folder.
  claim never uses files except [
    files.read,
    io.Folder.open_to_edit,
    file_details.set_metadata,
    FileControl.chmod_in,
  ]

  root = io.Folder.open_to_edit(root_path)
  (_, mount) = folders.examine(root.handle) catch reason { fail root.error("", reason) }
  var inventory = Inventory {}
  for (name, stamp) in scratch {
    with_open(
      root,
      name,
      stamp,
      mount,
      folder => inventory.add_all(folder, name, mount, others),
    ) catch e {
      if not is_out_of_reach(e.reason) { fail e }
    }
  }

  inventory.links.sort_by(link => link.path[..])
  inventory
}

// A removal can't delete what this can't see for these reasons. After any other, it might.
fn is_out_of_reach(reason: system.FsError) -> Bool { reason is :missing | :denied }

fn is_closed(folder: unix.Metadata) -> Bool { (folder.mode & read_access) != read_access }

// Does nothing unless the folder is still the one that was made.
fn with_open(
  root: io.Folder,
  name: Str,
  stamp: Stamp,
  mount: Mount,
  f: fn(io.Folder) fails io.Error,
) {
  found = file_details.metadata_in(root, name) else return
  if found.kind is not :folder or found.device != mount.device or found.inode != stamp.inode {
    return
  }

  if is_closed(found) {
    file_details.set_metadata(root, name, mode: found.mode | read_access)
  }

  failure: io.Error? = {
    folder = root.subfolder(name)
    opened = folders.examine(folder.handle) catch reason { fail root.error(name, reason) }
    if opened == (stamp, mount) { f(folder) }
    none
  } catch e {
    e
  }

  if is_closed(found) { file_details.set_metadata(root, name, mode: found.mode) }
  if failure is some(e) { fail e }
}

fn Inventory.add_all(edit self, folder: io.Folder, name: Str, mount: Mount, others: Set<Stamp>) {
  // A closed folder gets its mode back, since it may be kept.
  var modes = Map<List<u8>, Int>(), failure: io.Error? = none
  file_trees.walk_in(folder, entry => {
    action = @visit(entry, name, mount, others, edit modes) catch e {
      if not is_out_of_reach(e.reason) { failure = e }
      :skip
    }

    if action is :skip and modes.swap_remove(entry.relative_path) is some(mode) {
      _ = FileControl.chmod_in(entry.folder, entry.name, mode)
    }

    action
  })

  if failure is some(e) { fail e }
}

fn Inventory.visit(
  edit self,
  entry: WalkEntry,
  name: Str,
  mount: Mount,
  others: Set<Stamp>,
  edit modes: Map<List<u8>, Int>,
) -> WalkAction {
  // It never enters a link, a mount or one of the other scratch folders.
  claim if succeeds and result is :enter {
    entry.event is :found(:folder)
      and any folders.examine(_) returned found { found.1 == mount and not others.has(found.0) }
  }

  match entry.event {
    :found(:folder) => {
      found = file_trees.metadata_of(entry) else return :skip
      if found.device != mount.device { return :skip }
      if is_closed(found)
          and FileControl.chmod_in(entry.folder, entry.name, found.mode | read_access) is :done {
        modes[entry.relative_path] = found.mode
      }

      opened = file_trees.open_entry(entry) else return :skip
      (stamp, its_mount) = folders.examine(opened.handle) catch reason {
        fail file_trees.error_at(entry, reason)
      }

      if its_mount == mount and not others.has(stamp) { return :enter }
    }
    :found(:link) => @links.push(Link {
      path: "{name}/{system.decode_file_name(entry.relative_path)}",
      target: system.decode_file_name(file_trees.link_target_of(entry)),
    })
    :found(_) | :leaving(_) => {}
    :failed(reason) => fail file_trees.error_at(entry, reason)
  }

  :skip
}
