// Makes, recognizes and removes scratch folders. Below the root, a removal goes by open handles,
// which follow no link.
import file_details
import file_trees { WalkAction, WalkEntry }
import io
import system
import unix

// Tells a folder from one that has taken its name. An inode is reused, but not with its time of
// birth, which is none on a disk that doesn't record one. A device's number may change at a reboot.
pub data Stamp { inode: Int, born: Int? }

pub type Removal =
  | removed
  | spared  // something in it was marked to keep, or is another scratch folder
  | missing
  | replaced  // something else has its name

// Paths below a scratch folder: those that have to stay, and the folders that lead to them.
data Spared { kept: Set<List<u8>> = Set(), parents: Set<List<u8>> = Set() }

// A bind mount has its source's device, so only its id gives it away.
pub data Mount { device: Int, id: Int? }

// The mode that lets a folder's owner empty it. Package caches often lack it.
const full_access = 0o700

pub fn create(root: Path, name: Str) -> Stamp {
  file_details.make_folder("{root}/{name}", full_access)
  folder = io.Folder.open_to_read(root).subfolder(name)
  examine(folder.handle).0 catch reason { fail folder.error("", reason) }
}

// Whether this name is still that of the folder that `create` made, and not of a link or another
// folder. If its time of birth can't be read, as when it's closed, its inode decides.
pub fn is_in_place(root: Path, name: Str, stamp: Stamp) -> Bool {
  path: Path = "{root}/{name}"
  found = file_details.metadata(path, follow: false) else return false
  found.kind is :folder
    and found.inode == stamp.inode
    and births_may_match(birth_of(found.inode, () => io.open(path)), stamp.born)
}

// Returns none if anything goes wrong, or if what's opened no longer has this inode.
pub fn birth_of(inode: Int, open: fn() -> io.File? fails io.Error) -> Int? {
  file = try (open() catch _ { none })
  (stamp, _) = examine(file.handle) catch _ { return none }
  if stamp.inode == inode { stamp.born } else { none }
}

pub fn births_may_match(first: Int?, second: Int?) -> Bool {
  first is none or second is none or first == second
}

// Removes a folder and what's in it, if it's still the one that `create` made. What can't be
// removed doesn't stop the rest from going, and then fails the call.
//
// `kept` has the paths below it to spare, where "" is the whole folder. One whose last name is "."
// spares a folder, but not what's in it. `others` has the scratch folders to leave alone if they
// have been moved into this one.
pub fn remove(
  root_path: Path,
  name: Str,
  stamp: Stamp,
  kept: Set<Text> = Set(),
  others: Set<Stamp> = Set(),
) -> Removal {
  // It deletes only by a walk of the open folder whose stamp matched, and then that folder's name.
  claim never uses files except [
    files.read,
    visit,
    io.Folder.remove_folder_if_empty,
    io.Folder.open_to_edit,
    io.Folder.sync,
    file_details.set_metadata,
  ]
  claim before file_trees.walk_in(folder, _) { was_examined(folder.handle, stamp) }
  claim before io.Folder.remove_folder_if_empty(_, removed, _) {
    removed == name and any examine(_) returned found { found.0 == stamp }
  }

  // The walk is told of every mark and every other folder, and a mark on the folder itself holds.
  claim before visit(_, _, told, spared) { identical(told, others) and spared.covers(kept) }
  claim before visit(_, mount, _, _) {
    any examine(_) returned found { found == (stamp, mount) }
  }

  claim if kept.has("") { visit never called }
  claim if kept.has("") or kept.has(".") { io.Folder.remove_folder_if_empty never called }

  root = io.Folder.open_to_edit(root_path)
  (_, mount) = examine(root.handle) catch reason { fail root.error("", reason) }
  found = file_details.metadata_in(root, name) else {
    root.sync()  // If an earlier call was killed before its sync, a power cut could undo its work.
    return :missing
  }

  if found.kind is not :folder { return :replaced }
  if kept.has("") {
    return if found.inode == stamp.inode { :spared } else { :replaced }
  }

  if found.device != mount.device { fail root.error(name, :busy) }
  if found.inode != stamp.inode { return :replaced }

  folder = root.subfolder(name) catch io.Error { reason: :denied, .. } {
    file_details.set_metadata(root, name, mode: found.mode | full_access)
    root.subfolder(name)
  }

  opened = examine(folder.handle) catch reason { fail root.error(name, reason) }
  if opened != (stamp, mount) { return :replaced }

  if not is_accessible(found) {
    file_details.set_metadata(folder, mode: found.mode | full_access)
  }

  var spared = Spared.new(kept)
  empty(folder, mount, others, edit spared)
  folder.sync()  // Its contents have to be gone for good before its name is.
  if not kept.has(".") and root.remove_folder_if_empty(name) { return :removed }
  if spared.kept.is_empty() { fail root.error(name, :not_empty) }
  :spared
}

// Whether the folder that's open as `handle` was found to have this stamp.
spec fn was_examined(handle: system.OpenFile, stamp: Stamp) -> Bool {
  any examine(examined) returned found { examined == handle and found.0 == stamp }
}

spec fn Spared.covers(self, marks: Set<Text>) -> Bool {
  every mark in marks { @kept.has(system.raw_name_bytes(mark)) }
}

fn Spared.new(kept: Set<Text>) -> Spared {
  claim result.covers(kept)

  var spared = Spared {}
  for path in kept { spared.add(system.raw_name_bytes(path)) }
  spared
}

fn Spared.add(edit self, path: [u8]) {
  @kept.add(path)
  for at, byte in path {
    if byte == '/' { @parents.add(path[..at]) }
  }
}

pub fn examine(handle: system.OpenFile) -> (Stamp, Mount) {
  // A stamp is what the system said of this very handle.
  claim if succeeds {
    any FileInfo.id_of(asked) returned answer {
      asked == handle
        and if answer is :ok(identity) {
          result.0.born == identity.created and result.1.id == identity.mount
        }
    }
  }

  claim if succeeds {
    any file_details.metadata_of<system.OpenFile>(asked) returned found {
      asked == handle and result.0.inode == found.inode and result.1.device == found.device
    }
  }

  found = file_details.metadata_of(handle) catch e { fail e.reason }
  extra: unix.FileIdentity? = match FileInfo.id_of(handle) {
    :ok(identity) => identity
    :unsupported => none
    :failed(reason) => fail reason
  }

  (
    Stamp { inode: found.inode, born: extra?.created },
    Mount { device: found.device, id: extra?.mount },
  )
}

fn is_accessible(folder: unix.Metadata) -> Bool { (folder.mode & full_access) == full_access }

fn empty(folder: io.Folder, mount: Mount, others: Set<Stamp>, edit spared: Spared) {
  var first_failure: io.Error? = none
  file_trees.walk_in(folder, entry => visit(entry, mount, others, edit spared) catch reason {
    if reason is not :missing and first_failure is none {
      first_failure = file_trees.error_at(entry, reason)
    }

    :skip
  })

  if first_failure is some(failure) { fail failure }
}

spec fn may_delete(entry: WalkEntry, folder: system.OpenFile, name: [u8], spared: Spared) -> Bool {
  folder == entry.folder and name == entry.name and not spared.kept.has(entry.relative_path)
}

fn visit(entry: WalkEntry, mount: Mount, others: Set<Stamp>, edit spared: Spared) -> WalkAction {
  claim never uses files except [
    files.read,
    FileControl.remove_in,
    FileControl.remove_folder_in,
    FileControl.chmod_in,
  ]

  // It deletes only the entry that the walk came to, and never a marked one.
  claim before FileControl.remove_in(folder, name) { may_delete(entry, folder, name, old spared) }
  claim before FileControl.remove_folder_in(folder, name) {
    may_delete(entry, folder, name, old spared)
  }

  // It never enters a link, a marked folder, a mount or one of the other scratch folders.
  claim if succeeds and result is :enter {
    entry.event is :found(:folder)
      and not (old spared).kept.has(entry.relative_path)
      and any examine(_) returned found { found.1 == mount and not others.has(found.0) }
  }

  claim every path in (old spared).kept { spared.kept.has(path) }

  path = entry.relative_path
  if spared.kept.has(path) { return :skip }

  match entry.event {
    :found(:folder) => {
      if prepare_to_enter(entry, mount, others) { return :enter }
      spared.add(path)
    }
    :found(_) => if FileControl.remove_in(entry.folder, entry.name) is :failed(reason) {
      fail reason
    }
    :leaving(_) if spared.kept.has(concat([path, "/."])) => {}
    :leaving(_) => if FileControl.remove_folder_in(entry.folder, entry.name) is :failed(reason) {
      if not (reason is :not_empty and spared.parents.has(path)) { fail reason }
    }
    :failed(reason) => fail reason
  }

  :skip
}

// Returns false for one of `others`. Fails with :busy at a mount, whose files aren't scratch.
fn prepare_to_enter(entry: WalkEntry, mount: Mount, others: Set<Stamp>) -> Bool {
  found = (file_trees.metadata_of(entry) catch e { fail e.reason }) else fail system.FsError.missing
  if found.device != mount.device { fail system.FsError.busy }
  if (found.mode & 0o400) == 0 { grant_access(entry, found) }  // Otherwise it can't be opened.

  opened = (file_trees.open_entry(entry) catch e { fail e.reason }) else fail system.FsError.missing
  (stamp, its_mount) = examine(opened.handle)
  if its_mount != mount { fail system.FsError.busy }
  if others.has(stamp) { return false }

  if not is_accessible(found) { grant_access(entry, found) }
  true
}

fn grant_access(entry: WalkEntry, found: unix.Metadata) {
  if FileControl.chmod_in(entry.folder, entry.name, found.mode | full_access) is :failed(reason) {
    fail reason
  }
}
