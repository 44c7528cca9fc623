// Recognizes what was marked to keep, after it has been renamed or moved.
import file_details
import file_trees { WalkEntry }
import io
import system
import unix
import ./folders

pub type Kind = file | folder | link(target: Text) | other

pub fn Kind.of(kind: system.FileKind?, read_link: fn() -> List<u8> fails io.Error) -> Kind {
  match kind {
    some(:file) => :file
    some(:folder) => :folder
    some(:link) => :link(system.decode_file_name(read_link()))
    else => :other
  }
}

// An inode is reused, but not with its time of birth. That's only known of what can be opened, so
// a link is told by its target, which can't change. Its other times can.
pub data Fingerprint { inode: Int, kind: Kind, born: Int? }

pub fn Fingerprint.may_be(self, other: Fingerprint) -> Bool {
  // Doubt never counts against a marked file, and a copy or a later file never passes for it.
  claim if @inode == other.inode and @kind == other.kind {
    result == not (@born is some(mine) and other.born is some(its) and mine != its)
  }

  claim if @inode != other.inode or @kind != other.kind { not result }

  @inode == other.inode and @kind == other.kind and folders.births_may_match(@born, other.born)
}

// Returns none if nothing is there.
pub fn at(path: Path) -> Fingerprint? {
  found = try file_details.metadata(path, follow: false)
  of(found, () => file_details.link_target(path), () => io.open(path))
}

pub fn of_entry(entry: WalkEntry, found: unix.Metadata) -> Fingerprint {
  of(found, () => file_trees.link_target_of(entry), () => file_trees.open_entry(entry))
}

fn of(
  found: unix.Metadata,
  read_link: fn() -> List<u8> fails io.Error,
  open: fn() -> io.File? fails io.Error,
) -> Fingerprint {
  kind = Kind.of(found.kind, read_link)

  // Opening a pipe or a device could wait, or disturb whoever uses it. Not knowing only keeps more.
  born = if kind is :file | :folder { folders.birth_of(found.inode, open) } else { none }
  Fingerprint { inode: found.inode, kind, born }
}
