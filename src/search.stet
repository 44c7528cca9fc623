// Works out what has to stay in a run's folders, as their removal begins.
import io
import ./fingerprints { Fingerprint }
import ./folders { Stamp }
import ./inventory { Link }
import ./marks { Mark }

// What's known of the run beforehand. `marked` has its saved marks and where the marked paths lead
// now, `files` what they led to when they were marked, and `others` the folders of other runs.
pub data Search {
  root: Path,
  scratch: List<(Text, Stamp)>,
  others: Set<Stamp>,
  marked: List<Mark>,
  files: List<Fingerprint>,
}

pub type Findings { marks: Set<Mark> = Set() }

pub fn Findings.empty() -> Findings { Findings {} }

// What has to stay below this folder.
pub fn Findings.kept_in(self, folder: Str) -> Set<Text> {
  Set.of(@marks.keys().filter_map(mark => if mark.folder == folder { mark.path } else { none }))
}

pub fn Search.run(self) -> Findings {
  root_path = io.real_path(@root)
  found = inventory.of(@root, @scratch, @others, @files)
  var marked = @marked + found.marked
  for link in found.links {
    if link.is_marked {
      marked.append(marks.needed_by_link(link.path, link.target, root_path))
    }
  }

  Findings { marks: with_links(marked, found.links, root_path) }
}

// Adds what's needed by the links in each marked folder, and by those in any folder that this adds.
// `links` is in order of path.
fn with_links(marked: [Mark], links: [Link], root_path: Str) -> Set<Mark> {
  var kept = Set.of(marked), unsearched = copy marked, followed = Set<Int>()
  while unsearched.pop() is some(folder) {
    prefix = folder.prefix()
    for at in links.partition_point(link => link.path < prefix)..links.size {
      link = links[at]
      if not link.path.starts_with(prefix) { break }
      if not followed.add(at) { continue }

      for mark in marks.needed_by_link(link.path, link.target, root_path) {
        if kept.add(mark) { unsearched.push(mark) }
      }
    }
  }

  kept
}
