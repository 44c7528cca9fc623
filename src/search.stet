// Works out what has to stay in a run's folders, as their removal begins.
import io
import ./fingerprints { Fingerprint }
import ./folders { Stamp }
import ./hangs { Watch }
import ./inventory { Link }
import ./marks { Mark }

// What's known of the run beforehand. `saved` has its saved marks, `paths` the marked paths that
// have led through it, `files` what was marked in it, and `others` the folders of other runs.
pub data Search {
  root: Path,
  scratch: List<(Text, Stamp)>,
  others: Set<Stamp>,
  saved: List<Mark>,
  paths: Set<Text>,
  files: List<Fingerprint>,
}

// `routes` has what each of the paths needs now.
pub type Findings { marks: Set<Mark> = Set(), routes: Map<Text, List<Mark>> = Map() }

pub fn Findings.empty() -> Findings { Findings {} }

// What has to stay below this folder.
pub fn Findings.kept_in(self, folder: Str) -> Set<Text> {
  Set.of(@marks.keys().filter_map(mark => if mark.folder == folder { mark.path } else { none }))
}

// Pairs each of these paths with what has to stay for it.
pub fn Findings.routes_of(self, paths: Set<Text>) -> List<(Text, List<Mark>)> {
  @routes.filter_map((path, route) => if paths.has(path) { (path, route) } else { none })
}

pub fn Search.run(self, watch: Watch) -> Findings {
  root_path = io.real_path(@root)
  var marked = copy @saved, routes = Map<Text, List<Mark>>()
  for path in @paths {
    route = marks.needed_by(path, root_path, watch)
    marked.extend(route)
    routes[path] = route
  }

  found = inventory.of(@root, @scratch, @others, @files, watch)
  marked.extend(found.marked)
  for link in found.links {
    if link.is_marked {
      marked.append(marks.needed_by_link(link.path, link.target, root_path, watch))
    }
  }

  Findings { marks: with_links(marked, found.links, root_path, watch), routes }
}

// Adds what's needed by the links in each marked folder, and by those in any folder that this adds.
// `links` is in order of path.
fn with_links(marked: [Mark], links: [Link], root_path: Str, watch: Watch) -> Set<Mark> {
  var kept = Set.of(marked), unsearched = copy marked, followed = Set<Int>()
  while unsearched.pop() is some(folder) {
    prefix = folder.prefix()
    for at in links.partition_point(link => link.path < prefix)..links.size {
      link = links[at]
      if not link.path.starts_with(prefix) { break }
      if not followed.add(at) { continue }

      for mark in marks.needed_by_link(link.path, link.target, root_path, watch) {
        if kept.add(mark) { unsearched.push(mark) }
      }
    }
  }

  kept
}
