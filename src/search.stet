// Works out what has to stay in a run's folders, as their removal begins. marks.stet explains the
// terms.
import io
import ./fingerprints { Fingerprint }
import ./folders { Stamp }
import ./hangs { Watch }
import ./inventory { Link }
import ./marks { Mark }

// What's known of the run beforehand. `saved` has its saved marks, `paths` the marked paths that
// have led through it, `files` what was marked in it, and `others` the folders of other runs.
pub data Search {
  root: Path,
  scratch: List<(Text, Stamp)>,
  others: Set<Stamp>,
  saved: List<Mark>,
  paths: Set<Text>,
  files: List<Fingerprint>,
}

// `routes` has what each of the paths needs now.
pub type Findings { marks: Set<Mark> = Set(), routes: Map<Text, List<Mark>> = Map() }

pub fn Findings.empty() -> Findings {
  claim result.marks.is_empty()

  Findings {}
}

// What has to stay below this folder.
pub fn Findings.kept_in(self, folder: Str) -> Set<Text> {
  claim every path: Text { result.has(path) == @marks.has(Mark { folder, path }) }

  Set.of(@marks.keys().filter_map(mark => if mark.folder == folder { mark.path } else { none }))
}

// Pairs each of these paths with what has to stay for it.
pub fn Findings.routes_of(self, paths: Set<Text>) -> List<(Text, List<Mark>)> {
  @routes.filter_map((path, route) => if paths.has(path) { (path, route) } else { none })
}

pub fn Search.run(self, watch: Watch) -> Findings {
  // It starts from just the saved marks, what the marked paths need, where the marked files are,
  // and what those of them that are links need. It adds only what `with_links` does.
  claim before with_links(marked, links, _, _) {
    any inventory.of(root, scratch, _, files, _) returned found {
      root == @root
        and scratch == @scratch
        and files == @files
        and links == found.links
        and every mark: Mark {
          marked.has(mark)
            == (@saved.has(mark)
              or found.marked.has(mark)
              or is_on_a_route(mark)
              or is_linked(mark))
        }
    }
  }

  claim before marks.needed_by(path, _, _) { @paths.has(path) }
  claim if succeeds {
    any with_links(_, _, _, _) returned kept { identical(kept, result.marks) }
  }

  root_path = io.real_path(@root)
  var marked = copy @saved, routes = Map<Text, List<Mark>>()
  for path in @paths {
    invariant every mark: Mark {
      marked.has(mark) == (@saved.has(mark) or is_on_a_route(mark))
    }

    route = marks.needed_by(path, root_path, watch)
    marked.extend(route)
    routes[path] = route
  }

  found = inventory.of(@root, @scratch, @others, @files, watch)
  marked.extend(found.marked)
  marked.append(needed_by_marked(found.links, root_path, watch))
  Findings { marks: with_links(marked, found.links, root_path, watch), routes }
}

// A marked link may have been moved, and then leads somewhere new.
fn needed_by_marked(links: [Link], root_path: Str, watch: Watch) -> List<Mark> {
  claim before marks.needed_by_link(path, target, _, _) {
    any link in links {
      link.is_marked and link.path == path and link.target == target
    }
  }

  claim if succeeds {
    every mark: Mark { result.has(mark) == is_linked(mark) }
  }

  var needed = List<Mark>()
  for link in links {
    if link.is_marked {
      needed.append(marks.needed_by_link(link.path, link.target, root_path, watch))
    }
  }

  needed
}

spec fn is_on_a_route(mark: Mark) -> Bool {
  any marks.needed_by(_, _, _) returned needed { needed.has(mark) }
}

spec fn is_linked(mark: Mark) -> Bool {
  any marks.needed_by_link(_, _, _, _) returned needed { needed.has(mark) }
}

// Adds what's needed by the links in each marked folder, and by those in any folder that this adds.
// `links` is in order of path.
fn with_links(marked: [Mark], links: [Link], root_path: Str, watch: Watch) -> Set<Mark> {
  // It adds just what the links that it follows need, and each of those is in something that's
  // kept.
  claim if succeeds {
    every mark: Mark { result.has(mark) == (marked.has(mark) or is_linked(mark)) }
  }

  claim before marks.needed_by_link(path, target, _, _) {
    any link in links { link.path == path and link.target == target } and any folder: Mark {
      (marked.has(folder) or is_linked(folder)) and path.starts_with(folder.prefix())
    }
  }

  var kept = Set.of(marked), unsearched = copy marked, followed = Set<Int>()
  while unsearched.pop() is some(folder) {
    invariant every mark: Mark { kept.has(mark) == (marked.has(mark) or is_linked(mark)) }
    invariant every mark in unsearched { kept.has(mark) }

    prefix = folder.prefix()
    for at in links.partition_point(link => link.path < prefix)..links.size {
      invariant every mark: Mark { kept.has(mark) == (marked.has(mark) or is_linked(mark)) }
      invariant every mark in unsearched { kept.has(mark) }
      invariant kept.has(folder)

      link = links[at]
      if not link.path.starts_with(prefix) { break }
      if not followed.add(at) { continue }

      needed = marks.needed_by_link(link.path, link.target, root_path, watch)
      unsearched.append(needed.filter(mark => not kept.has(mark)))
      kept.extend(needed)
    }
  }

  kept
}
