// Works out what a path that's marked to keep stands for.
import file_details
import system
import ./protocol { Refused }

// `path` is below the root's entry `folder`, and is empty for that entry itself. If its last name
// is ".", it stands for a folder without what's in it.
pub data Mark { folder: Text, path: Text }

// What has to stay for a path to go on opening what it does now. `ends` has what the path names
// and, if that's a link, what it leads to. `steps` has each link that's followed, and each folder
// that's left by "..".
pub data Route { ends: List<Mark> = [], steps: List<Mark> = [] }

pub fn Route.marks(self) -> List<Mark> { @ends + @steps }

const max_links = 40  // Linux follows no more for one path.

// A removal follows no links, so a mark has to be free of them to be noticed. The last name of the
// path, or of its link, needn't exist yet. Marks outside the root are left out.
pub fn resolve(path: Str, root_path: Str) -> Route {
  if not path.starts_with("/") { fail Refused { reason: "the path has to be absolute" } }

  var route = Route {}, reached = "", ahead = names_in(path).reversed(), links = 0
  while ahead.pop() is some(name) {
    if name == ".." {
      add_mark(edit route.steps, "{reached}/.", root_path)
      reached.truncate(reached.find_last('/') else 0)
      continue
    }

    place = "{reached}/{name}"
    kind = file_details.metadata(system.any_path(place), follow: false)?.kind
    if kind != :link {
      if kind != :folder and not ahead.is_empty() { return route }
      reached = place
      continue
    }

    links += 1
    if links > max_links {
      fail Refused { reason: "that path has too many links, or a loop" }
    }

    add_mark(edit (if ahead.is_empty() { route.ends } else { route.steps }), place, root_path)

    target = system.decode_file_name(file_details.link_target(system.any_path(place)))
    if target.starts_with("/") { reached.clear() }
    ahead.append(names_in(target).reversed())
  }

  add_mark(edit route.ends, reached, root_path)
  route
}

fn names_in(path: Str) -> List<Text> {
  path.split('/').filter_map(name => if name is "" | "." { none } else { "{name}" })
}

fn add_mark(edit marks: List<Mark>, place: Str, root_path: Str) {
  (folder, below) = (place.strip_prefix("{root_path}/") else return).cut('/')
  marks.push_unique(Mark { folder, path: below else "" })
}
