// Works out what a path that's marked to keep stands for.
import io
import system
import ./protocol { Refused }

// `path` is below the root's entry `folder`, and is empty for that entry itself.
pub data Mark { folder: Text, path: Text }

// A removal follows no links, so a mark has to be free of them to be noticed. The path's last name
// needn't exist yet. If it's a link, both the link and what it leads to are marked.
pub fn resolve(path: Str, root_path: Str) -> List<Mark> {
  if not path.starts_with("/") { fail Refused { reason: "the path has to be absolute" } }

  var places = List<Text>()
  if real_path(path) is some(target) { places.push(target) }
  if path.trim_suffix("/").cut_last('/') is (parent, some(name))
      and name is not "" | "." | ".."
      and real_path("{parent}/") is some(real_parent) {
    places.push("{real_parent}/{name}")
  }

  places.filter_map(place => {
    (folder, below) = (try place.strip_prefix("{root_path}/")).cut('/')
    Mark { folder, path: below else "" }
  })
}

// Returns none for a path that leads nowhere. One that can't be followed fails instead, because it
// may lead to something that the mark would miss.
fn real_path(path: Str) -> Text? {
  io.real_path(system.any_path(path)) catch io.Error { reason: :missing, .. } { none }
}
