// Finds which scratch folders the marked paths lead through now, since their links may have changed
// since they were marked. marks.stet explains the terms.
import cores
import io
import tasks
import ./hangs { Hung, Watch }
import ./marks { Route }
import ./waits { Waits }

const parts_after_hang = 32

pub type Survey { by_folder: Map<Text, Set<Text>> = Map(), failures: Map<Text, io.Error> = Map() }

// A path that can't be followed to its end, as when a disk hangs, counts as far as it got.
pub fn Survey.of(paths: [Text], root: Path) -> Survey {
  root_path = cores.without_blocking(() => io.real_path(root))
  var survey = Survey {}, known = Waits.hung_places(), parts: List<List<Text>> = [copy paths]
  while not parts.is_empty() {
    tried = replace(edit parts, [])
    outcomes = tasks.map(tried, f: part => attempt(part, root_path, known))
    for at, outcome in outcomes {
      match outcome {
        :followed(found) => survey.add(found)
        :hung(place) => {
          if place is some(hung) and known.add(hung) { Waits.add_place(hung) }

          // Each place that hangs takes a while to find, so look for any others side by side.
          for part in tried[at].chunks(tried[at].size / parts_after_hang + 1) {
            parts.push(copy part)
          }
        }
      }
    }
  }

  survey
}

type Attempt = followed(Survey) | hung(place: Text?)

fn attempt(paths: [Text], root_path: Str, known: Set<Text>) -> Attempt {
  Attempt.followed(
    hangs.unless_hung(known, watch => follow_all(paths, root_path, watch))
  ) catch Hung { place } {
    :hung(place)
  }
}

fn Survey.add(edit self, other: Survey) {
  for folder, paths in other.by_folder { @by_folder.get_or_insert(folder, Set()).add_all(paths) }
  for path, failure in other.failures { @failures[path] = failure }
}

fn follow_all(paths: [Text], root_path: Str, watch: Watch) -> Survey {
  var survey = Survey {}
  for path in paths {
    var route = Route {}
    route.follow(path, root_path, watch) catch e {
      if e is io.Error(failure) and not marks.does_not_open(failure) {
        survey.failures[path] = failure
      }
    }

    for mark in route.marks() { survey.by_folder.get_or_insert(mark.folder, Set()).add(path) }
  }

  survey
}

pub fn Survey.paths_through(self, folder: Str) -> Set<Text> { @by_folder.get(folder) else Set() }

// Fails if a disk's error stopped one of these paths being followed.
pub fn Survey.check(self, paths: Set<Text>) {
  for path in paths {
    if @failures.get(path) is some(failure) { fail failure }
  }
}
