// Finds which scratch folders the marked paths lead through now, since their links may have changed
// since they were marked.
import cores
import io
import tasks
import ./hangs { Hung, Watch }
import ./marks { Route }
import ./waits { Waits }

const parts_after_hang = 32

pub type Survey { by_folder: Map<Text, Set<Text>> = Map(), failures: Map<Text, io.Error> = Map() }

// A path that can't be followed to its end, as when a disk hangs, counts as far as it got.
pub fn Survey.of(paths: [Text], root: Path) -> Survey {
  root_path = cores.without_blocking(() => io.real_path(root))
  around_hangs(paths, root_path, Waits.hung_places())
}

// Each place that hangs takes a while to find, so after one, the paths are tried in parts at once.
fn around_hangs(paths: [Text], root_path: Str, known: Set<Text>) -> Survey {
  hangs.unless_hung(known, watch => follow_all(paths, root_path, watch)) catch Hung { place } {
    var hung = copy known, survey = Survey {}
    if place is some(found) {
      hung.add(found)
      Waits.add_place(found)
    }

    parts = paths.chunks(paths.size / parts_after_hang + 1).list()
    for part in tasks.map(parts, f: part => around_hangs(part, root_path, hung)) {
      survey.add(part)
    }

    survey
  }
}

fn Survey.add(edit self, other: Survey) {
  for folder, paths in other.by_folder { @by_folder.get_or_insert(folder, Set()).add_all(paths) }
  for path, failure in other.failures { @failures[path] = failure }
}

fn follow_all(paths: [Text], root_path: Str, watch: Watch) -> Survey {
  var survey = Survey {}
  for path in paths {
    var route = Route {}
    route.follow(path, root_path, watch) catch e {
      if e is io.Error(failure) and not marks.does_not_open(failure) {
        survey.failures[path] = failure
      }
    }

    for mark in route.marks() { survey.by_folder.get_or_insert(mark.folder, Set()).add(path) }
  }

  survey
}

pub fn Survey.paths_through(self, folder: Str) -> Set<Text> { @by_folder.get(folder) else Set() }

// Fails if a disk's error stopped one of these paths being followed.
pub fn Survey.check(self, paths: Set<Text>) {
  for path in paths {
    if @failures.get(path) is some(failure) { fail failure }
  }
}
