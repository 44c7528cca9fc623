// Finds where the marked paths lead now, since their links may have changed since they were marked.
import io
import ./marks { Mark }

pub type Survey {
  by_path: Map<Text, List<Mark>> = Map(),
  by_folder: Map<Text, Set<Text>> = Map(),
  failures: Map<Text, io.Error> = Map(),
}

pub fn Survey.of(paths: Set<Text>, root: Path) -> Survey {
  root_path = io.real_path(root)
  var survey = Survey {}
  for path in paths {
    found = marks.needed_by(path, root_path) catch failure {
      survey.failures[path] = failure
      continue
    }

    for mark in found {
      survey.by_folder.get_or_insert(mark.folder, Set()).add(mark.path)
    }

    survey.by_path[path] = found
  }

  survey
}

// What has to stay below this folder.
pub fn Survey.kept_in(self, folder: Str) -> Set<Text> { @by_folder.get(folder) else Set() }

// Pairs each of these paths with what has to stay for it. Fails if one couldn't be followed.
pub fn Survey.routes_of(self, paths: Set<Text>) -> List<(Text, List<Mark>)> {
  var routes = List<(Text, List<Mark>)>()
  for path in paths {
    if @failures.get(path) is some(failure) { fail failure }
    if @by_path.get(path) is some(found) { routes.push((path, found)) }
  }

  routes
}
