// Works out what a path that's marked to keep stands for. Say that W is a scratch folder, W/latest
// is a link to try3, and a script calls `scratch keep W/latest/model`.
//
// - The *marked path* is W/latest/model, just as it was given. It's saved so that it can be
//   followed again, since its links may change.
// - A *mark* is one place that a removal spares, with no link on the way to it. Here there are two,
//   `latest` and `try3/model`. A removal knows only marks, and they're what `list` shows as kept.
// - A *route* is all the marks that a path needs at one time in order to open. It may pass through
//   the folders of several runs.
// - A *marked file* is what was at the end of the route at the marking, here the model itself. It's
//   saved as a fingerprint, so that it's recognized if it's moved.
//
// `keep` saves the path, its marks and its file (state.stet). As a run's removal begins,
// removal.stet works out what other marks are needed by then:
//
// 1. The *survey* follows every run's marked paths, to learn which now lead through this run.
// 2. The *search* is for this run alone. It follows those paths for their new routes, and takes an
//    inventory. It then adds marks for the marked files, and for what kept links lead to.
// 3. That *inventory* is a walk of the run's folders. It lists their links and says where the
//    marked files are now, but decides nothing.
import file_details
import io
import system
import ./fingerprints { Fingerprint, Kind }
import ./hangs { Hung, Watch }
import ./protocol { Refused }

// `path` is below the root's entry `folder`, and is empty for that entry itself. If its last name
// is ".", it stands for a folder without what's in it.
pub data Mark { folder: Text, path: Text }

// What the paths of all that's in it begin with, below the root.
pub fn Mark.prefix(self) -> Text {
  if @path == "" { "{@folder}/" } else { "{@folder}/{@path}/" }
}

// Returns none if nothing is there yet.
pub fn Mark.fingerprint(self, root_path: Str) -> Fingerprint? {
  fingerprints.at(system.any_path("{root_path}/{@prefix().trim_suffix("/")}"))
}

// What has to stay for a path to go on opening what it does now. `ends` has what the path names
// and, if that's a link, what it leads to. `steps` has each link that's followed, and each folder
// that's left by "..".
pub data Route { ends: List<Mark> = [], steps: List<Mark> = [] }

pub fn Route.marks(self) -> List<Mark> { @ends + @steps }

const max_links = 40         // Linux follows no more for one path.
const max_path_bytes = 4095  // Nor does it take a longer one.

// A removal follows no links, so a mark has to be free of them to be noticed. The last name of the
// path, or of its link, needn't exist yet. Marks outside the root are left out.
pub fn resolve(path: Str, root_path: Str) -> Route {
  if not path.starts_with("/") { fail Refused { reason: "the path has to be absolute" } }

  var route = Route {}
  route.follow(path, root_path, :unlimited) catch Hung(_) { panic("it has no limit") }
  route
}

// What a path that was marked earlier needs now.
pub fn needed_by(path: Str, root_path: Str, watch: Watch) -> List<Mark> {
  marks_of(route => route.follow(path, root_path, watch))
}

// What a link would need if it were marked, apart from itself. `path` is below the root.
pub fn needed_by_link(path: Str, target: Str, root_path: Str, watch: Watch) -> List<Mark> {
  parent = "{root_path}/{path.cut_last('/').0}"
  marks_of(route => route.follow(target, root_path, watch, start: parent, links_so_far: 1))
}

// A path that doesn't open needs nothing.
fn marks_of(follow: fn(edit Route) fails Refused | io.Error | Hung) -> List<Mark> {
  var route = Route {}
  follow(edit route) catch e {
    if e is Refused(_) or (e is io.Error(failure) and does_not_open(failure)) { return [] }
    fail e
  }

  route.marks()
}

// Whether a failure to follow a path shows that it doesn't open, which a disk's error doesn't.
pub fn does_not_open(failure: io.Error) -> Bool { failure.reason is :denied | :invalid }

// Adds the marks on a path's way, as far as it gets. A relative path begins at the folder `start`,
// which has no links in it.
pub fn Route.follow(
  edit self,
  path: Str,
  root_path: Str,
  watch: Watch,
  start: Str = "",
  links_so_far: Int = 0,
) {
  var ahead = names_in(path).reversed(), links = links_so_far
  var reached: Text = if path.starts_with("/") { "" } else { start }
  while ahead.pop() is some(name) {
    if name == ".." {
      add_mark(edit @steps, "{reached}/.", root_path)
      reached.truncate(reached.find_last('/') else 0)
      continue
    }

    place = "{reached}/{name}"
    watch.before_lookup(place)
    found = look_at(place, root_path)
    :link(target) = found else {
      if found is not :folder and not ahead.is_empty() { return }
      reached = place
      continue
    }

    links += 1
    if links > max_links {
      fail Refused { reason: "that path has too many links, or a loop" }
    }

    add_mark(edit (if ahead.is_empty() { @ends } else { @steps }), place, root_path)
    if target.starts_with("/") { reached.clear() }
    ahead.append(names_in(target).reversed())
  }

  add_mark(edit @ends, reached, root_path)
}

// Returns once the disk that has this place answers, even if that's with an error.
pub fn wait_for_answer(place: Str) {
  _ = kind_at(system.any_path(place)) catch _ {}
}

fn look_at(place: Str, root_path: Str) -> Kind {
  // A link in a deep tree can open what has too long a path to be asked about in one piece.
  if place.size > max_path_bytes and place.strip_prefix("{root_path}/") is some(below) {
    root = io.Folder.open_to_read(system.any_path(root_path))
    kind = file_details.metadata_in(root, below)?.kind
    return Kind.of(kind, () => file_details.link_target_in(root, below))
  }

  kind_at(system.any_path(place))
}

fn kind_at(path: Path) -> Kind {
  Kind.of(file_details.metadata(path, follow: false)?.kind, () => file_details.link_target(path))
}

fn names_in(path: Str) -> List<Text> {
  path.split('/').filter_map(name => if name is "" | "." { none } else { "{name}" })
}

fn add_mark(edit marks: List<Mark>, place: Str, root_path: Str) {
  (folder, below) = (place.strip_prefix("{root_path}/") else return).cut('/')
  marks.push_unique(Mark { folder, path: below else "" })
}
