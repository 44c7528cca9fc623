// Draws ways to publish results: as folders of links, and by renaming.
import io
import system
import server/scenarios { main_host, power_loss, write_file }
import ./processes { Processes }
import ./scene {
  FakeProcesses, exists, open_run, point, rename, scratch, set_free_bytes, settle, stage_of,
  start_daemon, succeed, with_daemon,
}

with scenarios, Processes = FakeProcesses.new()

// Each of these folders has a file `data` and a link `link`. `top` picks one of the run's two
// folders, another run's, or one that no run has.
table Site | top: Size | below: Str {
  first    | 0         | ""
  results  | 0         | "/r"
  nested   | 0         | "/r/a"
  work     | 0         | "/r2"
  plots    | 1         | "/p"
  others   | 2         | "/q"
  outside  | 3         | ""
}

table Entry | suffix: Str {
  folder    | ""
  file      | "/data"
  link      | "/link"
  below     | "/link/data"
  missing   | "/missing"
}

data Target { site: Site, entry: Entry, is_relative: Bool }

fn Site.path(self, tops: [Text]) -> Text { "{tops[@top]}{@below}" }

fn Target.text(self, from: Site, tops: [Text]) -> Text {
  path = "{@site.path(tops)}{@entry.suffix}"
  if not @is_relative { return path }
  "../".repeat(from.below.count("/") + 1) + path.trim_prefix("/scratch/")
}

// Returns none if the path doesn't open.
fn real_path(path: Str) -> Text? {
  main_host().run_function(() => some(io.real_path(system.any_path(path))) catch _ { none })
}

fn is_within(path: Str, folder: Str) -> Bool { "{path}/".starts_with("{folder}/") }

// The sites that are in the marked one, or that their links lead to within the run, and so on.
fn kept_by(marked: Site, tops: [Text]) -> List<Site> {
  var reached = [marked.path(tops)] + List<Text>(), kept = List<Site>()
  while reached.pop() is some(path) {
    for site in Site.all {
      if site.top > 1 or kept.has(site) or not is_within(site.path(tops), path) { continue }
      kept.push(site)
      if real_path("{site.path(tops)}/link") is some(end) { reached.push(end) }
    }
  }

  kept
}

// The disk itself says where each link leads.
test "each link in a kept folder opens what it did, and no other file is left" (
  targets: [Target; 7],
  marked: Site,
) {
  if marked.top > 1 { return }
  set_time_limit(120s)
  with_daemon(() => {
    (run, other) = (open_run(70), open_run(71))
    tops = [run, run, other].map(id => scratch("folder {id} poses")) + ["/scratch/outside"]
    for site in Site.all { write_file("{site.path(tops)}/data", "data") }
    _ = scratch("keep {marked.path(tops)}")
    for site in Site.all {
      point("{site.path(tops)}/link", targets[Int(site)].text(site, tops))
    }

    kept = kept_by(marked, tops)
    opened = kept.map(site => real_path("{site.path(tops)}/link"))
    succeed(run, 70)
    expect kept.map(site => real_path("{site.path(tops)}/link")) == opened

    // A link keeps nothing of another run's.
    succeed(other, 71)
    for site in Site.all {
      file = "{site.path(tops)}/data"
      is_wanted = site is not :others and (kept.has(site) or opened.has(file))
      expect exists(file) == (is_wanted or site is :outside)
    }
  })
}

// What a run's first folder starts with. `latest` is a link to where `best` starts.
table Thing | path: Str   | is_file: Bool {
  out       | "out"       | false
  sub       | "out/sub"   | false
  model     | "out/model" | true
  log       | "out/sub/l" | true
  best      | "best"      | true
  latest    | "latest"    | false
}

type Shelf = first | second | out | sub

// After a move, a new file may take the old name.
type Step = mark(Thing) | move(Thing, to: Shelf, is_replaced: Bool) | cut_power | end_run

// `is_marked` goes with it wherever it's moved.
data Tracked { path: Text, is_file: Bool, is_marked: Bool = false }

test "a marked file stays wherever it's moved, as does one at a marked path, and no other" (
  marked_first: Thing,
  later: [Step; 8],
) {
  set_time_limit(120s)
  with_daemon(() => {
    run = open_run(70)
    (first, second) = (scratch("folder {run} poses"), scratch("folder {run} poses"))
    var things = Thing.all.map(it => Tracked { path: "{first}/{it.path}", is_file: it.is_file })
    for thing in things {
      if thing.is_file { write_file(thing.path, "data") }
    }

    target = "{first}/best"
    point("{first}/latest", at: target)
    var marked_paths = List<Text>()
    for number, step in [Step.mark(marked_first)] + copy later[..] {
      match step {
        :mark(which) => {
          path = copy things[Int(which)].path
          named: List<Text> = if which is :latest { [path, target] } else { [path] }
          _ = scratch("keep {path}")
          marked_paths.extend(named)
          for edit thing in things {
            if named.has(thing.path) { thing.is_marked = true }
          }
        }
        :move(which, shelf, is_replaced) => {
          from = copy things[Int(which)].path
          folder = [first, second, things[0].path, things[1].path][Int(shelf)]
          if is_within(folder, from) { continue }
          to = "{folder}/{number}"
          rename(from, to)
          for edit thing in things {
            if is_within(thing.path, from) { thing.path = to + thing.path[from.size..] }
          }

          if is_replaced {
            write_file(from, "data")
            things.push(Tracked { path: from, is_file: true })
          }
        }
        :cut_power => {
          power_loss()
          start_daemon()
        }
        :end_run => {
          Processes.exit(70)
          settle()
        }
      }
    }

    Processes.exit(70)
    set_free_bytes(50_000_000)
    settle()
    expect stage_of(run) == "forgotten"

    var kept = marked_paths + things.filter(thing => thing.is_marked).map(thing => thing.path)
    link = things[Int(Thing.latest)].path
    if kept.any(path => is_within(link, path)) {
      kept.push(target)
      expect (real_path(link) == target) == things.any(thing => thing.path == target)
    }

    for thing in things {
      if thing.is_file {
        expect exists(thing.path) == kept.any(path => is_within(thing.path, path))
      }
    }
  })
}
