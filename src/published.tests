// Draws folders of links, and marks them. The disk itself says where each link leads.
import io
import system
import server/scenarios { main_host, write_file }
import ./processes { Processes }
import ./scene { FakeProcesses, exists, open_run, point, scratch, settle, stage_of, with_daemon }

with scenarios, Processes = FakeProcesses.new()

// Each of these folders has a file `data` and a link `link`. `top` picks one of the run's two
// folders, another run's, or one that no run has.
table Site | top: Size | below: Str {
  first    | 0         | ""
  results  | 0         | "/r"
  nested   | 0         | "/r/a"
  work     | 0         | "/r2"
  plots    | 1         | "/p"
  others   | 2         | "/q"
  outside  | 3         | ""
}

table Entry | suffix: Str {
  folder    | ""
  file      | "/data"
  link      | "/link"
  below     | "/link/data"
  missing   | "/missing"
}

data Target { site: Site, entry: Entry, is_relative: Bool }

fn Site.path(self, tops: [Text]) -> Text { "{tops[@top]}{@below}" }

fn Target.text(self, from: Site, tops: [Text]) -> Text {
  path = "{@site.path(tops)}{@entry.suffix}"
  if not @is_relative { return path }
  "../".repeat(from.below.count("/") + 1) + path.trim_prefix("/scratch/")
}

// Returns none if the path doesn't open.
fn real_path(path: Str) -> Text? {
  main_host().run_function(() => some(io.real_path(system.any_path(path))) catch _ { none })
}

fn is_within(path: Str, folder: Str) -> Bool { "{path}/".starts_with("{folder}/") }

// The sites that are in the marked one, or that their links lead to within the run, and so on.
fn kept_by(marked: Site, tops: [Text]) -> List<Site> {
  var reached = [marked.path(tops)] + List<Text>(), kept = List<Site>()
  while reached.pop() is some(path) {
    for site in Site.all {
      if site.top > 1 or kept.has(site) or not is_within(site.path(tops), path) { continue }
      kept.push(site)
      if real_path("{site.path(tops)}/link") is some(end) { reached.push(end) }
    }
  }

  kept
}

test "each link in a kept folder opens what it did, and no other file is left" (
  targets: [Target; 7],
  marked: Site,
) {
  if marked.top > 1 { return }
  set_time_limit(120s)
  with_daemon(() => {
    (run, other) = (open_run(70), open_run(71))
    tops = [run, run, other].map(id => scratch("folder {id} poses")) + ["/scratch/outside"]
    for site in Site.all { write_file("{site.path(tops)}/data", "data") }
    _ = scratch("keep {marked.path(tops)}")
    for site in Site.all {
      point("{site.path(tops)}/link", targets[Int(site)].text(site, tops))
    }

    kept = kept_by(marked, tops)
    opened = kept.map(site => real_path("{site.path(tops)}/link"))
    _ = scratch("done {run}")
    Processes.exit(70)
    settle()
    expect stage_of(run) == "forgotten"
    expect kept.map(site => real_path("{site.path(tops)}/link")) == opened

    // A link keeps nothing of another run's.
    _ = scratch("done {other}")
    Processes.exit(71)
    settle()
    for site in Site.all {
      file = "{site.path(tops)}/data"
      is_wanted = site is not :others and (kept.has(site) or opened.has(file))
      expect exists(file) == (is_wanted or site is :outside)
    }
  })
}
