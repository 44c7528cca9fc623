// Marks paths through links that then change. The disk itself says where each path leads.
import system
import server/scenarios { kill, main_host, run_command, write_file }
import ./processes { Processes }
import ./scene { FakeProcesses, exists, point, scratch, settle, start_daemon, with_daemon }

with scenarios, Processes = FakeProcesses.new()

// There's a link in each of two runs' folders, and one that's in neither.
type Site = first | second | outside
type Target = first_a | first_b | second_a | second_b | link(Site)

// A mark is on the link, or on the file below it.
data Keeping { site: Site, is_below: Bool }

fn point_all(links: [Text], targets: [Target; 3], folders: [Text]) {
  for at, target in targets {
    point(links[at], at: match target {
      :first_a => folders[0]
      :first_b => folders[1]
      :second_a => folders[2]
      :second_b => folders[3]
      :link(site) => links[Int(site)]
    })
  }
}

// Each file holds its own path. Returns none if the links make a loop.
fn file_below(link: Str) -> Text? {
  main_host()
    .run_function(() => some(io.read_text(system.any_path("{link}/data"))) catch _ { none })
}

test "a marked path opens the same file after its runs have gone, and no other file is left" (
  earlier: [Target; 3],
  keepings: [Keeping; 2],
  later: [Target; 3],
  ends_in_order: Bool,
) {
  set_time_limit(120s)
  with_daemon(() => {
    runs = [70, 71].map(owner => scene.open_run(owner))
    tops = runs.map(run => scratch("folder {run} poses"))
    links = (tops + ["/scratch"]).map(top => "{top}/best")
    targets = tops.flat_map(top => ["a", "b"].map(name => "{top}/{name}"))
    files = targets.map(folder => "{folder}/data")
    for file in files { write_file(file, file) }
    for run in runs { _ = scratch("done {run}") }

    point_all(links, earlier, targets)
    var marked = List<Text>(), wanted = Set<Text>()
    for Keeping { site, is_below } in keepings {
      link = links[Int(site)]
      file = file_below(link)
      result = run_command(if is_below { "keep {link}/data" } else { "keep {link}" })
      expect result.exit_code == if file is none { 1 } else { 0 }
      wanted.add(file else continue)
      marked.push(link)
    }

    point_all(links, later, targets)
    opened = marked.map(link => file_below(link))
    wanted.extend(opened.filter_map(file => file))
    for owner in if ends_in_order { [70, 71] } else { [71, 70] } {
      kill()
      Processes.exit(owner)
      start_daemon()
      settle()
    }

    expect scratch("list") == "" and marked.map(link => file_below(link)) == opened
    expect Set.of(files.filter(file => exists(file))) == wanted
  })
}
