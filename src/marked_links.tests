// Marks on paths that lead through links, which may then change.
import exec { Script }
import io
import system
import server/scenarios { kill, main_host, run_command, set_disk_fault, wait, write_file }
import ./processes { Processes }
import ./scene {
  FakeProcesses, add_data, exists, folder_of, open_run, point, refusal, scratch, set_free_bytes,
  settle, stage_of, start_daemon, succeed, with_daemon,
}

with scenarios, Processes = FakeProcesses.new()

test "a link into another run's folder stays, with the file that was marked through it" {
  with_daemon(() => {
    (first, second) = (open_run(70), open_run(71))
    (near, far) = (add_data(first), add_data(second))
    link = "{folder_of(near)}/best"
    point(link, at: folder_of(far))
    expect refusal("keep {link}/../other")
      == "that isn't in a scratch folder, or its parent doesn't exist"
    _ = scratch("keep {link}/data")
    succeed(second, 71)
    succeed(first, 70)
    expect not exists(near) and scratch("list") == ""
    main_host().run_function(() => {
      expect (io.read_text(system.any_path("{link}/data")) catch e { "{e}" }) == "data"
    })
  })
}

test "a marked link that's pointed elsewhere keeps what it leads to in the end" {
  with_daemon(() => {
    run = open_run(70)
    (first, last) = (add_data(run), add_data(run))
    best = "{folder_of(first)}/best"
    point(best, at: first)
    _ = scratch("keep {best}")
    point(best, at: last)
    succeed(run, 70)
    expect exists(first) and exists(last)
  })
}

test "a link that's pointed at another run's file keeps it, though nothing can be saved" {
  with_daemon(() => {
    (first, second) = (open_run(70), open_run(71))
    (near, far, junk) = (add_data(first), add_data(second), add_data(second))
    best = "{folder_of(near)}/best"
    _ = scratch("keep {best}")
    point(best, at: far)
    set_disk_fault(:full)
    set_free_bytes(0)
    Processes.exit(each(70, 71))
    wait(20s)
    for owner in [70, 71] { Processes.exit(owner) }
    wait(20s)
    expect exists(far) and not exists(near) and not exists(junk)
  })
}

test "a link that a cleanup command points just after another run's removal keeps its file" {
  with_daemon(() => {
    run = open_run(70)
    (data, other) = (add_data(run), add_data(open_run(71)))
    best = "{folder_of(data)}/best"
    Exec.register("publish", Script { steps: [:sleep(800ms)] })
    for command in ["keep {best}", "cleanup {run} publish", "done {run}"] { _ = scratch(command) }
    set_free_bytes(50_000_000)
    for owner in [70, 71] { Processes.exit(owner) }
    while exists(other) { wait(50ms) }
    expect stage_of(run) == "cleaning"
    point(best, at: data)
    settle()
    expect stage_of(run) == "forgotten" and exists(data)
  })
}

// There's a link in each of two runs' folders, and one that's in neither.
type Site = first | second | outside
type Target = first_a | first_b | second_a | second_b | link(Site)

// A mark is on the link, or on the file below it.
data Keeping { site: Site, is_below: Bool }

fn point_all(links: [Text], targets: [Target; 3], folders: [Text]) {
  for at, target in targets {
    point(links[at], at: match target {
      :first_a => folders[0]
      :first_b => folders[1]
      :second_a => folders[2]
      :second_b => folders[3]
      :link(site) => links[Int(site)]
    })
  }
}

// Each file holds its own path. Returns none if the links make a loop.
fn file_below(link: Str) -> Text? {
  main_host()
    .run_function(() => some(io.read_text(system.any_path("{link}/data"))) catch _ { none })
}

// The disk itself says where each path leads.
test "a marked path opens the same file after its runs have gone, and no other file is left" (
  earlier: [Target; 3],
  keepings: [Keeping; 2],
  later: [Target; 3],
  ends_in_order: Bool,
) {
  set_time_limit(120s)
  with_daemon(() => {
    runs = [70, 71].map(owner => open_run(owner))
    tops = runs.map(run => scratch("folder {run} poses"))
    links = (tops + ["/scratch"]).map(top => "{top}/best")
    targets = tops.flat_map(top => ["a", "b"].map(name => "{top}/{name}"))
    files = targets.map(folder => "{folder}/data")
    for file in files { write_file(file, file) }
    for run in runs { _ = scratch("done {run}") }

    point_all(links, earlier, targets)
    var marked = List<Text>(), wanted = Set<Text>()
    for Keeping { site, is_below } in keepings {
      link = links[Int(site)]
      file = file_below(link)
      result = run_command(if is_below { "keep {link}/data" } else { "keep {link}" })
      expect result.exit_code == if file is none { 1 } else { 0 }
      wanted.add(file else continue)
      marked.push(link)
    }

    point_all(links, later, targets)
    opened = marked.map(link => file_below(link))
    wanted.extend(opened.filter_map(file => file))
    for owner in if ends_in_order { [70, 71] } else { [71, 70] } {
      kill()
      Processes.exit(owner)
      start_daemon()
      settle()
    }

    expect scratch("list") == "" and marked.map(link => file_below(link)) == opened
    expect Set.of(files.filter(file => exists(file))) == wanted
  })
}
