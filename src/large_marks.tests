// Marks that are as many, as long and as deep as the daemon will accept.
import io
import system
import server/scenarios { main_host, stored_rows, write_file }
import ./client
import ./processes { Processes }
import ./protocol
import ./scene {
  FakeProcesses, add_data, daemon_root, exists, folder_of, open_run, point, rename, scratch, settle,
  stage_of, start_daemon, succeed, with_daemon,
}

with scenarios, Processes = FakeProcesses.new()

// Marks a path by this many of the longest spellings that are accepted.
fn mark_at_length(path: Str, count: Int) {
  main_host().run_function(() => {
    connection = client.connect(daemon_root()) catch e { panic("{e}") }
    var size = 8200, marked = 0
    while marked < count {
      size -= 1
      expect size > 7000
      request = protocol.Keep { path: path.pad_start(size, '/') }
      _ = client.ask(connection, :keep(request)) catch _ { continue }
      marked += 1
    }
  })
}

// Points a link at a new file, by way of all these folders and then down through this many links,
// which each go 3,000 bytes deeper. It's built from the bottom, as no call takes so long a path.
fn lead_through(link: Str, folders: [Text], depth: Int) {
  write_file("/tree/next", "result")
  for _ in 0..depth {
    below = "{"d".repeat(199)}/".repeat(15)
    write_file("/top/{below}junk", "")
    rename("/tree", "/top/{below}tree")
    point("/top/next", at: "{below}tree/next")
    rename("/top", "/tree")
  }

  rename("/tree", "{folders[0]}/tree")
  var target = "{folders[0]}/tree/next"
  for folder in folders {
    point("{folder}/next", at: target)
    target = "{folder}/next"
  }

  point(link, at: target)
}

// The folders that the link leads through are its own run's, or another's.
fn check_finished(count: Int, width: Int, depth: Int, is_own: Bool, is_marked_first: Bool) {
  with_daemon(() => {
    (run, other) = (open_run(70), open_run(71))
    junk = add_data(run)
    link = "{folder_of(junk)}/best"
    holder = if is_own { run } else { other }
    folders = List.filled_by(width, _ => scratch("folder {holder} {"n".repeat(64)}"))

    if is_marked_first { mark_at_length(link, count) }
    lead_through(link, folders, depth)
    if not is_marked_first { mark_at_length(link, count) }

    succeed(run, 70)
    succeed(other, 71)
    expect not exists(junk)
    main_host().run_function(() => {
      expect (io.read_text(system.any_path(link)) catch e { "{e}" }) == "result"
    })

    expect not stored_rows().any(row => row.key.contains("poses-") or row.key.contains("nnn-"))
  })
}

test "a run is finished however long or deep an accepted mark comes to be" {
  depth = each(0..4)
  is_marked_first = depth > 1 or each(false, true)  // `keep` refuses a link that leads deeper.
  check_finished(1, 1, depth, is_own: each(false, true), is_marked_first)
}

// Each is saved once for each folder, which comes to over 64 MiB.
test "a run is finished however many marks it drops, or passes on to another" {
  set_time_limit(120s)
  is_own = each(false, true)
  check_finished(360, 30, 0, is_own, is_marked_first: not is_own)
}

test "whatever fails as a run is forgotten, its marked file stays, and its marks go in the end" {
  with_daemon(() => {
    run = open_run(70)
    (data, junk) = (add_data(run), add_data(run))
    for command in ["keep {data}", "done {run}"] { _ = scratch(command) }
    simulate(() => {
      Processes.exit(70)
      settle()
    })

    start_daemon()
    settle()
    expect stage_of(run) == "forgotten" and exists(data) and not exists(junk)
    expect not stored_rows().any(row => row.key.contains("poses-"))
  })
}
