import ./marks { Mark }
import ./processes { Identity, Place }
import ./runs { Launch }

const place = Place { host: "lab", boot: "monday", init_started: 1 }
const process = Identity { pid: 70, started: 900 }

const launch = Launch {
  command: process,
  keeper: process,
  caller: process,
  tag: none,
  linger: none,
}

const folder = Folder { run: "dock", stamp: Stamp { inode: 1, born: none } }

test "a command's first folder is recorded as its TMPDIR, and no later one is" {
  var state = State {}
  is_launched = each(false, true)
  state.runs.insert(
    "dock",
    if is_launched {
      Run.launched(launch, place, Moment.epoch())
    } else {
      Run.new(process, place, Moment.epoch())
    },
  )

  has_unrecorded = each(false, true)  // An earlier build made its TMPDIR.
  if has_unrecorded { state.folders.insert("earlier", folder) }
  for name in ["m", "a", "z"] { state.add_folder(name, folder) }
  expect state.runs.get("dock")?.tmpdir
    == if is_launched and not has_unrecorded { "m" } else { none }
}

type Few = Int where 1 <= it <= 6

test "sweeping drops all of a forgotten run's marks and no other's, a few rows at a time" (
  counts: [Few; 3],
  limit: Few,
) {
  var state = State {}
  for (name, run, count) in [
    ("a", "dock", counts[0]),
    ("ab", "other", counts[1]),
    ("b", "dock", counts[2]),
  ] {
    state.folders.insert(name, Folder { ..folder, run })
    for number in 0..count {
      mark = Mark { folder: name, path: "{number}" }
      state.keep("/{name}/{number}", [mark], Moment.epoch())
      state.keep_file(mark, Fingerprint { inode: number, kind: :file, born: none })
    }
  }

  state.forget("dock", [])
  while state.unswept.size() > 0 {
    before = state.marked_rows()
    state.sweep(limit)
    expect before - state.marked_rows() <= limit
  }

  expect state.marked_rows() == 3 * counts[1] and state.kept_in("ab").size == counts[1]
}

fn State.marked_rows(self) -> Int { @kept.size() + @marked_paths.size() + @marked_files.size() }
