import ./processes { Identity, Place }
import ./runs { Launch }

const place = Place { host: "lab", boot: "monday", init_started: 1 }
const process = Identity { pid: 70, started: 900 }

const launch = Launch {
  command: process,
  keeper: process,
  caller: process,
  tag: none,
  linger: none,
}

const folder = Folder { run: "dock", stamp: Stamp { inode: 1, born: none } }

test "a command's first folder is recorded as its TMPDIR, and no later one is" {
  var state = State {}
  is_launched = each(false, true)
  state.runs.insert(
    "dock",
    if is_launched {
      Run.launched(launch, place, Moment.epoch())
    } else {
      Run.new(process, place, Moment.epoch())
    },
  )

  has_unrecorded = each(false, true)  // An earlier build made its TMPDIR.
  if has_unrecorded { state.folders.insert("earlier", folder) }
  for name in ["m", "a", "z"] { state.add_folder(name, folder) }
  expect state.runs.get("dock")?.tmpdir
    == if is_launched and not has_unrecorded { "m" } else { none }
}
