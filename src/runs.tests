const place = Place { host: "lab", boot: "monday", init_started: 1 }
const script = Identity { pid: 70, started: 900 }
const worker = Identity { pid: 71, started: 905 }

test "a run ends when its last owner has gone, and not before" {
  var run = Run.new(script, place, Moment.epoch())
  run.add_owner(worker)
  run.add_owner(worker)
  run.drop_owners([script, Identity { ..worker, started: 1 }], Moment.epoch() + 1h)
  expect run.stage is :in_use and run.owners == [worker]
  run.drop_owners([worker], Moment.epoch() + 2h)
  expect run.stage is not :in_use and run.since == Moment.epoch() + 2h
}
