import system { FakeDisk }
import unix { FakeProcess }

with Fs, Disk, FileInfo, FileControl = FakeDisk.new(),
  Process = FakeProcess.new(),
  Processes = ProcFs {}

const here = Place { host: "fake", boot: "monday", init_started: none }
const owner = Identity { pid: 70, started: 900 }

fn stat_line(pid: Int, name: Str, state: Str, threads: Int, started: Int) -> Text {
  "{pid} ({name}) {state} 12 13 14 0 -1 4194304 1 0 0 0 5 5 0 0 20 0 {threads} 0 {started} 1 400\n"
}

fn show(pid: Int, state: Str = "S", threads: Int = 1, started: Int = 900) {
  Fs.files["/proc/{pid}/stat"] = stat_line(pid, "python", state, threads, started).into_bytes()
}

fn owner_has_gone() -> Bool { processes.has_gone(owner, here, here) }

test "a process's name can't pass for its other fields" (name: Text) {
  running = Status { identity: owner, parent: 12, session: 14, has_exited: false, group: 13 }
  expect parse_status(stat_line(70, name, "S", 1, 900)) == running
  expect parse_status(stat_line(70, "{name}) Z 1 1 1\n(", "S", 1, 900)) == running
}

test "an owner lives whether it runs, sleeps, waits for a disk or is paused" {
  show(70, each("R", "S", "D", "T", "t"))
  expect not owner_has_gone()
}

test "an owner has gone once its number is free, or another process has it" {
  expect owner_has_gone()
  show(70, started: 901)
  expect owner_has_gone()
}

test "a zombie has gone, unless one of its threads is still working" {
  show(70, "Z", threads: 2)
  expect not owner_has_gone()
  show(70, "Z", threads: 1)
  expect owner_has_gone()
}

test "an owner that's hidden, denied or garbled counts as alive" {
  Process.live_pids = [70]
  expect not owner_has_gone()
  Fs.files["/proc/70/stat"] = copy "70 (python".bytes
  expect not owner_has_gone()
  Fs.denied = ["/proc/70/stat"]
  expect not owner_has_gone()
}

test "after a reboot, even the same number and start time isn't the owner" {
  show(70)
  expect processes.has_gone(owner, here, Place { ..here, boot: "tuesday" })
}

test "an owner on another machine or in another container counts as alive" {
  expect not processes.has_gone(owner, here, Place { ..here, host: "other", boot: "tuesday" })
  expect not processes.has_gone(owner, here, Place { ..here, init_started: 5 })
}

test "the daemon knows where it is only if /proc has its own numbers" {
  Fs.files["/proc/sys/kernel/random/boot_id"] = copy "monday\n".bytes
  Fs.files["/proc/self/stat"] = stat_line(7, "scratch", "R", 1, 1).into_bytes()
  expect Processes.here() is :unknown
  Process.own_pid = 7
  expect Processes.here() is :known(place) and place == here
}

test "a process in a container has numbers of its own" {
  Fs.files["/proc/70/status"] = copy "Name:\tsh\nNSpid:\t70\n".bytes
  Fs.files["/proc/71/status"] = copy "Name:\tsh\nNSpid:\t71\t1\n".bytes
  expect Processes.shares_numbers(70) is :ok(true)
  expect Processes.shares_numbers(71) is :ok(false)
  expect Processes.shares_numbers(72) is :ok(false)
}

test "a thread's number stands for its process, and is refused if that can't be told" {
  for pid in [70, 71, 72] { show(pid) }
  Fs.files["/proc/71/status"] = copy "Name:\tTgid: 72\nTgid:\t70\nPid:\t71\n".bytes
  expect processes.look_up(71) is :seen(status) and status.identity == owner
  expect processes.look_up(72) is :unreadable and processes.look_up(73) is :absent
}

test "a census has each process's tag, and leaves out process 1 and the one that takes it" {
  for pid in [1, 70, 71, 72, Process.pid()] { show(pid) }
  Fs.files["/proc/70/environ"] = copy "A=1\0SCRATCH_STARTED_FOR=dock-0123456789ab\0".bytes
  Fs.files["/proc/71/environ"] = copy "A=SCRATCH_STARTED_FOR=dock-0123456789ab\0".bytes
  Fs.files["/proc/72/environ"] = copy "SCRATCH_STARTED_FOR={each("", "dock", "dock-01")}\0".bytes
  Fs.files["/proc/uptime"] = []
  expect Processes.census() is :listed([first, second, third])
    and first.tag == "dock-0123456789ab"
    and second.tag is none
    and third.tag is none
}

test "a session's serial is its autogroup's number, if it has one" {
  for pid in [70, 71, 72] { show(pid) }
  Fs.files["/proc/70/autogroup"] = copy "/autogroup-415 nice 0\n".bytes
  Fs.files["/proc/71/autogroup"] = []
  expect Processes.session_serial(70) is :known(415)
  expect Processes.session_serial(each(71, 72)) is :unknown
  expect Processes.census() is :listed(all)
    and all.map(it => it.session_serial) == [415, none, none]
}

test "a census finds the heir of processes that each exited before they could be read" {
  show(80)
  for pid in 70..70 + each(1, 5) { Fs.list.answer_next(:ok(["{pid}"])) }
  expect Processes.census() is :listed([heir]) and heir.status.identity.pid == 80
}

test "a census ends even if new processes keep coming" {
  show(70)
  for pid in 71..71 + max_listings { Fs.list.answer_next(:ok(["70", "{pid}"])) }
  expect Processes.census() is :listed([only]) and only.status.identity.pid == 70
  expect Fs.list.calls.size == max_listings
}
