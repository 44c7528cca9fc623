# Reviews

## 2027-01-08, of 793ddf1
Three bugs, none of which loses data. All was run against the built program, as root, on ext4.

### Bugs, worst first
**1. Killing a paused job leaves its analysis frozen, and its run is never cleaned up.**
- Input: in an interactive bash, `scratch run --linger 0s a -- timeout 3 sleep 40`, then Ctrl-Z, then
  `kill -9 %%`. It's the same without `--linger`.
- Right: the analysis ends, and the run comes to `waiting failed`. README.md says that COMMAND starts as
  it would have without `run`, and that Ctrl-Z works as usual. Without `run` those keys kill `timeout` and
  its child, and with it they kill a plain `sleep 40`. Even if COMMAND is to outlive `run`, it shouldn't
  be left paused with no job to wake it. Processes and folders left by a kill are what SPEC.md is about.
- Seen: bash says `Killed`, but `timeout` and `sleep` both stay paused (`T` in `ps`), past their own time
  limit. The run stayed `in_use`, with its folder, until I killed them by number. Plain `kill %%` and
  closing the terminal both work.

**2. Each helper that has exited leaves a zombie for as long as its run lasts.**
- Input: open a run for a process that lives on, and ask 6,000 times for the helper `true`, as a
  long-lived worker might that starts a helper for each job.
- Right: no process is left. README.md says that a guardian "exits by itself".
- Seen: `ps -o stat= --ppid DAEMON` shows 6,000 zombies, which only go when the run ends. Each holds a
  process number and counts toward `ulimit -u`, so in the end the user could start nothing. I didn't
  drive it that far.

**3. A run with many folders takes minutes to remove, and every other removal waits.**
- Input: one run asks for 40,000 folders, as with one for each ligand, leaves them empty, says `done`
  and exits. Five seconds later, `scratch run small -- true`.
- Right: both go in seconds. Making the folders took 13 s, and `rm -rf` of as many takes 0.8 s.
- Seen: it took 213 s, and 225 s another time, nearly all of it CPU. `small` kept its folder until then.
  5,000 folders took 8 s, and 10,000 took 28 s.

### Known gaps, for the owner to decide
README.md or NOTES.md gives or implies each of these. I saw each happen.

Work is lost:
- A mark follows a rename only for the file that was there at the marking. Mark `out.tmp/model` before
  it exists, or save over it by a rename, and then `mv out.tmp out`: the model is deleted.
- Marks don't reach between runs, even nested ones. An inner run's kept link to the outer run's file was
  left dead, and a marked file that was moved to the outer run's TMPDIR was deleted.
- A live run's folder that's moved into one whose removal has begun is deleted while its owner lives.
- After SIGKILL to the keeper, a daemonized descendant that had set its title lost its folder while it ran.
- One owner's `done` leaves no grace period when another owner is then killed. Nor does an inner run get
  one when the outer run's `--linger` cuts its background work short.
- If a removal begins while .daemon can take no file, and the daemon restarts, `--resume` accepts the
  run, and its command starts without its checkpoint and with no warning.

Things are left behind:
- `rm -rf "$TMPDIR"; mkdir "$TMPDIR"`, a common way to start clean, leaves that folder and all that's
  then put in it for good. The run leaves `list`, and only the daemon's log says so.
- A helper's descendant outlives its run if it has daemonized and set its title after SIGKILL to the
  guardian, or if it has another run's SCRATCH_STARTED_FOR.
- A cleanup command isn't run if the script has removed the folder that it was added from.

A command behaves differently under `run`:
- `scratch run a -- timeout 5 head -1` fails to read the terminal, with "Input/output error".
- SIGUSR1 sent to `run`, as a scheduler might to ask for a checkpoint, is dropped. SIGTERM sent to the
  job arrives twice, which some programs take as an order to quit without saving.

### Tried, with no bug found
- 250 random trees of links and odd names, each marked and then resumed, with the daemon killed 36 times
  meanwhile. Every kept path still opened the same file.
- An owner's and a helper's number really reused while the daemon was down, a descendant that forked and
  exited 97,000 times, and 600 signals sent as `run` starts.
- Cleanup commands that fail, hang, pause or leave children, and the daemon's job killed during one.
- COMMAND's variables, limits, descriptors and arguments against a direct start, bytes that aren't UTF-8,
  malformed requests, `fg`, an inner shell, and `run` nested and piped into itself. Besides the SIGPIPE
  in NOTES.md, COMMAND doesn't inherit an ignored SIGCHLD or SIGXFSZ.
- Saved state cut short, a second daemon, a root that's long, a link or replaced while in use, a folder
  swapped for a link, and the order of removal when space is short.
- 200,000 marks (36 s to clean up), 10,000 runs (32 s), and trees 1,500 deep.

Not tried: other users, mounts and hung ones, a disk that's really full, reboots, containers and a renamed host.
