# Reviews

## 2027-01-08, of 793ddf1
Three bugs, none of which loses data. All was run against the built program, as root, on ext4.

### Bugs, worst first
**1. Killing a paused job leaves its analysis frozen, and its run is never cleaned up.**
- Input: in an interactive bash, `scratch run --linger 0s a -- timeout 3 sleep 40`, then Ctrl-Z, then
  `kill -9 %%`. It's the same without `--linger`.
- Right: the analysis ends, and the run comes to `waiting failed`. README.md says that COMMAND starts as
  it would have without `run`, and that Ctrl-Z works as usual. Without `run` those keys kill `timeout` and
  its child, and with it they kill a plain `sleep 40`. Even if COMMAND is to outlive `run`, it shouldn't
  be left paused with no job to wake it. Processes and folders left by a kill are what SPEC.md is about.
- Seen: bash says `Killed`, but `timeout` and `sleep` both stay paused (`T` in `ps`), past their own time
  limit. The run stayed `in_use`, with its folder, until I killed them by number. Plain `kill %%` and
  closing the terminal both work.

**2. Each helper that has exited leaves a zombie for as long as its run lasts.**
- Input: open a run for a process that lives on, and ask 6,000 times for the helper `true`, as a
  long-lived worker might that starts a helper for each job.
- Right: no process is left. README.md says that a guardian "exits by itself".
- Seen: `ps -o stat= --ppid DAEMON` shows 6,000 zombies, which only go when the run ends. Each holds a
  process number and counts toward `ulimit -u`, so in the end the user could start nothing. I didn't
  drive it that far.

**3. A run with many folders takes minutes to remove, and every other removal waits.**
- Input: one run asks for 40,000 folders, as with one for each ligand, leaves them empty, says `done`
  and exits. Five seconds later, `scratch run small -- true`.
- Right: both go in seconds. Making the folders took 13 s, and `rm -rf` of as many takes 0.8 s.
- Seen: it took 213 s, and 225 s another time, nearly all of it CPU. `small` kept its folder until then.
  5,000 folders took 8 s, and 10,000 took 28 s.

### Known gaps, for the owner to decide
README.md or NOTES.md gives or implies each of these. I saw each happen.

Work is lost:
- A mark follows a rename only for the file that was there at the marking. Mark `out.tmp/model` before
  it exists, or save over it by a rename, and then `mv out.tmp out`: the model is deleted.
- Marks don't reach between runs, even nested ones. An inner run's kept link to the outer run's file was
  left dead, and a marked file that was moved to the outer run's TMPDIR was deleted.
- A live run's folder that's moved into one whose removal has begun is deleted while its owner lives.
- After SIGKILL to the keeper, a daemonized descendant that had set its title lost its folder while it ran.
- One owner's `done` leaves no grace period when another owner is then killed. Nor does an inner run get
  one when the outer run's `--linger` cuts its background work short.
- If a removal begins while .daemon can take no file, and the daemon restarts, `--resume` accepts the
  run, and its command starts without its checkpoint and with no warning.

Things are left behind:
- `rm -rf "$TMPDIR"; mkdir "$TMPDIR"`, a common way to start clean, leaves that folder and all that's
  then put in it for good. The run leaves `list`, and only the daemon's log says so.
- A helper's descendant outlives its run if it has daemonized and set its title after SIGKILL to the
  guardian, or if it has another run's SCRATCH_STARTED_FOR.
- A cleanup command isn't run if the script has removed the folder that it was added from.

A command behaves differently under `run`:
- `scratch run a -- timeout 5 head -1` fails to read the terminal, with "Input/output error".
- SIGUSR1 sent to `run`, as a scheduler might to ask for a checkpoint, is dropped. SIGTERM sent to the
  job arrives twice, which some programs take as an order to quit without saving.

### Tried, with no bug found
- 250 random trees of links and odd names, each marked and then resumed, with the daemon killed 36 times
  meanwhile. Every kept path still opened the same file.
- An owner's and a helper's number really reused while the daemon was down, a descendant that forked and
  exited 97,000 times, and 600 signals sent as `run` starts.
- Cleanup commands that fail, hang, pause or leave children, and the daemon's job killed during one.
- COMMAND's variables, limits, descriptors and arguments against a direct start, bytes that aren't UTF-8,
  malformed requests, `fg`, an inner shell, and `run` nested and piped into itself. Besides the SIGPIPE
  in NOTES.md, COMMAND doesn't inherit an ignored SIGCHLD or SIGXFSZ.
- Saved state cut short, a second daemon, a root that's long, a link or replaced while in use, a folder
  swapped for a link, and the order of removal when space is short.
- 200,000 marks (36 s to clean up), 10,000 runs (32 s), and trees 1,500 deep.

Not tried: other users, mounts and hung ones, a disk that's really full, reboots, containers and a renamed host.

## 2027-01-08, of 73dc672, a second look
Five more bugs, of which the first can lose results. The code is the same as above, so those three stand.
All was run against the built program, on ext4, and as root except where it says otherwise.

### Bugs, worst first
**1. A cleanup command that's stopped along with the daemon is never run again, and its results are deleted.**
- Input: with `--grace 4s`, a run writes `result` in its folder, adds the cleanup command
  `sh -c 'sleep 2; cp result /elsewhere/'`, says `done` and exits. During the sleep, send SIGTERM to the
  daemon and straight afterward to each process under it, as a service manager or a shutdown does. Start
  the daemon again.
- Right: the command runs again, and `result` is copied. NOTES.md says "A command that the daemon's stop
  interrupts is run again".
- Seen, 9 times of 9: the command counts as tried, and the log says that it "ended with 143". The run that
  had succeeded gets a grace period, and the only copy of `result` then goes with its folder. It's run
  again as it should be if just the daemon is signaled, or if the rest are signaled 5 ms later or more.

**2. Killing `scratch run` as it starts can execute an unrelated program.**
- Input: under a process that adopts orphans, start `scratch run a -- sleep .01`, and send SIGTERM to `run`
  alone at a random time in its first 12 ms, as when a batch is canceled.
- Right: no program starts but scratch's own and COMMAND. NOTES.md allows such a kill to leave only a
  socket, a tiny file or a failed run.
- Seen, 9 times of 200: a new copy of the adopting process's program was started, as
  `/proc/2724/exe keeper a-c3a1d43beb74 2869`. Mine only logged its arguments. Elsewhere it would be
  `systemd --user`, a scheduler's or a container's first process, or init. I didn't try those.

**3. A run with very many marks is never finished, and slows every other removal for good.**
- Input: one run marks 200,000 files, each with a path of 147 bytes, such as
  `FOLDER/results/2027-01-08_kinase_panel_screen/receptor_EGFR_T790M_conformer_03/poses/ZINC000000000007_best_pose.sdf`.
  Every `keep` is accepted. It says `done` and exits.
- Right: the run leaves `list` (rule 7), as it did above with as many marks, and the daemon goes idle.
- Seen: the right files go, but the run stays at `removing`, even after a restart. The log repeats "its
  removal will be tried again in 60s: a change can write at most 67108864 bytes". Each try keeps the daemon
  busy for half a minute or more. Four runs of `scratch run small -- printenv TMPDIR`, spread over four
  minutes, kept their folders for 29 to 69 s. No command drops a mark or a run.

**4. `kill %%` and closing the terminal miss the workers of a command that starts a process group.**
- Input: in an interactive bash, `scratch run g -- python3 g.py &` and then `kill %%`, where g.py calls
  `os.setpgrp()`, starts `sleep 300` and waits for it. Or run it in the foreground, and close the terminal.
- Right: the worker ends too, as it does both ways without `run`. README.md says that COMMAND starts as it
  would have without `run`, and helpers left by a killed analysis are what SPEC.md is about.
- Seen: python ends, but the worker runs on, and the run stays `in_use` with its folder.

**5. Ctrl-Z freezes an analysis that has no shell to wake it.**
- Input: make `scratch run z -- timeout 3 sh -c 'sleep 4'` the first process of a terminal, as `ssh -t HOST
  COMMAND` does, and type Ctrl-Z. I used a pseudo-terminal, and not ssh.
- Right: nothing happens, as without `run`, or under `run` without `timeout`. README.md says that Ctrl-C and
  Ctrl-Z work as usual. NOTES.md says that such a command "can't ignore Ctrl-Z", but here there's no `fg`.
- Seen: the command stays paused past its time limit, `run` doesn't return, and Ctrl-C does nothing.
  Closing the terminal ends it.

### Gaps, for the owner to decide
- `/usr/bin/time scratch run a -- COMMAND` leaves COMMAND out. A Python job that filled 500 MB and summed 50
  million numbers was reported as 0.00 s and 4 MB. Someone who sizes a job by that gets no warning.
- A link in a kept folder doesn't keep its target if a folder on the way is closed to its owner. After
  `chmod 0 "$TMPDIR"` the link stayed and its target was deleted, though NOTES.md says that a closed folder
  is opened for the search. A read-only folder above a kept file is also left writable.
- `scratch cleanup RUN no-such-program` is accepted, so a typo only shows once the script has gone.
- `scratch run a --linger 1s -- COMMAND`, with the option after NAME, says "--linger can't start".

### Tried, with no bug found
- The daemon and `run` with all capabilities dropped, so that modes count as for any user: read-only,
  write-only and closed folders, with marks, renames and links.
- Starting the daemon while its writes fail with ENOSPC (injected by strace) or under a file size limit of 0,
  and with its log on /dev/full. SIGKILL, SIGTERM, SIGHUP and SIGINT to the daemon alone during a cleanup command.
- Kept links into /proc and /dev/fd, and to overlong names. NULs, odd variables and oversized commands in
  requests. Zero and huge durations, relative PATHs, a deleted working folder, and roots with odd names.
- 600,000 files in one folder (34 s), 20 trees 100 deep, 1,500 helpers with 1,024 descriptors, 500 runs with
  helpers and commands ending at once (4 s), and 2,000 of `scratch run`, 100 at a time, each keeping a file.

Still not tried: other users, mounts, a disk that's really full, reboots, containers and a renamed host.
