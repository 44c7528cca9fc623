# Notes

## Open questions
- Should a link in a kept folder be followed through a folder that's closed to its owner? Today it isn't,
  so after `chmod 0 "$TMPDIR"` the link loses its target, which falls short of rule 5.

## Rules that must always hold
1. Nothing of my run is cleaned while one of its owners lives, or may live. Under `scratch run`, my
   command and all its descendants are owners.
2. A process that only has an owner's or a helper's old number is never taken for it, and no
   stranger's process is signaled, whenever anything is killed.
3. My helpers, and all that they started, have stopped before my cleanup commands run and my folders
   are removed.
4. Nothing is deleted but the folders that the daemon made, and what's in them. No link leads it out.
5. What I marked to keep is never deleted, and a link in it that opened a file in my run's folders
   still does.
6. A failed run's folders stay for the grace period unless space is short. Then the oldest go first.
   Under `scratch run`, a run whose command started has failed unless that exited with 0. If I resume
   a run, its folders go by the new run's outcome, and a command that never started doesn't lose them.
7. Once my last owner has gone, however it ended, my run is cleaned up, even if the daemon was killed
   meanwhile or the disk is full. Whatever the daemon accepted for a run, it can finish that run.
8. Leftovers are stopped only if I gave `--linger`, and never before their time.
9. A resumed command finds the folders just as the failed run left them.
10. Each folder belongs to one run at a time, even if the daemon is killed.
11. A cleanup command that's stopped along with the daemon is run again before its run's folders go.
12. No program that I didn't ask for is started, whenever anything is killed. Besides my commands, there
    are only copies of scratch itself, and `setsid`.
13. My command is never left paused with no job to wake it.

## Other rules
**Owners**
- The daemon serves only its own user, and only callers in its own PID namespace.
- A run from `open` has failed unless someone said `done`, and one owner's `done` speaks for all.
- `open` and `share` name one process, by its own number or a thread's, and not its children.
- A zombie has gone. A process that's paused, or that /proc hides, hasn't.
- A reboot ends every run. One from another machine or container stays listed and is never cleaned. So does
  one from before the host's name changed, once the daemon has restarted.
- Once a run has ended, only `keep` and `--resume` work on it, until its removal begins. `--resume` stays
  refused after a restart, unless the disk couldn't even take an empty file then. Files may then be missing.

**`scratch run`**
- An option that comes after NAME is taken for the command.
- A program that's missing or isn't executable opens no run, and resumes none. If it only shows later that
  it can't start, as with no `#!` line, its run goes at once as `unstarted`, or has failed if it resumed another.
- The command doesn't inherit blocked signals, or an ignored SIGPIPE, SIGCHLD or SIGXFSZ.
- `time scratch run ...` leaves out the command's CPU time and memory.
- `run` drops each signal that it can catch and doesn't pass on, such as SIGUSR1. SIGTERM or SIGHUP to a job
  that the command is still in reaches it twice. If Ctrl-C ends the command, `run` ends by SIGINT too.
- A command that starts a process group, as `timeout` does, can't ignore Ctrl-Z, and has to take the terminal
  before it reads from it. Under a terminal's first process, as with `ssh -t`, Ctrl-Z does nothing.
- `run` is paused just when the command is, though a Ctrl-Z as it handles another signal can pause it alone.
- Once `run` is killed, a paused command isn't woken while something else in its job is paused too, and
  Linux may send it SIGHUP first. Children that a command leaves paused in the group that it led are woken,
  unless the keeper is killed with it. A descendant that has left the group stays paused.
- Without `setsid`, or if scratch's file can't be read, SIGKILL to the whole job kills the keeper too.
- The command's exit can't be known if both `run` and the keeper are killed, or under `ulimit -f 0`.
- SCRATCH_RUN only makes a process a descendant once the keeper is killed, and never a helper or a cleanup command.
- `ps` shows a keeper as `/proc/self/fd/0 keeper`, and a helper's guardian as `/proc/self/exe guardian`.
- A keeper is never listed as an owner or stopped as a leftover, even an inner run's. Nor is the daemon,
  though one that the command started keeps the run in use.
- Leftovers get SIGTERM once, so a later process only gets SIGKILL. A `share` in between starts the time
  afresh. Their run has still failed, unless a full disk and a restart lose that, but an inner run hasn't.
- `--resume` keeps the marks, and only needs the folder for TMPDIR to be there. A link or another folder
  with its name won't do.

**Helpers and cleanup commands**
- Both get the daemon's umask and limits. A cleanup command's variables, secrets and all, are saved in .daemon.
- A helper whose request fails, or gets no reply, may have run briefly.
- Each helper that has exited leaves a zombie until its run ends.
- A helper is stopped with its own run, even if it owns another, and not with the daemon.
- A helper's descendant isn't stopped if its SCRATCH_STARTED_FOR looks like another run's id, and its guardian
  is then ended. With no guardian, a descendant escapes by being orphaned, starting a session and wiping that variable.
- A run stays at `stopping` while a helper can't be killed or keeps handing over to a child. On a kernel without
  /proc/PID/autogroup, it also waits for a process that only a session's number ties to it, and doesn't signal that.
- A cleanup command that fails or times out fails its run, and the rest still run. One whose program or working
  folder is missing is accepted, and fails in its turn. What a command leaves running is killed, which is no failure.
- Cleanup commands have to be safe to repeat. A restart also repeats those that a full disk left unrecorded, and
  one that timed out or couldn't start within a second of the stop. Their runs' later commands wait for them.
- At most 64 runs have a cleanup command running at a time, and others that have commands wait.

**Folders**
- SCRATCH_ROOT has to be the user's, and not writable by others. Each new folder is private, as is .daemon.
- Whatever is put in a scratch folder goes with it, even if it's read-only. A read-only or closed folder above
  something that's kept is left open to its owner.
- A folder that was moved away is left alone. Telling one from a later one with its name may need a disk that
  records times of birth.
- A folder that was moved into another scratch folder only goes with that one if it has no marks, and its run is
  the same or has been cleaned up. A move into a folder whose removal has begun may not be noticed.
- A mount isn't entered. A removal that fails is tried again every minute.
- Runs are removed one at a time, so others wait for one with 40,000 folders, which takes about four minutes,
  or with very many marks. Each removal also follows every listed run's marked paths first.
- A run's grace period and its age count from when its last owner was found gone. When space is short, it
  doesn't wait for an older run that's still stopping or cleaning. A quota isn't short space.
- A kill just as a run is started or resumed can leave a socket, a log or a tiny file in .daemon, or a failed
  run in which nothing ran. One during `folder` can leave an empty folder that no run has.

**Marks**
- A marked path needn't exist yet if its parent does, and stays marked if its file moves. But a file that comes
  to it after the marking isn't followed if that moves.
- Another hard link to a marked file stays, and a copy goes. A later file of the same kind with a deleted one's
  inode stays if a time of birth can't be read, as for a pipe, an unreadable file or a link with the same target.
- Each link on a marked path's way stays, and so does a folder that it leaves by `..`, though that's emptied
  (`list` shows it as `folder/.`). The path is followed again at each removal, while a run that it has led
  through is listed. What it leads to then stays too, as does what a moved marked link leads to within its run.
- If a link in a kept folder leads to another folder of that run's, that one's links count too. A dead link
  or a loop just stays.
- A closed folder is opened to look for links and marked files, and gets its mode back unless that's interrupted.
  No link is followed through it (see the open question).
- If a marked link comes to lead over 8 KB deep into another run's folder, a folder above that place may
  stay whole. A marked path of nearly that length may not be followed again for that run.
- If a marked path or a kept link meets a disk that fails or hangs, just the runs that it leads through wait, at
  `removing`, and a `keep` waits for one that hangs. Other removals pause for the 3 s that it takes to count as hung,
  and don't keep what the path newly leads to beyond it. All wait for a mount that hangs in a run with no marks.
