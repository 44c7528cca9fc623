# Notes

## Open questions
None.

## Rules that must always hold
1. Nothing of my run is cleaned while one of its owners lives, or may live. Under `scratch run`, my
   command and all its descendants are owners.
2. A process that only has an owner's or a helper's old number is never taken for it, and no
   stranger's process is signaled, whenever anything is killed.
3. My helpers, and all that they started, have stopped before my cleanup commands run and my folders
   are removed.
4. Nothing is deleted but the folders that the daemon made, and what's in them. No link leads it out.
5. What I marked to keep is never deleted, and a link in it that opened a file in my run's folders
   still does.
6. A failed run's folders stay for the grace period unless space is short. Then the oldest go first.
   Under `scratch run`, a run whose command started has failed unless that exited with 0. If I resume
   a run, its folders go by the new run's outcome, and a command that never started doesn't lose them.
7. Once my last owner has gone, however it ended, my run is cleaned up, even if the daemon was killed
   meanwhile or the disk is full. Whatever the daemon accepted for a run, it can finish that run.
8. Leftovers are stopped only if I gave `--linger`, and never before their time.
9. A resumed command finds the folders just as the failed run left them.
10. Each folder belongs to one run at a time, even if the daemon is killed.
11. A cleanup command that's stopped along with the daemon is run again before its run's folders go.
12. No program that I didn't ask for is started, whenever anything is killed. Besides my commands, there
    are only copies of scratch itself, and `setsid`.
13. My command is never left paused with no job to wake it.

## Other rules
**Owners**
- The daemon runs its callers' commands, so it serves only its own user.
- A run from `open` has failed unless someone said `done`, and one owner's `done` speaks for all.
- The children of an owner that `open` or `share` named aren't owners for that reason. Name them with
  `share` while it lives.
- For `open` and `share`, a thread's number stands for its process, which is what `list` shows.
- A zombie has gone. A process that's paused, or that /proc hides, hasn't.
- A reboot ends every run. A run from another machine or container is never cleaned by this daemon,
  and nor is one from before the host's name changed, once the daemon has restarted. It stays
  listed, with its folders.
- A caller in another PID namespace is refused, since its process numbers aren't the daemon's.
- Once a run has ended, only `keep` and `--resume` work on it, until its removal begins.

**`scratch run`**
- A run whose command couldn't start is listed as `unstarted` for the moment that it takes to go,
  unless it resumed another. A script with no `#!` line can't start.
- When Ctrl-C at its terminal ends the command, `run` ends by SIGINT, so that bash leaves its loop or
  script. `$?` is 130.
- Killing `run` or the daemon in the moment before the command starts can leave an empty socket or a
  tiny file in .daemon. Killing `run` then can also leave a failed run in which nothing ran.
- Options go before NAME. One that comes after it is taken for the command.
- The command doesn't inherit blocked signals, or an ignored SIGPIPE, SIGCHLD or SIGXFSZ.
- `time scratch run ...` leaves out the command's CPU time and memory.
- `run` drops every signal that it can catch but SIGTERM and SIGHUP, since one that's sent to the job
  reaches the command by itself. Those two reach it twice if they're sent to a job that it's still in.
- A command that starts a process group, as `timeout` does, is passed Ctrl-C, Ctrl-Z, `fg` and the like.
  It can't ignore Ctrl-Z, and as in a script, it has to take the terminal before it can read from it.
  But Ctrl-Z does nothing if `run` is in the group of the terminal's first process, as under `ssh -t`.
- `run` is paused whenever the command is, and goes on when that does. A Ctrl-Z in the instant that
  `run` is busy with another signal, or waking from `fg`, can pause it though the command goes on.
- Once `run` has been killed, a paused command isn't woken while something else in its job, such as the
  calling script, is paused too. Linux may send it SIGHUP first, as to any paused job that loses its shell.
- If a command that leads a group ends and leaves its children paused there, that group is woken, unless
  the keeper is killed with it. A descendant that has left the group stays paused.
- The keeper leaves the caller's session by `setsid`, and `ps` shows it as `/proc/self/fd/0 keeper`. On a
  machine without that program, or if scratch's file can't be read, SIGKILL to the whole job kills it too.
- A keeper isn't listed as an owner or stopped as a leftover, even an inner run's.
- If the keeper is killed, `run` records the exit. If both are, the exit can't be known. Nor
  can it if they may write no file, as under `ulimit -f 0`.
- Only once the keeper has been killed does a process count as a descendant for having the run's
  SCRATCH_RUN, even if that was set by hand. Helpers and cleanup commands never do.
- A daemon that the command starts is a descendant, so the run is in use until that exits, though it
  doesn't list or stop itself.
- Leftovers get SIGTERM once. A process that starts after that only gets the SIGKILL.
- A `share` after the SIGTERM puts off the SIGKILL too, and the time starts afresh. The run has still failed.
- An inner run doesn't fail because an outer one stopped its leftovers, if its command exited with 0.
- If the disk is too full to save that leftovers were stopped, and the daemon then restarts, the run
  goes by its command's exit.

**`--resume`**
- A run from `open` that nobody reported on hasn't succeeded, so it can be resumed.
- The folder for TMPDIR is no longer there if it was moved away, or if a link or another folder has its
  name. The run's other folders needn't be there.
- What was marked to keep stays marked.
- If the command's program is missing or isn't executable, RUN stays as it was. If it only shows later
  that it can't start, as for a script with no `#!` line, the new run has failed, with a new grace period.
- A run whose removal has begun is refused, even if that couldn't be saved and a restart lists it at
  `waiting` again. But if the disk couldn't even take an empty file then, it isn't, and files may be missing.
- Killing `run` or the daemon just as a run is resumed leaves the folders with RUN, or with a new failed
  run in which nothing ran. Killing the daemon then can also leave RUN's log and a tiny file in .daemon.

**Helpers and cleanup commands**
- Stopping the daemon stops no helper and removes nothing. The next daemon carries on.
- Each helper has a guardian, which `ps` shows as `/proc/self/exe guardian`. It's the parent of the
  helper and of all its orphans, outlives the daemon, and exits after the last of them. If it gets
  SIGKILL, a descendant that has been orphaned, started a session and wiped its variables escapes.
- Each helper that has exited leaves a zombie until its run ends.
- `cleanup` accepts a program that's missing, and that command fails when its turn comes.
- A descendant whose SCRATCH_STARTED_FOR has the form of another run's id isn't stopped. Its guardian is
  ended once nothing else is seen under it, as it is if a helper started the daemon itself.
- Without a guardian, as for an earlier build's helper, descendants are found by their parent, their
  session or that variable.
- A helper whose request fails, or whose daemon is killed before it replies, may have run briefly.
- Helpers and commands get the daemon's umask and limits, and not their script's. A command whose
  working folder has gone fails.
- A helper that keeps handing over to a child is chased, and its run stays at `stopping` meanwhile.
- Once a helper has exited, its session is told from a later one with its number by
  /proc/PID/autogroup. On a kernel without that, an untagged process in such a session that isn't under
  the guardian isn't signaled, and the run stays at `stopping` until it exits.
- A helper is stopped with its own run, even if it owns another.
- While a helper can't be killed, its run stays at `stopping`, with its folders.
- A failed run's helpers and commands don't wait for the grace period.
- At most 64 runs have a cleanup command running at a time, and others that have commands wait.
- A cleanup command that fails or times out makes its run a failed one, and the rest still run.
  Whatever a command leaves running is killed as it exits, and that isn't a failure.
- A command that the daemon's stop interrupts is run again, so it has to be safe to repeat. So are
  those that finished while the disk was too full to record that, and one that times out or can't
  start within a second of the stop. Its run's later commands wait for it.
- A command's variables, with any secrets in them, are saved in the private folder .daemon.

**Folders**
- SCRATCH_ROOT has to be the user's, and not writable by others. Each new folder is private.
- Whatever is put in a scratch folder goes with it, even if it's read-only.
- A folder that was moved away is left alone, and so is one that was made again under its name. Telling
  the second may need a disk that records times of birth.
- One that was moved into another scratch folder is left alone too, with the folders that lead to it.
  But if it has no marks, and its own run has been cleaned up or is that folder's, it goes with that
  folder. A move into a folder whose removal has begun may not be noticed.
- A mount isn't entered. A removal that fails is tried again every minute. If a mount hangs inside the
  folder of a run that has no marks, all removals wait for it.
- Only files and folders can be kept, and not helpers.
- A mark is on a path, which needn't exist yet if its parent does.
- What a path names or leads to when it's marked also stays if it, or a folder above it, is renamed or
  moved within that run's folders before the removal begins. The old path stays marked too. A marked
  link that was moved keeps what it leads to from there, within that run's folders.
- A file that only comes to a marked path after the marking isn't followed if it's then moved.
- A copy isn't marked, and another hard link stays. A later file with a deleted one's inode goes, if
  both have a time of birth. That can't be read for a pipe, a socket, an unreadable file or a link,
  so a later one of the same kind stays, though a link only if it has the same target.
- A marked path goes on opening. So each link on its way stays, with what the last one then leads to,
  and so does a folder that it leaves by `..`, though that's emptied (`list` shows it as `folder/.`).
- As a run's removal begins, each link at any depth in a kept folder keeps what it would if it were
  marked itself, within that run's folders. If it leads to a folder there, that one's links count too.
  A dead link or a loop just stays. No mount, and no folder outside the run's, is searched for links.
- A folder that's closed to its owner is opened to look for links and marked files, and gets its mode
  back unless that's interrupted there. But no link is followed through it, so after `chmod 0 "$TMPDIR"`
  a link in a kept folder loses its target.
- A read-only or closed folder above something that's kept is left open to its owner.
- A marked path is followed when it's marked, and again as each run's removal begins, for as long as
  a run that it has led through is listed. What it led to at the marking stays too. If a disk's error
  stops it being followed, or a disk on its way hangs, just those runs' removals wait, at `removing`.
  So does a run whose search for links meets such a disk, and a `keep` of such a path.
- If a marked link comes to lead over 8 KB deep into another run's folder, a folder above that place may
  stay whole. A marked path of nearly that length may not be followed again for that run.
- A disk counts as hung once a lookup has taken 3 s, and other removals pause that long as it's found.
  What a marked path has newly come to lead to beyond it, in another run's folder, isn't kept then.
- Runs are removed one at a time, so others wait for one that has very many marks. Each removal also
  follows every listed run's marked paths first.
- What's kept stays where it is, and is then the user's to remove.
- A run's grace period and its age count from when its last owner was found gone.
- When space is short, a failed run doesn't wait for an older one that's still stopping or cleaning.
  A quota isn't short space.
- A crash during `folder` can leave an empty folder that no run has.
