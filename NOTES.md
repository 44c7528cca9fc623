# Notes

## Open questions
- **One daemon for each user, or one for the machine?** The spec doesn't say. The daemon runs its
  callers' commands, so each user has their own, and it serves nobody else.
- **What makes a run "failed"?** /proc doesn't keep how another process ended. So a run has failed
  unless its script said `done`. A script that forgets to only costs a grace period.
- **Can a helper be marked to keep?** We read "anything marked to keep" as files and folders, since
  that sentence is about deleting. A helper lives as long as its run has an owner.

## Rules that must always hold
1. Nothing of my run is cleaned while one of its owners lives, or may live.
2. A process that only has an owner's or a helper's old number is never taken for it.
3. My helpers have stopped before my cleanup commands run and my folders are removed.
4. Nothing is deleted but the folders that the daemon made, and what's in them. No link leads it out.
5. What I marked to keep is never deleted.
6. A failed run's folders stay for the grace period unless space is short. Then the oldest go first.
7. Once my last owner has gone, however it ended, my run is cleaned up, even if the daemon was killed
   meanwhile or the disk is full.
