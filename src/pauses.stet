// Wakes a paused command whose job has ended. Linux does that for a group which loses its last
// parent in the session, but the command's parent is the keeper, which was never in it.
import ./processes { Identity, Processes, CensusEntry }

// Wakes the run's `own` processes in the command's group.
pub fn wake(group: Int, own: [Identity], census: [CensusEntry]) {
  // It ends nothing, and signals no stranger, nor a descendant that has left the group.
  claim before Processes.signal(process, kind) {
    kind is :cont and own.has(process) and any found in census {
      found.status.identity == process and found.status.group == group
    }
  }

  members = census.map(process => process.status).filter(status => status.group == group)

  // The group is then a job that's still there, and whoever wakes that wakes these.
  if members.any(status => status.is_paused and not own.has(status.identity)) { return }

  // The last that was read goes first, since a parent may pause again if it finds its child paused.
  for status in reverse members {
    if own.has(status.identity) { Processes.signal(status.identity, :cont) }
  }
}
