// Runs the cleanup commands of runs whose helpers have stopped.
import exec
import queue
import tasks
import ./progress { Ended }
import ./root { Root }
import ./state { database }

const max_runs_at_once = 64

// Looks for work at this interval until it's canceled. Each run gets its own task, so a slow
// command holds up only that run.
pub fn serve(root: Root, timeout: Duration, interval: Duration) {
  queue.Queue<Text>.new(max_runs_at_once).feed_workers(
    max_tasks: max_runs_at_once,
    start => {
      var begun = Set<Text>()
      while tasks.sleep(interval) is :woke {
        ids = Ended.at_stage(:cleaning).map(((id, _)) => id)
        for id in ids {
          if not begun.has(id) and not start(id) { return }
        }

        begun = Set.of(ids)
      }
    },
    id => clean(id, root, timeout) catch tasks.CancelReason(_) {},
  ) catch unfinished {
    Log.line("some cleanup commands are left for the next start: {unfinished}")
  }
}

// The newest command goes first, since it may rely on what an earlier one undoes. One that's
// interrupted isn't counted, so the next daemon runs it again.
fn clean(id: Str, root: Root, timeout: Duration) {
  left = Ended.get(id)?.cleanups_left else panic("only this task takes a run past this stage")
  for number in reverse 0..left {
    program =
      database.state().cleanups.get((id, number)) else panic("a command is saved with its count")
    options = program.options(id, root.log(id), :tree(0s))
    result = exec.run(program.words(), options, timeout) catch e { e.result }
    if tasks.cancel_reason() is some(reason) { fail reason }

    has_succeeded = result.status is :exited(0)
    if not has_succeeded {
      Log.line("{id}: the cleanup command {program.command[0]} failed: {result.status}")
    }

    progress.update(id, run => run.finish_cleanup(has_succeeded))
  }

  progress.update(id, run => run.advance())
}
