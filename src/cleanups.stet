// Runs the cleanup commands of runs whose helpers have stopped.
import exec
import queue
import system
import tasks
import ./progress { Ended }
import ./root { Root }
import ./run_files
import ./runs { Run }
import ./shutdown
import ./state { database }

const max_runs_at_once = 64

// Looks for work at this interval until it's canceled. Each run gets its own task, so a slow
// command holds up only that run, or those that wait for a turn to run theirs.
pub fn serve(root: Root, timeout: Duration, interval: Duration) {
  queue.Queue<Text>.new(system.no_limit).feed_workers(
    max_tasks: max_runs_at_once,
    start => {
      var begun = Set<Text>()
      while tasks.sleep(interval) is :woke {
        cleaning = Ended.at_stage(:cleaning)
        for (id, run) in cleaning {
          if begun.has(id) { continue }
          if run.cleanups_left == 0 {
            clean(id, root, timeout) catch tasks.CancelReason(_) { return }
          } else if not start(id) {
            return
          }
        }

        begun = Set.of(cleaning.map(((id, _)) => id))
      }
    },
    id => clean(id, root, timeout) catch tasks.CancelReason(_) {},
  ) catch unfinished {
    Log.line("some cleanup commands are left for the next start: {unfinished}")
  }
}

// The newest command goes first, since it may rely on what an earlier one undoes. One that's
// interrupted isn't counted, so the next daemon runs it again.
fn clean(id: Str, root: Root, timeout: Duration) {
  // A command is only run for a run that has no owner and is at this stage.
  claim before exec.run(_, _, _, _, _, _) {
    any Ended.get(asked) returned some(run) {
      asked == id and run.stage is :cleaning and run.owners.is_empty()
    }
  }

  // The run only goes on once it has had as many commands run as it had left.
  claim before progress.advance(advanced, finished) {
    advanced == id
      and finished is :cleaning
      and any Ended.get(asked) returned some(run) {
        asked == id and run_command.calls.size == run.cleanups_left
      }
  }

  // A try is only counted as a failure once it's known that no shutdown was near.
  claim before Run.finish_cleanup(_, has_succeeded) {
    has_succeeded or last shutdown.is_near returned false
  }

  ended = Ended.get(id) else panic("only this task takes a run past this stage")
  if ended.stage is not :cleaning { panic("only this task takes a run past this stage") }

  for number in reverse 0..ended.cleanups_left {
    invariant run_command.calls.size == ended.cleanups_left - number

    program =
      database.state().cleanups.get((id, number)) else panic("a command is saved with its count")
    problem = run_command(
      program.to_command(),
      program.options(id, run_files.log(root, id), :tree(0s)),
      timeout,
    )
    if tasks.cancel_reason() is some(reason) { fail reason }

    if problem is some(why) {
      if shutdown.is_near() {
        return Log.line("{id}: a cleanup command is left for the next start: {why}")
      }

      Log.line("{id}: a cleanup command failed: {why}")
    }

    progress.update(id, run => run.finish_cleanup(has_succeeded: problem is none))
  }

  progress.advance(id, finished: :cleaning)
}

// Returns what went wrong, if anything did.
fn run_command(command: Command, options: exec.Start, timeout: Duration) -> LogLine? {
  result = exec.run(command, options, timeout) catch e {
    // This reason means that it exited with 0, and that what it left running had to be killed.
    return if e.reason is :output_incomplete { none } else { "{e}" }
  }

  if result.code() == 0 { none } else { "{command.words()[0]} ended with {result.code()}" }
}
