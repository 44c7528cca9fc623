#!/usr/bin/env python3
"""Real owners, as /proc shows them."""
import signal
import subprocess
import sys

from harness import FIRST_THREAD_EXITS, Run, end, is_running, is_zombie, let_daemon_look, running, wait_for

SECOND_THREAD_EXITS = """
import sys, threading, time
thread = threading.Thread(target=sys.stdin.read)
thread.start()
print(thread.native_id, flush=True)
time.sleep(300)
"""

with running() as daemon:
    # A paused sharer holds the run, across a kill of the daemon too.
    run, worker = Run(daemon), daemon.spawn()
    run.scratch("share", worker.pid)
    worker.send_signal(signal.SIGSTOP)
    end(run.owner)
    end(daemon.process)
    daemon.start()
    let_daemon_look()
    assert run.stage() == "in_use"

    # It has gone even if its parent never collects it.
    worker.kill()
    wait_for(lambda: run.stage() != "in_use")

    # This one shows as a zombie too, but is still working.
    threaded = daemon.spawn(sys.executable, "-c", FIRST_THREAD_EXITS)
    run = Run(daemon, owner=threaded)
    wait_for(lambda: is_zombie(threaded.pid))
    let_daemon_look()
    assert run.stage() == "in_use"

    # A thread's number stands for its process.
    process = daemon.spawn(
        sys.executable, "-c", SECOND_THREAD_EXITS, stdin=subprocess.PIPE, stdout=subprocess.PIPE
    )
    thread = int(process.stdout.readline())
    run = daemon.scratch("open", "dock", thread)
    assert daemon.scratch("list").endswith(f"\n  owner {process.pid}")
    process.stdin.close()
    wait_for(lambda: not is_running(thread))
    let_daemon_look()
    assert daemon.stage(run) == "in_use"
    end(process)
    daemon.wait_for_stage(run, "waiting")
