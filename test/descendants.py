#!/usr/bin/env python3
"""Who owns a run of `scratch run`: with one inside another, and with its keeper killed."""
import os
import signal
import subprocess
from pathlib import Path

from harness import (
    FIRST_THREAD_EXITS, HELPER, PROGRAM, Run, end, is_running, let_daemon_look, running, server, wait_for,
)


def check_held(daemon, name, owners):
    let_daemon_look()
    listed = daemon.listed(name)
    assert (listed["stage"], sorted(listed["owners"])) == ("in_use", sorted(owners)), listed
    assert all(map(is_running, listed["helpers"]))


for first in [":", "kill -9 $PPID"]:
    with running() as daemon:
        # The inner run's processes own both, even if the outer one has no keeper.
        Path(daemon.folder, "inner").write_text(server("server"))
        assert daemon.launch(f'{first}; {HELPER}; "$0" run inner -- sh inner').wait() == 0
        orphan = daemon.number_in("server")
        for name in ["dock", "inner"]:
            check_held(daemon, name, [orphan])
        os.kill(orphan, signal.SIGKILL)
        for name in ["dock", "inner"]:
            daemon.wait_for_success(name)

with running() as daemon:
    # With no keeper, `run` or daemon, an orphan is found by its variable, and a bare child by that.
    orphan = "setsid sh -c 'echo $$ > orphan; env -i sleep 60 & echo $! > bare; wait' &"
    run = daemon.launch(f"{HELPER}; ({orphan}); echo $PPID > keeper; echo $$ > command; exec sleep 60")
    helper, orphan, bare, keeper, command = map(daemon.number_in, ["helper", "orphan", "bare", "keeper", "command"])
    end(daemon.process)
    end(run)
    os.kill(keeper, signal.SIGKILL)
    daemon.start()
    check_held(daemon, "dock", [command])
    os.kill(command, signal.SIGKILL)
    check_held(daemon, "dock", [orphan, bare])
    os.kill(orphan, signal.SIGKILL)
    check_held(daemon, "dock", [bare])
    os.kill(bare, signal.SIGKILL)
    daemon.wait_for_failure()
    assert not is_running(helper)

with running() as daemon:
    # A descendant that shows as a zombie still owns the run while one of its threads works.
    Path(daemon.folder, "threads.py").write_text(FIRST_THREAD_EXITS)
    run = daemon.launch("python3 threads.py & echo $! > threaded; read x; true", stdin=subprocess.PIPE)
    threaded = daemon.number_in("threaded")
    wait_for(lambda: not is_running(threaded))
    run.stdin.close()
    check_held(daemon, "dock", [threaded])
    os.kill(threaded, signal.SIGKILL)
    daemon.wait_for_success()

with running() as daemon:
    # A helper may call `run`. Its tag then doesn't make the command's orphans helpers.
    outer = Run(daemon, "outer")
    outer.scratch("helper", PROGRAM, "run", "dock", "sh", "-c", "kill -9 $PPID; sleep 60 & echo $! > orphan")
    orphan = daemon.number_in("orphan")
    check_held(daemon, "dock", [orphan])
    os.kill(orphan, signal.SIGKILL)
    daemon.wait_for_success()

with running() as daemon:
    # A helper isn't a descendant, even if its daemon was.
    restart = f'kill -9 {daemon.process.pid}; sleep 1; timeout 60 "$0" serve & until "$0" list; do sleep 0.1; done'
    run = daemon.launch(f"{restart} >/dev/null 2>&1; {HELPER}; kill $!; wait")
    assert run.wait() == 0
    daemon.start()
    daemon.wait_for_success()
    assert not is_running(daemon.number_in("helper"))
