#!/usr/bin/env python3
"""A cleanup command that's copying results out as a service manager stops everything."""
import contextlib
import os
import signal
import time
from pathlib import Path

from harness import PROGRAM, descendants_of, running, wait_for

COPY = 'echo $$ >> "$1/tries"; sleep 2 & wait; cp result "$1/"'
LIKE_RSYNC = f"trap 'exit 20' TERM; {COPY}"


def begin(daemon, command):
    """Returns the run's folder and its cleanup command's number, once that's asleep."""
    script = 'cd "$TMPDIR"; echo 42 > result; pwd; "$0" cleanup "$SCRATCH_RUN" sh -c "$COPY" sh "$OLDPWD"'
    daemon.env["COPY"] = command
    folder = daemon.scratch("run", "dock", "--", "sh", "-c", script, PROGRAM)
    return folder, daemon.number_in("tries")


def terminate(pids):
    for pid in pids:
        with contextlib.suppress(ProcessLookupError):
            os.kill(pid, signal.SIGTERM)


def tries(daemon):
    return len(Path(daemon.folder, "tries").read_text().split())


def check_restart(daemon, folder):
    def has_gone():
        listed = daemon.listed()
        assert listed is None or listed["outcome"] == "succeeded", listed
        return listed is None

    daemon.process.wait(timeout=10)
    daemon.start()
    wait_for(has_gone)
    assert Path(daemon.folder, "result").read_text() == "42\n"
    assert tries(daemon) == 2 and not os.path.exists(folder)


for first in [signal.SIGTERM, signal.SIGINT]:
    with running("--grace", "4s") as daemon:
        folder, _ = begin(daemon, COPY)
        below = descendants_of(daemon.process.pid)
        daemon.process.send_signal(first)
        terminate(below)
        check_restart(daemon, folder)

with running("--grace", "4s") as daemon:
    folder, command = begin(daemon, LIKE_RSYNC)
    terminate([command])
    time.sleep(0.3)
    daemon.process.terminate()
    check_restart(daemon, folder)

# While the daemon runs on, it's a failure like any other.
with running("--min-free", "0") as daemon:
    _, command = begin(daemon, LIKE_RSYNC)
    terminate([command])
    daemon.wait_for_failure()
    assert tries(daemon) == 1 and not Path(daemon.folder, "result").exists()
