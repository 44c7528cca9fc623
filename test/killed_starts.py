#!/usr/bin/env python3
"""`scratch run` is killed as it starts, under a process that adopts orphans, which is this one."""
import contextlib
import ctypes
import os
import random
import time
from pathlib import Path

from harness import PROGRAM, running, wait_for

PR_SET_CHILD_SUBREAPER = 36
assert ctypes.CDLL(None).prctl(PR_SET_CHILD_SUBREAPER, 1, 0, 0, 0) == 0

with running("--min-free", "0") as daemon:
    # A Python that's started with the keeper's arguments runs this.
    Path(daemon.folder, "keeper").write_text("open('started', 'w')")
    for _ in range(300):
        run = daemon.spawn(PROGRAM, "run", "a", "--", "sleep", ".01", cwd=daemon.folder)
        time.sleep(random.uniform(0, 0.012))
        run.terminate()
        run.wait()

    wait_for(lambda: all(each["stage"] != "in_use" for each in daemon.ask("list")["runs"]))
    assert not Path(daemon.folder, "started").exists()
