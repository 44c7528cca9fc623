#!/usr/bin/env python3
"""`scratch run --linger`, with real leftovers."""
import os
import signal
import subprocess
import time
from pathlib import Path

from harness import HELPER, is_running, running, server, wait_for

STUBBORN = "sh -c 'trap \"\" TERM; echo $$ > child; exec sleep 60' &"


def check_order(*pids):
    """Waits for these to go, and checks that none goes before an earlier one."""
    while True:
        later_first = [is_running(pid) for pid in reversed(pids)]
        assert later_first == sorted(later_first, reverse=True), later_first
        if not any(later_first):
            return
        time.sleep(0.02)


for first in [":", "kill -9 $PPID"]:
    with running("--stop-timeout", "1s") as daemon:
        # The stranger has the run's variable, which only counts if the keeper was killed.
        has_keeper = first == ":"
        hiding = server("server") if has_keeper else "setsid sleep 60 & echo $! > server"
        start = time.monotonic()
        assert daemon.launch(f"{first}; {HELPER}; {hiding}; {STUBBORN}", "--linger", "2s").wait() == 0
        named = f"SCRATCH_RUN={daemon.listed()['run']}" if has_keeper else "A=1"
        stranger = daemon.spawn("env", named, "sleep", "60")
        pids = [daemon.number_in(file) for file in ["server", "child", "helper"]]
        wait_for(lambda: not all(map(is_running, pids)))
        assert time.monotonic() - start >= 2
        check_order(*pids)
        assert time.monotonic() - start >= 3
        daemon.wait_for_failure()
        assert stranger.poll() is None

with running("--stop-timeout", "1s") as daemon:
    assert daemon.launch("sleep 1 &", "--linger", "5s", name="in_time").wait() == 0
    assert daemon.launch("true", "--linger", "0s", name="none_left").wait() == 0
    assert daemon.launch("sleep 1 &", "--linger", "999999h", name="patient").wait() == 0
    assert daemon.launch("true", "--linger=-1s", stderr=subprocess.DEVNULL).wait() == 2
    for name in ["in_time", "none_left", "patient"]:
        daemon.wait_for_success(name)

    # The time starts after a sharer.
    script = f'(sleep 4 && touch worked) & "$0" share "$SCRATCH_RUN" $!; {server("server")}'
    assert daemon.launch(script, "--linger", "0s").wait() == 0
    check_order(daemon.number_in("server"))
    assert Path(daemon.folder, "worked").exists()
    daemon.wait_for_failure()

with running("--stop-timeout", "1s") as daemon:
    # A leftover is stopped even if it owns an inner run, is paused, or keeps handing over to a child.
    hopper = "$SIG{TERM} = 'IGNORE'; while (time < $^T + 60) { select undef, undef, undef, 0.02; exit if fork; setsid }"
    Path(daemon.folder, "hopper").write_text(hopper)
    Path(daemon.folder, "inner").write_text(f"perl -MPOSIX hopper; {server('server')}")
    run = daemon.launch('"$0" run inner -- sh inner; read x; true', "--linger", "0s", stdin=subprocess.PIPE)
    os.kill(daemon.number_in("server"), signal.SIGSTOP)
    run.stdin.close()
    daemon.wait_for_failure()
    daemon.wait_for_success("inner")
