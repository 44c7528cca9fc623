#!/usr/bin/env python3
"""A helper that keeps handing over to a child and exiting, so no one process lasts."""
import sys
from pathlib import Path

from harness import Run, end, let_daemon_look, running, wait_for

# It ends by itself after two minutes, or when the test's folder has gone.
RELAY = """
import os, time
deadline = time.monotonic() + 120
while time.monotonic() < deadline:
    open("heartbeat", "w").close()
    time.sleep(0.003)
    if os.fork():
        os._exit(0)
"""

for restart in [False, True]:
    with running("--stop-timeout", "1s") as daemon:
        for _ in range(300):  # On a busy machine, reading /proc takes longer than each one lives.
            daemon.spawn()
        run = Run(daemon)
        run.scratch("helper", sys.executable, "-c", RELAY)
        heartbeat = Path(daemon.folder, "heartbeat")
        wait_for(heartbeat.exists)
        if restart:
            end(daemon.process)
            daemon.start()

        end(run.owner)
        wait_for(lambda: run.stage() not in ["in_use", "stopping"])
        heartbeat.unlink()
        let_daemon_look()
        assert not heartbeat.exists()
