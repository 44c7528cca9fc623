#!/usr/bin/env python3
"""Real helpers, which fork, hide and ignore SIGTERM. Each ends by itself within two minutes."""
import json
from pathlib import Path

from harness import end, is_running, let_daemon_look, running, wait_for

# Each leaves a process behind, and writes its number to the file $1.
LEAVERS = [
    'sleep 120 & echo $! > "$1"; wait',
    'setsid sleep 120 & echo $! > "$1"',
    'env -i setsid sleep 120 & echo $! > "$1"; wait',
    'trap "" TERM; echo $$ > "$1"; exec sleep 120',
]
ORPHAN_WITHOUT_VARIABLES = 'env -i sleep 120 & echo $! > "$1"'
# Without them a restarted daemon waits for such an orphan, as src/helpers.tests checks.
SESSIONS_HAVE_SERIALS = Path("/proc/self/autogroup").exists()
SAVER = """trap 'sleep 0.2; cp "$1/data" saved; exit' TERM; echo "$GREETING"; sleep 120 & wait"""

for restart in [None, "kill", "terminate"]:
    with running("--stop-timeout", "3s") as daemon:
        script, bystander = daemon.spawn(), daemon.spawn()
        run = daemon.scratch("open", "dock", script.pid)
        work = Path(daemon.scratch("folder", run, "work"))
        (work / "data").write_text("results")

        absent = {"op": "helper", "run": run, "command": ["no-such-program"], "directory": "/"}
        assert daemon.send(json.dumps(absent).encode())["error"].startswith("the helper didn't start")

        pids = []
        orphans = [ORPHAN_WITHOUT_VARIABLES] if SESSIONS_HAVE_SERIALS or not restart else []
        for number, line in enumerate(LEAVERS + orphans):
            file = work / str(number)
            daemon.scratch("helper", run, "sh", "-c", line, "sh", file)
            wait_for(lambda: file.exists() and file.read_text())
            pids.append(int(file.read_text()))

        daemon.env["GREETING"] = "hello"
        saver = daemon.scratch("helper", run, "sh", "-c", SAVER, "sh", work)
        log = Path(daemon.root, f".daemon/{run}.log")
        wait_for(lambda: log.read_text() == "hello\n")

        if restart:
            getattr(daemon.process, restart)()
            daemon.process.wait()
            daemon.start()
        let_daemon_look()
        assert all(map(is_running, pids))

        daemon.scratch("done", run)
        end(script)
        wait_for(lambda: not (work / "data").exists())
        assert not any(map(is_running, pids)) and bystander.poll() is None
        assert Path(daemon.folder, "saved").read_text() == "results"
        daemon.wait_for_stage(run, "forgotten")
        assert not log.exists()
        assert restart or not Path(f"/proc/{saver}").exists()
