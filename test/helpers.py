#!/usr/bin/env python3
"""Real helpers, which fork, hide and ignore SIGTERM. Each ends by itself within two minutes."""
import json
from pathlib import Path

from harness import Run, end, is_running, let_daemon_look, running, wait_for

# Each leaves a process behind, and writes its number to the file $1.
LEAVERS = [
    'sleep 120 & echo $! > "$1"; wait',
    'setsid sleep 120 & echo $! > "$1"',
    'env -i setsid sleep 120 & echo $! > "$1"; wait',
    'trap "" TERM; echo $$ > "$1"; exec sleep 120',
]
ORPHAN_WITHOUT_VARIABLES = 'env -i sleep 120 & echo $! > "$1"'
# Without them a restarted daemon waits for such an orphan, as src/helpers.tests checks.
SESSIONS_HAVE_SERIALS = Path("/proc/self/autogroup").exists()
SAVER = """trap 'sleep 0.2; cp "$1/data" saved; exit' TERM; echo "$GREETING"; sleep 120 & wait"""

for restart in [None, "kill", "terminate"]:
    with running("--stop-timeout", "3s") as daemon:
        run, bystander = Run(daemon), daemon.spawn()
        work = run.folder()
        (work / "data").write_text("results")

        absent = {"op": "helper", "run": run.id, "command": ["no-such-program"], "directory": "/"}
        assert daemon.send(json.dumps(absent).encode())["error"].startswith("the helper didn't start")

        pids = []
        orphans = [ORPHAN_WITHOUT_VARIABLES] if SESSIONS_HAVE_SERIALS or not restart else []
        for number, line in enumerate(LEAVERS + orphans):
            file = work / str(number)
            run.scratch("helper", "sh", "-c", line, "sh", file)
            wait_for(lambda: file.exists() and file.read_text())
            pids.append(int(file.read_text()))

        daemon.env["GREETING"] = "hello"
        saver = run.scratch("helper", "sh", "-c", SAVER, "sh", work)
        log = Path(daemon.root, f".daemon/{run.id}.log")
        wait_for(lambda: log.read_text() == "hello\n")

        if restart:
            getattr(daemon.process, restart)()
            daemon.process.wait()
            daemon.start()
        let_daemon_look()
        assert all(map(is_running, pids))

        run.scratch("done")
        end(run.owner)
        wait_for(lambda: not (work / "data").exists())
        assert not any(map(is_running, pids)) and bystander.poll() is None
        assert Path(daemon.folder, "saved").read_text() == "results"
        run.wait_for_stage("forgotten")
        assert not log.exists()
        assert restart or not Path(f"/proc/{saver}").exists()
