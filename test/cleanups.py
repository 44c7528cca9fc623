#!/usr/bin/env python3
"""A killed run's real cleanup commands, sent over the socket, and then its grace period."""
import json
from pathlib import Path

from harness import end, is_running, let_daemon_look, running

with running("--grace", "3s", "--cleanup-timeout", "2s") as daemon:
    script = daemon.spawn()
    run = daemon.ask("open", name="dock", pid=script.pid)["run"]
    work = Path(daemon.ask("folder", run=run, name="work")["path"])
    (work / "data").write_text("results\n")
    report = Path(daemon.folder, "report")

    def add(line, directory=work):
        command = ["sh", "-c", f'{line} >> "$REPORT"']
        env = {"REPORT": str(report)}
        daemon.ask("cleanup", run=run, command=command, directory=str(directory), env=env)

    add("cat data")
    add("echo in the wrong folder", directory=work / "missing")
    add("sleep 60")
    add('echo "root=$SCRATCH_ROOT"')

    unusable = {"op": "cleanup", "run": run, "command": ["echo", "\0"], "directory": "/"}
    assert "could never start" in daemon.send(json.dumps(unusable).encode())["error"]

    # A command is found in its script's PATH, as in a virtual environment.
    tool = Path(daemon.folder, "venv/release")
    tool.parent.mkdir()
    tool.write_text("#!/bin/sh\necho released $1 >> report\n")
    tool.chmod(0o755)
    daemon.env["PATH"] += f":{tool.parent}"
    daemon.env["BASH_FUNC_module%%"] = "() { true\n}"
    daemon.scratch("cleanup", run, "--", "release", "--all")

    end(script)
    daemon.wait_for_stage(run, "forgotten")
    assert report.read_text() == "released --all\nroot=\nresults\n" and not work.exists()

# A command's exit code decides, even if it leaves a process behind. That process is killed.
with running("--min-free", "0") as daemon:
    for code, stage in [(0, "forgotten"), (3, "waiting")]:
        script = daemon.spawn()
        run = daemon.scratch("open", "dock", script.pid)
        work = Path(daemon.scratch("folder", run, "work"))
        daemon.scratch("cleanup", run, "sh", "-c", f"sleep 120 & echo $! > left; exit {code}")
        daemon.scratch("done", run)
        end(script)
        daemon.wait_for_stage(run, stage)
        let_daemon_look()
        assert work.exists() == (code != 0)
        assert not is_running(int(Path(daemon.folder, "left").read_text()))
