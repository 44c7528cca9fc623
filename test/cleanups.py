#!/usr/bin/env python3
"""A killed run's real cleanup commands, sent over the socket, and then its grace period."""
import json
from pathlib import Path

from harness import Run, end, is_running, let_daemon_look, running

with running("--grace", "3s", "--cleanup-timeout", "2s") as daemon:
    run = Run(daemon)
    work = run.folder()
    (work / "data").write_text("results\n")
    report = Path(daemon.folder, "report")

    def add(line, directory=work):
        command = ["sh", "-c", f'{line} >> "$REPORT"']
        env = {"REPORT": str(report)}
        daemon.ask("cleanup", run=run.id, command=command, directory=str(directory), env=env)

    add("cat data")
    add("echo in the wrong folder", directory=work / "missing")
    add("sleep 60")
    add('echo "root=$SCRATCH_ROOT"')

    unusable = {"op": "cleanup", "run": run.id, "command": ["echo", "\0"], "directory": "/"}
    assert "could never start" in daemon.send(json.dumps(unusable).encode())["error"]

    # A command is found in its script's PATH, as in a virtual environment.
    tool = Path(daemon.folder, "venv/release")
    tool.parent.mkdir()
    tool.write_text("#!/bin/sh\necho released $1 >> report\n")
    tool.chmod(0o755)
    daemon.env["PATH"] += f":{tool.parent}"
    daemon.env["BASH_FUNC_module%%"] = "() { true\n}"
    run.scratch("cleanup", "--", "release", "--all")

    end(run.owner)
    run.wait_for_stage("forgotten")
    assert report.read_text() == "released --all\nroot=\nresults\n" and not work.exists()

# A command's exit code decides, even if it leaves a process behind. That process is killed.
with running("--min-free", "0") as daemon:
    for code, stage in [(0, "forgotten"), (3, "waiting")]:
        run = Run(daemon)
        work = run.folder()
        run.scratch("cleanup", "sh", "-c", f"sleep 120 & echo $! > left; exit {code}")
        run.scratch("done")
        end(run.owner)
        run.wait_for_stage(stage)
        let_daemon_look()
        assert work.exists() == (code != 0)
        assert not is_running(int(Path(daemon.folder, "left").read_text()))

# A missing program is accepted, and only fails the run when its turn comes.
with running("--min-free", "0") as daemon:
    run = Run(daemon)
    work = run.folder()
    run.scratch("cleanup", "echo", "bye")
    run.scratch("cleanup", "no-such-program")
    run.scratch("done")
    end(run.owner)
    daemon.wait_for_failure()
    assert work.is_dir() and Path(daemon.root, f".daemon/{run.id}.log").read_text() == "bye\n"
