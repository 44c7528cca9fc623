#!/usr/bin/env python3
"""Many scripts at once, the largest request, and then everything ending together."""
import json
import os
from concurrent.futures import ThreadPoolExecutor
from pathlib import Path

from harness import Run, end, is_running, running, wait_for

RUNS = int(os.environ.get("RUNS", 200))

with running("--min-free", "100") as daemon:
    script = daemon.spawn()

    def set_up(number):
        run = daemon.ask("open", name="dock", pid=script.pid)["run"]
        work = daemon.ask("folder", run=run, name="work")["path"]
        command = ["sh", "-c", f"echo {number} >> cleaned"]
        daemon.ask("cleanup", run=run, command=command, directory=daemon.folder)
        return daemon.ask("helper", run=run, command=["sleep", "120"], directory=work)["pid"]

    with ThreadPoolExecutor(16) as pool:
        helpers = list(pool.map(set_up, range(RUNS)))

    run = daemon.ask("open", name="n" * 64, pid=script.pid)["run"]
    command = ["sh", "-c", "echo $# > count", "sh"] + ["x" * 1000] * 1000
    request = {"op": "cleanup", "run": run, "command": command, "directory": daemon.folder}
    assert daemon.send(json.dumps(request).encode().ljust(2**20)) == {}

    end(script)
    wait_for(lambda: daemon.ask("list")["runs"] == [], seconds=100)
    assert os.listdir(daemon.root) == [".daemon"]
    assert not any(os.path.exists(f"/proc/{pid}") for pid in helpers)
    assert sorted(map(int, Path(daemon.folder, "cleaned").read_text().split())) == list(range(RUNS))
    assert Path(daemon.folder, "count").read_text() == "1000\n"

with running("--min-free", "100") as daemon:
    # Many commands at once under `scratch run`, a long command line, and many leftovers.
    runs = [daemon.launch(f"sleep 60 & echo $! >> left; exit {number % 256}", "--linger", "1s") for number in range(RUNS)]
    assert [run.wait() for run in runs] == [number % 256 for number in range(RUNS)]
    script = "for i in $(seq 1000); do sleep 60 >/dev/null & echo $! >> left; done; echo $#"
    command = ["sh", "-c", script, "sh"] + ["x" * 1000] * 1000
    assert daemon.scratch("run", "--linger", "0s", "many", "--", *command) == "1000"

    wait_for(lambda: daemon.ask("list")["runs"] == [], seconds=100)
    assert os.listdir(daemon.root) == [".daemon"]
    assert not any(map(is_running, Path(daemon.folder, "left").read_text().split()))

with running("--min-free", "0") as daemon:
    # Many resume one run at once, which has many folders.
    failed = Run(daemon, "script")
    folders = sorted(daemon.ask("folder", run=failed.id, name="n" * 64)["path"] for _ in range(5 * RUNS))
    end(failed.owner)
    failed.wait_for_stage("waiting")
    runs = [daemon.launch('echo "$TMPDIR" >> resumed; exit 3', "--resume", failed.id) for _ in range(RUNS)]
    assert sorted(run.wait() for run in runs) == [1] * (RUNS - 1) + [3]
    daemon.wait_for_failure()
    assert daemon.listed()["folders"] == folders
    assert Path(daemon.folder, "resumed").read_text() == f"{folders[0]}\n"
