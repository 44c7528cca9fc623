#!/usr/bin/env python3
"""A run with very many marks on long paths is finished, and the daemon then goes idle."""
import json
import os
import time
from pathlib import Path

from harness import Run, end, running, status_of, wait_for

FILES = int(os.environ.get("FILES", 10_000))
PATH_BYTES = int(os.environ.get("PATH_BYTES", 3500))


def cpu_ticks(pid):
    return sum(map(int, status_of(pid)[11:13]))


with running("--min-free", "0") as daemon:
    run = Run(daemon)
    folder = str(run.folder())
    while len(folder) < PATH_BYTES - 250:
        folder += "/" + "d" * 200
    os.makedirs(folder, exist_ok=True)
    names = {str(number).zfill(PATH_BYTES - len(folder) - 1) for number in range(FILES)}

    with daemon.connect() as connection:
        stream = connection.makefile("rw")
        for name in names:
            Path(folder, name).touch()
            print(json.dumps({"op": "keep", "path": f"{folder}/{name}"}), file=stream, flush=True)
            assert stream.readline() == "{}\n"

    Path(folder, "junk").touch()
    run.scratch("done")
    end(run.owner)
    wait_for(lambda: not Path(folder, "junk").exists(), seconds=300)
    wait_for(lambda: run.stage() == "forgotten", seconds=60)
    assert set(os.listdir(folder)) == names

    def is_idle():
        before = cpu_ticks(daemon.process.pid)
        time.sleep(2)
        return cpu_ticks(daemon.process.pid) - before < 10

    wait_for(is_idle, seconds=60)
