#!/usr/bin/env python3
"""Marks hold however they're spelled, even when space is short."""
import os
from pathlib import Path

from harness import PROGRAM, Run, end, left_in, running

with running("--min-free", "100") as daemon:
    run = Run(daemon)
    work = run.folder()
    raw = os.fsdecode(b"\xff name")
    for name in ["try1/model", "try1/junk", "try2/scores", "try3/junk", "plot", "table", "notes", raw]:
        (work / name).parent.mkdir(exist_ok=True)
        (work / name).touch()
    (work / "latest").symlink_to("try1")
    (work / "best").symlink_to(work / "try2")
    (work / "away").symlink_to("/usr")
    (work / "chain").symlink_to("middle")
    (work / "middle").symlink_to(raw)
    Path(daemon.folder, "shortcut").symlink_to(work)

    daemon.scratch("keep", work / "latest/model")
    daemon.scratch("keep", work / "best")
    daemon.scratch("keep", work / "away")
    daemon.scratch("keep", work / raw)
    daemon.scratch("keep", work / "chain")
    daemon.scratch("keep", f"{work}//try3/.././plot")
    daemon.scratch("keep", f"root/{work.name}/table")
    daemon.scratch("keep", "shortcut/notes")
    daemon.scratch("keep", work / "later")
    (work / "later").touch()

    # A training job marks its best checkpoint once, and moves the link as it goes.
    for name in ["epoch1", "epoch2", "epoch3"]:
        (work / name).touch()
    daemon.scratch("keep", work / "winner")
    for name in ["epoch1", "epoch3"]:
        (work / "winner").unlink(missing_ok=True)
        (work / "winner").symlink_to(name)

    end(run.owner)
    run.wait_for_stage("forgotten")
    left = left_in(work)
    assert left == {
        "try1", "try1/model", "best", "try2", "try2/scores", raw, "plot", "table", "notes", "later",
        "away", "latest", "chain", "middle", "try3", "winner", "epoch3",
    }, left
    assert all((work / path).is_file() for path in ["latest/model", "chain", "try3/../plot"])

with running() as daemon:
    # Another hard link to a marked file stays, and a copy goes.
    script = 'cd "$TMPDIR"; pwd; echo 42 > best; "$0" keep best; ln best hard; cp best copy; "$0" done "$SCRATCH_RUN"'
    work = daemon.scratch("run", "dock", "--", "sh", "-ec", script, PROGRAM)
    daemon.wait_for_success()
    assert left_in(work) == {"best", "hard"}

    # A file that's moved into another run's folder only stays if it's marked there.
    a, b = Run(daemon), Run(daemon)
    source, target = a.folder(), b.folder()
    for name in ["x", "y"]:
        (source / name).write_text(name)
        daemon.scratch("keep", source / name)
        (source / name).rename(target / name)
    daemon.scratch("keep", target / "y")
    b.succeed()
    a.succeed()
    assert left_in(target) == {"y"} and not source.exists()
