#!/usr/bin/env python3
"""Removal on a real disk, of trees that are odd, deep and large."""
import os
import shutil
import time
from pathlib import Path

from harness import Run, end, running


def make_deep(top, depth):
    folder = os.open(top, os.O_RDONLY)
    for _ in range(depth):
        for name in ["a", "z"]:
            os.close(os.open(name, os.O_CREAT, dir_fd=folder))
        os.mkdir("deeper", dir_fd=folder)
        below = os.open("deeper", os.O_RDONLY, dir_fd=folder)
        os.close(folder)
        folder = below
    os.close(folder)


with running() as daemon:
    thesis = Path(daemon.folder, "home/thesis")
    thesis.parent.mkdir()
    thesis.write_text("precious")

    run = Run(daemon)
    odd, deep, large, remade, linked = map(run.folder, ["odd", "deep", "large", "remade", "linked"])

    (odd / "home").symlink_to(thesis.parent)
    (odd / "thesis").symlink_to(thesis)
    (odd / "loop").symlink_to("loop")
    os.link(thesis, odd / "hard")
    os.mkfifo(odd / "pipe")
    (odd / os.fsdecode(b"\xff\n")).touch()
    (odd / "cache/package").mkdir(parents=True)
    (odd / "cache").chmod(0o500)

    make_deep(deep, 700)
    for number in range(20_000):
        (large / str(number)).touch()

    # On ext4 the new folder gets the old one's inode.
    shutil.rmtree(remade)
    time.sleep(0.05)
    remade.mkdir()
    (remade / "mine").touch()
    linked.rmdir()
    linked.symlink_to(thesis.parent)

    # Another run is still using a folder that was moved into one of this run's.
    other = Run(daemon, "fold")
    host = run.folder("host")
    guest = other.folder("guest")
    for file in [host / "junk", guest / "data", guest / "results"]:
        file.touch()
    daemon.scratch("keep", guest / "results")
    guest.rename(host / "input")

    run.succeed()
    assert set(os.listdir(daemon.root)) == {".daemon", remade.name, linked.name, host.name}
    assert os.listdir(host) == ["input"] and set(os.listdir(host / "input")) == {"data", "results"}
    assert thesis.read_text() == "precious" and (remade / "mine").exists()

# Paths are printed as the disk has them, even if they aren't UTF-8.
with running() as daemon:
    end(daemon.process)
    daemon.env["SCRATCH_ROOT"] += os.fsdecode(b"-m\xfcller")
    daemon.start()
    run = daemon.scratch("open", "dock", os.getpid())
    work = daemon.scratch("folder", run, "work")
    assert os.path.isdir(work)
    daemon.scratch("keep", f"{work}/results")
    assert daemon.scratch("list").endswith(f"  folder {work}\n  kept {work}/results")
