#!/usr/bin/env python3
"""Results that are published as a folder of links, or by renaming."""
import os
import shutil
import time
from pathlib import Path

from harness import end, running


class Run:
    """A new run with two folders, `w` and `v`."""

    def __init__(self, daemon):
        self.daemon, self.owner = daemon, daemon.spawn()
        self.id = daemon.scratch("open", "dock", self.owner.pid)
        self.w, self.v = (Path(daemon.scratch("folder", self.id, name)) for name in "wv")

    def finish(self):
        self.daemon.scratch("done", self.id)
        end(self.owner)
        self.daemon.wait_for_stage(self.id, "forgotten")


def write(folder, *names):
    for name in names:
        (folder / name).parent.mkdir(parents=True, exist_ok=True)
        (folder / name).write_text(name)


def link(path, target):
    path.parent.mkdir(parents=True, exist_ok=True)
    path.symlink_to(target)


def left_in(folder):
    return {os.path.relpath(f"{top}/{name}", folder) for top, a, b in os.walk(folder) for name in a + b}


with running() as daemon:
    run = Run(daemon)
    write(run.w, "work/3f/scores.csv", "work/3f/big")
    link(run.w / "results/a/scores.csv", "../../work/3f/scores.csv")
    daemon.scratch("keep", run.w / "results")
    run.finish()
    assert (run.w / "results/a/scores.csv").read_text() == "work/3f/scores.csv"
    assert not (run.w / "work/3f/big").exists()

    # Links that are made after the marking count, and so do those in a folder that one leads to.
    run = Run(daemon)
    write(run.v, "plots/p.png", "raw", "junk")
    link(run.v / "plots/raw", "../raw")
    outside = Path(daemon.folder, "outside")
    link(outside / "junk", run.v / "junk")
    (run.w / "results").mkdir()
    daemon.scratch("keep", run.w / "results")
    targets = {"plots": run.v / "plots", "dead": "../missing", "loop": "loop", "away": outside}
    for name, target in targets.items():
        link(run.w / "results" / name, target)
    run.finish()
    assert left_in(run.w) == {"results", *(f"results/{name}" for name in targets)}
    assert left_in(run.v) == {"plots", "plots/p.png", "plots/raw", "raw"}
    assert left_in(outside) == {"junk"}

    # A link and what it leads to may be deeper than a path can be long.
    run = Run(daemon)
    bottom = os.open(run.w, os.O_RDONLY)
    for _ in range(700):
        os.mkdir("deeper", dir_fd=bottom)
        above, bottom = bottom, os.open("deeper", os.O_RDONLY, dir_fd=bottom)
        os.close(above)
    odd = os.fsdecode(b"\xff")
    for name in ["data", "junk"]:
        os.close(os.open(name, os.O_CREAT, dir_fd=bottom))
    os.symlink("data", odd, dir_fd=bottom)
    os.mkdir("results", dir_fd=bottom)
    os.symlink(f"../{odd}", "results/data", dir_fd=bottom)
    link(run.w / ("deeper/" * 350) / "rest", "deeper/" * 350 + "results")
    link(run.v / "results", run.w / ("deeper/" * 350) / "rest")
    daemon.scratch("keep", run.v)
    run.finish()
    assert set(os.listdir(bottom)) == {"data", odd, "results"} and (run.v / "results/data").exists()

with running("--grace", "3s", "--min-free", "0") as daemon:
    run = Run(daemon)
    write(run.w, "out.tmp/model", "out.tmp/log", "best")
    for name in ["out.tmp/model", "best"]:
        daemon.scratch("keep", run.w / name)
    (run.w / "out.tmp").rename(run.w / "out")
    shutil.copy2(run.w / "best", run.w / "copy")
    (run.w / "best").rename(run.v / "final")
    write(run.w, "best")
    end(daemon.process)
    daemon.start()
    run.finish()
    assert left_in(run.w) == {"out", "out/model", "best"} and left_in(run.v) == {"final"}

    run = Run(daemon)
    write(run.w, "work/x", "work/y")
    link(run.w / "r.tmp/x", "../work/x")
    daemon.scratch("keep", run.w / "r.tmp")
    end(run.owner)
    daemon.wait_for_stage(run.id, "waiting")
    (run.w / "r.tmp").rename(run.w / "r")
    daemon.wait_for_stage(run.id, "forgotten")
    assert left_in(run.w) == {"r", "r/x", "work", "work/x"} and (run.w / "r/x").read_text() == "work/x"

    # On ext4 each new entry gets a deleted one's inode. A pipe is renamed too, and never opened.
    run = Run(daemon)
    write(run.w, "file", "junk")
    (run.w / "folder").mkdir()
    link(run.w / "link", "missing")
    os.mkfifo(run.w / "pipe")
    for name in ["file", "folder", "link", "pipe"]:
        daemon.scratch("keep", run.w / name)
    (run.w / "pipe").rename(run.w / "renamed")
    time.sleep(0.05)
    (run.w / "file").unlink()
    write(run.w, "later file")
    (run.w / "folder").rmdir()
    (run.w / "later folder").mkdir()
    (run.w / "link").unlink()
    link(run.w / "later link", "junk")
    run.finish()
    assert left_in(run.w) == {"renamed"}
