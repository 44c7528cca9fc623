#!/usr/bin/env python3
"""Results that are published as a folder of links, or by renaming."""
import os
import shutil
import time
from pathlib import Path

from harness import Run, end, left_in, running


def run_with_two_folders(daemon):
    run = Run(daemon)
    return run, run.folder("w"), run.folder("v")


def write(folder, *names):
    for name in names:
        (folder / name).parent.mkdir(parents=True, exist_ok=True)
        (folder / name).write_text(name)


def link(path, target):
    path.parent.mkdir(parents=True, exist_ok=True)
    path.symlink_to(target)


with running() as daemon:
    run, w, v = run_with_two_folders(daemon)
    write(w, "work/3f/scores.csv", "work/3f/big")
    link(w / "results/a/scores.csv", "../../work/3f/scores.csv")
    daemon.scratch("keep", w / "results")
    run.succeed()
    assert (w / "results/a/scores.csv").read_text() == "work/3f/scores.csv"
    assert not (w / "work/3f/big").exists()

    # Links that are made after the marking count, and so do those in a folder that one leads to.
    run, w, v = run_with_two_folders(daemon)
    write(v, "plots/p.png", "raw", "junk")
    link(v / "plots/raw", "../raw")
    outside = Path(daemon.folder, "outside")
    link(outside / "junk", v / "junk")
    (w / "results").mkdir()
    daemon.scratch("keep", w / "results")
    targets = {"plots": v / "plots", "dead": "../missing", "loop": "loop", "away": outside}
    for name, target in targets.items():
        link(w / "results" / name, target)
    run.succeed()
    assert left_in(w) == {"results", *(f"results/{name}" for name in targets)}
    assert left_in(v) == {"plots", "plots/p.png", "plots/raw", "raw"}
    assert left_in(outside) == {"junk"}

    # A link and what it leads to may be deeper than a path can be long.
    run, w, v = run_with_two_folders(daemon)
    bottom = os.open(w, os.O_RDONLY)
    for _ in range(700):
        os.mkdir("deeper", dir_fd=bottom)
        above, bottom = bottom, os.open("deeper", os.O_RDONLY, dir_fd=bottom)
        os.close(above)
    odd = os.fsdecode(b"\xff")
    for name in ["data", "junk"]:
        os.close(os.open(name, os.O_CREAT, dir_fd=bottom))
    os.symlink("data", odd, dir_fd=bottom)
    os.mkdir("results", dir_fd=bottom)
    os.symlink(f"../{odd}", "results/data", dir_fd=bottom)
    link(w / ("deeper/" * 350) / "rest", "deeper/" * 350 + "results")
    link(v / "results", w / ("deeper/" * 350) / "rest")
    daemon.scratch("keep", v)
    run.succeed()
    assert set(os.listdir(bottom)) == {"data", odd, "results"} and (v / "results/data").exists()

with running("--grace", "3s", "--min-free", "0") as daemon:
    run, w, v = run_with_two_folders(daemon)
    write(w, "out.tmp/model", "out.tmp/log", "best")
    for name in ["out.tmp/model", "best"]:
        daemon.scratch("keep", w / name)
    (w / "out.tmp").rename(w / "out")
    shutil.copy2(w / "best", w / "copy")
    (w / "best").rename(v / "final")
    write(w, "best")
    end(daemon.process)
    daemon.start()
    run.succeed()
    assert left_in(w) == {"out", "out/model", "best"} and left_in(v) == {"final"}

    run, w, v = run_with_two_folders(daemon)
    write(w, "work/x", "work/y")
    link(w / "r.tmp/x", "../work/x")
    daemon.scratch("keep", w / "r.tmp")
    end(run.owner)
    run.wait_for_stage("waiting")
    (w / "r.tmp").rename(w / "r")
    run.wait_for_stage("forgotten")
    assert left_in(w) == {"r", "r/x", "work", "work/x"} and (w / "r/x").read_text() == "work/x"

    # On ext4 each new entry gets a deleted one's inode. A pipe is renamed too, and never opened.
    run, w, v = run_with_two_folders(daemon)
    write(w, "file", "junk")
    (w / "folder").mkdir()
    link(w / "link", "missing")
    os.mkfifo(w / "pipe")
    for name in ["file", "folder", "link", "pipe"]:
        daemon.scratch("keep", w / name)
    (w / "pipe").rename(w / "renamed")
    time.sleep(0.05)
    (w / "file").unlink()
    write(w, "later file")
    (w / "folder").rmdir()
    (w / "later folder").mkdir()
    (w / "link").unlink()
    link(w / "later link", "junk")
    run.succeed()
    assert left_in(w) == {"renamed"}
