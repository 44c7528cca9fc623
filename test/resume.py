#!/usr/bin/env python3
"""`scratch run --resume`: a retry in the folders that a failed run left."""
import os
import shutil
import subprocess
import time
from pathlib import Path

from harness import PROGRAM, Run, end, running, wait_for

JOB = 'echo x >> "$TMPDIR/steps"; echo "$TMPDIR"; test $(wc -l < "$TMPDIR/steps") -ge 3'


def attempt(daemon, script, *options, name="dock"):
    """Returns the script's exit code and the lines that it printed. $0 is the program."""
    result = daemon.result_of("run", *options, name, "--", "sh", "-c", script, PROGRAM)
    return result.returncode, result.stdout.splitlines()


def failed(daemon, name="dock"):
    daemon.wait_for_failure(name)
    return daemon.listed(name)["run"]


def wait_until_empty(daemon):
    wait_for(lambda: daemon.ask("list")["runs"] == [])
    assert os.listdir(daemon.root) == [".daemon"]
    assert sorted(os.listdir(f"{daemon.root}/.daemon")) == ["socket", "state"]


with running("--min-free", "0") as daemon:
    # Each attempt carries on from the last.
    code, [folder] = attempt(daemon, JOB)
    assert code == 1
    a = failed(daemon)
    assert attempt(daemon, JOB, "--resume", a) == (1, [folder])
    [b] = [each["run"] for each in daemon.ask("list")["runs"]]
    assert b != a and failed(daemon) == b and daemon.listed()["folders"] == [folder]
    assert attempt(daemon, JOB, "--resume", b) == (0, [folder])
    wait_until_empty(daemon)

    # All the folders are taken over, even after a restart, and no cleanup command is run again.
    code, [tmpdir, first, a, z] = attempt(daemon, """
        echo "$TMPDIR"; echo "$SCRATCH_RUN"
        for name in a z; do f=$("$0" folder "$SCRATCH_RUN" $name); echo $name > "$f/file"; echo "$f"; done
        "$0" cleanup "$SCRATCH_RUN" sh -c 'echo line >> outside'; exit 1
    """, name="m")
    assert code == 1 and failed(daemon, "m") == first
    end(daemon.process)
    daemon.start()
    script = f'echo "$TMPDIR"; echo "$SCRATCH_RUN"; cat "{a}/file" "{z}/file"; "$0" list'
    code, [its_tmpdir, second, in_a, in_z, heading, _owner, *rest] = attempt(daemon, script, "--resume", first, name="m")
    assert (code, its_tmpdir, in_a, in_z) == (0, tmpdir, "a", "z") and second != first
    assert heading.startswith(f"{second} in_use ") and rest == [f"  folder {each}" for each in [a, tmpdir, z]]
    wait_until_empty(daemon)
    assert Path(daemon.folder, "outside").read_text() == "line\n"

    # A run from `open` can be resumed.
    script = 'run=$("$0" open script $$); touch "$("$0" folder "$run" work)/poses"; echo "$run"'
    run = subprocess.check_output(["sh", "-c", script, PROGRAM], env=daemon.env, text=True).strip()
    daemon.wait_for_stage(run, "waiting")
    assert attempt(daemon, 'ls "$TMPDIR"', "--resume", run, "--linger", "0s", name="b") == (0, ["poses"])
    wait_until_empty(daemon)

    # A command that can't start loses nothing, and nor does one whose leftovers are stopped.
    _, [folder] = attempt(daemon, JOB)
    run = failed(daemon)
    assert daemon.result_of("run", "--resume", run, "dock", "--", "/no/such").returncode == 1
    assert failed(daemon) == run
    Path(daemon.folder, "garbage").write_text("touch x")
    Path(daemon.folder, "garbage").chmod(0o755)
    result = daemon.result_of("run", "--resume", run, "dock", "--", "./garbage")
    assert result.returncode == 1 and "can't start" in result.stderr, result
    assert attempt(daemon, "sleep 60 >/dev/null 2>&1 &", "--resume", failed(daemon), "--linger", "0s") == (0, [])
    run = failed(daemon)
    assert Path(folder, "steps").read_text() == "x\n"

    # Of eight at once, just one gets it.
    racers = [daemon.launch("sleep 2", "--resume", run, name="b") for _ in range(8)]
    assert sorted(racer.wait() for racer in racers) == [0] + [1] * 7
    wait_until_empty(daemon)

with running("--min-free", "0") as daemon:
    owner = daemon.spawn()
    in_use = Run(daemon, "in_use")
    cleaning, bare, deleted, remade, linked, resumed = (Run(daemon, "script", owner) for _ in range(6))
    folders = {run: run.folder() for run in [in_use, cleaning, deleted, remade, linked, resumed]}
    cleaning.scratch("cleanup", "sh", "-c", "timeout 100 sh -c 'until [ -e release ]; do sleep 0.1; done'")
    end(owner)
    cleaning.wait_for_stage("cleaning")
    for run in [bare, deleted, remade, linked, resumed]:
        run.wait_for_stage("waiting")
    folders[remade].rmdir()
    folders[remade].mkdir()  # On ext4 it gets the old one's inode.
    folders[linked].symlink_to(folders[linked].rename(Path(daemon.folder, "moved")))
    shutil.rmtree(folders[deleted])
    assert attempt(daemon, "exit 3", "--resume", resumed.id) == (3, [])
    daemon.wait_for_failure()

    listed = daemon.scratch("list")
    for run, reason in [
        ("dock-0123456789ab", "no such run"),
        ("nonsense", "no such run"),
        ("", "no such run"),
        (in_use.id, "is at in_use"),
        (cleaning.id, "is at cleaning"),
        (bare.id, "has no folder"),
        (deleted.id, "is no longer there"),
        (remade.id, "is no longer there"),
        (linked.id, "is no longer there"),
        (resumed.id, "no such run"),
    ]:
        result = daemon.result_of("run", "--resume", run, "b", "--", "touch", "x")
        assert result.returncode == 1 and reason in result.stderr, result
        assert not Path(daemon.folder, "x").exists() and daemon.scratch("list") == listed
    Path(daemon.folder, "release").touch()
    cleaning.wait_for_stage("waiting")

with running("--grace", "6s", "--min-free", "0") as daemon:
    # The folder gets a whole new grace period.
    _, [folder] = attempt(daemon, JOB)
    due = time.monotonic() + 3
    run = failed(daemon)
    time.sleep(max(due - time.monotonic(), 0))
    assert attempt(daemon, "sleep 1; exit 1", "--resume", run) == (1, [])
    time.sleep(4)
    assert failed(daemon) != run and daemon.listed()["folders"] == [folder]
    wait_until_empty(daemon)
