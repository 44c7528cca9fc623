#!/usr/bin/env python3
"""Helpers that daemonize and hide. Each ends by itself within a minute."""
import contextlib
import itertools
import os
import signal
from pathlib import Path

from harness import PROGRAM, Run, end, is_running, parent_of, running, wait_for

SERVER = 'exit if fork; setsid; $0 = "server"; sleep 60'
# Lists the processes that work in the folder $1, which each helper's descendants do.
LIST_IN = 'find /proc/[0-9]*/cwd -maxdepth 0 -lname "$1" > "$1/left"; true'


def processes():
    """Returns each process's working folder, command line and variables, by its number."""
    found = {}
    for path in Path("/proc").glob("[0-9]*"):
        with contextlib.suppress(OSError):
            texts = [(path / name).read_bytes() for name in ["cmdline", "environ"]]
            found[int(path.name)] = (os.readlink(path / "cwd"), *texts)
    return found


def servers_in(folder):
    return [
        pid for pid, (cwd, words, _) in processes().items()
        if cwd == str(folder) and words.startswith(b"server")
    ]


class AuditedRun(Run):
    """A run that has said `done`. Its cleanup command records what still works in `home`."""

    def __init__(self, daemon):
        super().__init__(daemon)
        self.work = self.folder()
        self.home = Path(daemon.folder, self.id)
        self.home.mkdir()
        daemon.ask("cleanup", run=self.id, command=["sh", "-c", LIST_IN, "sh", str(self.home)], directory="/")
        daemon.ask("done", run=self.id)

    def start(self, *command):
        return self.daemon.ask("helper", run=self.id, command=command, directory=str(self.home))["pid"]

    def check_cleaned(self):
        self.wait_for_stage("forgotten")
        assert (self.home / "left").read_text() == "" and not self.work.exists()
        assert not any(
            cwd == str(self.home) or self.id.encode() in variables
            for cwd, _, variables in processes().values()
        )


with running() as daemon:
    daemon.spawn("perl", "-MPOSIX", "-e", SERVER, cwd=daemon.folder)
    live = AuditedRun(daemon)
    live.start("perl", "-MPOSIX", "-e", SERVER)
    wait_for(lambda: servers_in(daemon.folder) and servers_in(live.home))
    [by_hand], [another_runs] = servers_in(daemon.folder), servers_in(live.home)
    try:
        run = AuditedRun(daemon)
        run.start("perl", "-MPOSIX", "-e", SERVER)
        wait_for(lambda: servers_in(run.home))
        end(run.owner)
        run.check_cleaned()

        # It daemonizes while there's no daemon to see that.
        run = AuditedRun(daemon)
        first = run.start("perl", "-MPOSIX", "-e", f"sleep 2; {SERVER}")
        end(daemon.process)
        end(run.owner)
        wait_for(lambda: servers_in(run.home) and not is_running(first))
        daemon.start()
        run.check_cleaned()
        assert is_running(by_hand) and is_running(another_runs)
    finally:
        for pid in [by_hand, another_runs]:
            os.kill(pid, signal.SIGKILL)

# Every mix of the ways to lose a tie to the run, with and without a daemon that sees it happen.
PARENTS = ["wait, exit if fork;", "exit if fork; exit if fork;"]
SESSIONS = ["", "setsid;"]
VARIABLES = ["", "%ENV = ();", "$ENV{SCRATCH_STARTED_FOR} = '';", "$ENV{SCRATCH_STARTED_FOR} = 'x';"]
ENDINGS = [
    "sleep 60",
    "$SIG{TERM} = 'IGNORE'; sleep 60",
    "$SIG{TERM} = sub { exit if fork; setsid; sleep 60; exit }; sleep 60",
    "while (time < $^T + 60) { select undef, undef, undef, 0.02; exit if fork; setsid }",
]

for restart in [False, True]:
    with running("--stop-timeout", "1s") as daemon:
        runs = []
        for parent, session, variables, ending in itertools.product(PARENTS, SESSIONS, VARIABLES, ENDINGS):
            runs.append(AuditedRun(daemon))
            rest = f"open my $file, '>', 'ready'; {ending}"
            code = f"{parent} {session} {variables} exec {{$^X}} 'perl', '-MPOSIX', '-e', shift"
            runs[-1].start("perl", "-MPOSIX", "-e", code, rest)
        if restart:
            end(daemon.process)
        wait_for(lambda: all((run.home / "ready").exists() for run in runs))
        for run in runs:
            end(run.owner)
        if restart:
            daemon.start()
        for run in runs:
            run.check_cleaned()

with running() as daemon:
    # `helper` gives the helper's own number, and its guardian outlasts a signal meant for the daemon.
    run = AuditedRun(daemon)
    first = run.start("perl", "-MPOSIX", "-e", f"sleep 3; {SERVER}")
    assert processes()[first][1].startswith(b"perl")
    guardian = parent_of(first)
    for kind in ["HUP", "INT", "QUIT", "TERM", "USR1", "STOP"]:
        os.kill(guardian, signal.Signals[f"SIG{kind}"])
    wait_for(lambda: servers_in(run.home))
    end(run.owner)
    run.check_cleaned()

    # A helper may start the daemon again. That daemon doesn't wait for itself to stop.
    run = AuditedRun(daemon)
    restart = 'sleep 3; cd /; setsid env -u SCRATCH_STARTED_FOR -u OLDPWD "$0" serve & sleep 60'
    run.start("sh", "-c", restart, PROGRAM)
    end(daemon.process)
    wait_for(lambda: b"listening" in Path(daemon.root, f".daemon/{run.id}.log").read_bytes())
    try:
        end(run.owner)
        run.check_cleaned()
    finally:
        for pid, (_, words, variables) in processes().items():
            if words.endswith(b"\0serve\0") and daemon.root.encode() in variables:
                os.kill(pid, signal.SIGKILL)
