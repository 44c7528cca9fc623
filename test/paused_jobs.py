#!/usr/bin/env python3
"""No command is left paused with no job to wake it."""
import contextlib
import itertools
import os
import signal
import subprocess

from harness import (
    PROGRAM, Shell, descendants_of, end, is_paused, is_running, let_daemon_look, parent_of, running, wait_for,
)

# The command, its worker, and a descendant that has left its group. Each outlives a SIGHUP.
ANALYSIS = """
import os, signal, subprocess, sys
signal.signal(signal.SIGHUP, signal.SIG_IGN)
if sys.argv[1] == "leader":
    os.setpgrp()
worker, apart = (subprocess.Popen(["sleep", "60"], start_new_session=new) for new in [False, True])
print(os.getpid(), worker.pid, apart.pid, flush=True)
worker.wait()
"""


def is_frozen(pid):
    with contextlib.suppress(FileNotFoundError, ProcessLookupError):
        return is_paused(pid)


@contextlib.contextmanager
def paused_analysis(daemon, role, **job):
    """Gives `run`, the command and its worker, once the command's group is paused."""
    words = [PROGRAM, "run", role, "--", "python3", "-c", ANALYSIS, role]
    run = daemon.spawn(*words, stdout=subprocess.PIPE, **job)
    command, worker, apart = map(int, run.stdout.readline().split())
    try:
        os.kill(apart, signal.SIGSTOP)
        os.killpg(os.getpgid(command), signal.SIGSTOP)
        wait_for(lambda: all(map(is_paused, [command, worker, apart])))
        yield run.pid, command, worker
        assert is_paused(apart)  # Whoever paused that can wake it.
    finally:
        for pid in filter(is_running, [apart, command, worker]):
            os.kill(pid, signal.SIGKILL)



with running("--min-free", "0") as daemon:
    shell = Shell(daemon)
    for name, options in [("a", ""), ("b", "--linger 0s")]:
        shell.type(f"$S run {options} {name} -- timeout 3 sleep 40\n", "sleep 40")
        wait_for(lambda: daemon.listed(name) and descendants_of(daemon.listed(name)["owners"][0]))
        [command] = daemon.listed(name)["owners"]
        both = [command, *descendants_of(command)]
        shell.type("\x1a", "Stopped")
        wait_for(lambda: all(map(is_paused, both)))
        shell.type("kill -9 %%\n", "kill")
        wait_for(lambda: not any(map(is_running, both)), seconds=8)
        daemon.wait_for_failure(name)

# Whatever ends the job, the rest of the command's group goes on. While its keeper lives, that
# doesn't take a daemon.
frozen = []
jobs = [{"process_group": 0}, {"start_new_session": True}]
endings = ["run", "run daemon", "run keeper", "keeper run", "run command daemon", "command daemon"]
for role, job, ending in itertools.product(["leader", "member"], jobs, endings):
    if role == "member" and "start_new_session" in job and "command" in ending:
        continue  # No command is left, and without `run` the worker would stay paused too.
    with running() as daemon, paused_analysis(daemon, role, **job) as (run, command, worker):
        pids = {"run": run, "keeper": parent_of(command), "command": command}
        if "daemon" in ending:
            end(daemon.process)
        for name in ending.removesuffix("daemon").split():
            os.kill(pids[name], signal.SIGKILL)
        try:
            wait_for(lambda: not is_frozen(command) and not is_frozen(worker), seconds=5)
        except AssertionError:
            frozen.append((role, job, ending))
assert not frozen, frozen

with running() as daemon:
    # While the rest of a job is paused too, a command that's in it waits for that.
    script = daemon.spawn(process_group=0)
    with paused_analysis(daemon, "member", process_group=script.pid) as (run, command, worker):
        os.kill(run, signal.SIGKILL)
        let_daemon_look()
        assert all(map(is_paused, [script.pid, command, worker]))

    # A terminal's first process has no shell to type `fg` in, so Ctrl-Z does nothing.
    terminal, other_side = os.openpty()
    words = ["env", "--default-signal", PROGRAM, "run", "z", "--", "timeout", "9", "sh", "-c", "echo $$ > z; sleep 2"]
    run = daemon.spawn("setsid", "-c", *words, cwd=daemon.folder, stdin=other_side)
    daemon.number_in("z")
    os.write(terminal, b"\x1a")
    assert run.wait(timeout=8) == 0
