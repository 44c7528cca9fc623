#!/usr/bin/env python3
"""`scratch run` as a job of an interactive shell."""
import os
import signal
from pathlib import Path

from harness import PROGRAM, Shell, is_paused, let_daemon_look, parent_of, running, status_of, wait_for

READER = """
import os, signal, sys
count = 0
def interrupted(*_):
    global count
    count += 1
    os.write(1, b"interrupted\\n")
signal.signal(signal.SIGINT, interrupted)
exec(sys.argv[1])
print("ready", flush=True)
print(f"read {input()} after {count}")
"""

# Blocked signals don't race with a handler, and SIGCONT still wakes it.
COUNTER = """
import os, signal
os.setpgrp()
signal.pthread_sigmask(signal.SIG_BLOCK, [signal.SIGCONT])
print("ready", flush=True)
signal.sigwait([signal.SIGCONT])
print("woken", flush=True)
print("again" if signal.sigtimedwait([signal.SIGCONT], 2) else "once")
"""


with running() as daemon:
    Path(daemon.folder, "reader.py").write_text(READER)
    shell = Shell(daemon)

    for setup in ["pass", "os.kill(os.getppid(), 9)"]:  # The second kills the keeper.
        shell.type(f"$S run dock -- python3 reader.py '{setup}'\n", "ready")
        # Python puts off a handler until its read returns, if the signal comes just before that.
        wait_for(lambda: status_of(daemon.listed()["owners"][0])[0] == "S")
        shell.type("\x03", "interrupted")
        for _ in range(2):
            assert b"Stopped" in shell.type("\x1a", "prompt> ")
            shell.check_code(148)
            let_daemon_look()
            [command] = daemon.listed()["owners"]
            assert daemon.listed()["stage"] == "in_use" and is_paused(command)
            shell.type("fg\n", "reader.py")
            wait_for(lambda: not is_paused(command))
        shell.type("hello\n", "read hello after 1\r\nprompt> ")
        shell.check_code(0)
        daemon.wait_for_success()

    # The job is only paused if the command is, and whenever it is.
    shell.type("$S run dock -- python3 reader.py 'signal.signal(signal.SIGTSTP, signal.SIG_IGN)'\n", "ready")
    shell.type("\x1a", "^Z")
    let_daemon_look()
    shell.type("hello\n", "read hello after 0\r\nprompt> ")
    shell.type("$S run dock -- python3 reader.py 'signal.raise_signal(signal.SIGTSTP)'\n", "Stopped")
    shell.type("fg\n", "ready")
    shell.type("hello\n", "read hello after 0\r\nprompt> ")

    # A job in the background waits for the terminal.
    shell.type("set -b; $S run dock -- python3 reader.py pass &\n", "Stopped")
    shell.type("fg\nhello\n", "read hello after 0")
    shell.check_code(0)

    # The keys still reach a command that starts a process group.
    shell.type("$S run dock -- timeout 60 sh -c 'echo $$ > sleeper; exec sleep 60'\n", "sleep 60")
    sleeper = daemon.number_in("sleeper")
    shell.type("\x1a", "Stopped")
    wait_for(lambda: is_paused(sleeper))
    shell.type("fg\n", "sleep 60")
    wait_for(lambda: not is_paused(sleeper))
    shell.type("\x03", "prompt> ")
    shell.check_code(130)

    # `fg` wakes it just once. A second SIGCONT that came late would undo the next Ctrl-Z.
    Path(daemon.folder, "counter.py").write_text(COUNTER)
    shell.type("$S run dock -- python3 counter.py\n", "ready")
    shell.type("\x1a", "Stopped")
    shell.type("fg\n", "woken\r\n")
    assert shell.type("", "prompt> ") == b"once\r\n"

    # The command may be a shell with jobs of its own.
    shell.type("PS1='inner> ' $S run dock -- bash --norc -i\n", "\ninner> ")
    shell.type("suspend\n", "prompt> ")
    shell.type("fg\n", "\ninner> ")
    shell.type("exit 5\n", "prompt> ")
    shell.check_code(5)

    # Ctrl-C ends a script, and not just the command that it's at.
    loop = """for i in 1 2; do $S run dock -- sh -c "echo read\\y; exec sleep 60"; done"""
    shell.type(f"bash -c '{loop}'\n", "ready")
    assert b"ready" not in shell.type("\x03", "prompt> ")
    shell.check_code(130)

with running() as daemon:
    def start(name):
        words = [PROGRAM, "run", name, "sh", "-c", f"echo $$ > {name}; exec sleep 60"]
        job = daemon.spawn("env", "--default-signal", *words, cwd=daemon.folder, preexec_fn=os.setpgrp)
        return job, daemon.number_in(name)

    # Without a terminal, SIGINT gives a code like any other signal.
    run, _ = start("a")
    os.killpg(run.pid, signal.SIGINT)
    assert run.wait(timeout=10) == 130

    # `run` follows a command that's paused, resumed and killed behind its back.
    run, command = start("b")
    for kind, paused in [(signal.SIGSTOP, True), (signal.SIGCONT, False), (signal.SIGSTOP, True)]:
        os.kill(command, kind)
        wait_for(lambda: is_paused(run.pid) == paused)
    os.kill(command, signal.SIGKILL)
    assert run.wait(timeout=10) == 137

    # A paused keeper doesn't hold its run for ever.
    run, command = start("c")
    os.kill(parent_of(command), signal.SIGSTOP)
    run.terminate()
    assert run.wait(timeout=10) == 143
    daemon.wait_for_failure("c")
