#!/usr/bin/env python3
"""Killing a job whose command has left it, by starting a process group."""
import os
import signal
from pathlib import Path

from harness import PROGRAM, Shell, is_running, let_daemon_look, running, wait_for

GROUP = """
import os, subprocess, sys
os.setpgrp()
worker = subprocess.Popen(["sleep", "120"])
if "apart" in sys.argv:
    print(subprocess.Popen(["sleep", "120"], start_new_session=True).pid, file=open("apart", "w"))
print(os.getpid(), file=open("command", "w"))
print(worker.pid, file=open("worker", "w"))
worker.wait()
"""

for is_closed in [False, True]:
    for argument in ["", "apart"]:
        with running("--min-free", "0") as daemon:
            Path(daemon.folder, "g.py").write_text(GROUP)
            shell = Shell(daemon)
            shell.type(f"$S run g -- python3 g.py {argument} {'' if is_closed else '&'}\n", "g.py")
            group = [daemon.number_in("command"), daemon.number_in("worker")]
            os.close(shell.terminal) if is_closed else shell.type("kill %%\n", "kill")
            wait_for(lambda: not any(map(is_running, group)), seconds=10)

            if argument:
                apart = daemon.number_in("apart")
                let_daemon_look()
                assert daemon.listed("g")["stage"] == "in_use" and daemon.listed("g")["owners"] == [apart]
                os.kill(apart, signal.SIGKILL)
            daemon.wait_for_failure("g")

# A signal for `run` alone reaches the command's own group, and never the rest of the caller's job.
with running("--min-free", "0") as daemon:
    for kind in [signal.SIGTERM, signal.SIGHUP]:
        for name, program in [("leader", GROUP), ("member", GROUP.replace("os.setpgrp()", ""))]:
            words = ["env", "--default-signal", PROGRAM, "run", name, "--", "python3", "-c", program]
            run = daemon.spawn(*words, cwd=daemon.folder, process_group=0)
            sibling = daemon.spawn(process_group=run.pid)
            worker = daemon.number_in("worker")
            Path(daemon.folder, "worker").unlink()
            run.send_signal(kind)
            assert run.wait(timeout=10) == 128 + kind
            let_daemon_look()
            assert is_running(worker) == (name == "member") and sibling.poll() is None
            os.killpg(run.pid, signal.SIGKILL)
