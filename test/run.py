#!/usr/bin/env python3
"""`scratch run`: what its command is given, and what comes of the command's exit."""
import os
import signal
import subprocess
import time
from pathlib import Path

from harness import HELPER, PROGRAM, end, is_running, let_daemon_look, parent_of, running, server, wait_for

PROBE = r"""#!/bin/bash
ls /proc/$$/fd; cat <&3; cat <&12; ulimit -a; umask; pwd; printf '%q\n' "$@"
cut -d' ' -f5-7 /proc/$$/stat; grep -E 'SigIgn|NoNewPrivs' /proc/self/status
env | grep -av -e ^TMPDIR= -e ^SCRATCH_RUN= | sort; echo error >&2
"""


def shell(daemon, line):
    words = ["bash", "-c", line, PROGRAM]
    return subprocess.run(words, env=daemon.env, cwd=daemon.folder, capture_output=True, timeout=30)


def write_program(daemon, name, text):
    Path(daemon.folder, name).write_text(text)
    Path(daemon.folder, name).chmod(0o755)


with running("--stop-timeout", "1s") as daemon:
    result = shell(daemon, """
        umask 002
        echo hi | "$0" run dock -- sh -c 'cat; umask; cd "$TMPDIR"; touch big best; "$0" keep best' "$0"
    """)
    assert (result.returncode, result.stdout, result.stderr) == (0, b"hi\n0002\n", b""), result
    daemon.wait_for_success()
    [folder] = Path(daemon.root).glob("dock-*")
    assert os.listdir(folder) == ["best"]

    # The command can't tell that it wasn't started directly.
    write_program(daemon, "probe", PROBE)
    result = shell(daemon, r"""
        ulimit -Sn 200 -c 7; trap '' HUP INT; export STET_MINE=1 ODD=$'\xff\n' STET_ODD=$'\xfe'
        echo three > 3; echo twelve > 12
        env ./probe '' -x -- $'\xff' 3<3 12<12 > direct 2>&1
        env "$0" run probe -- ./probe '' -x -- $'\xff' 3<3 12<12 > wrapped 2>&1
        diff -a direct wrapped
    """)
    assert result.returncode == 0, result

    for name, script, code in [
        ("said_done", '"$0" done "$SCRATCH_RUN" && exit 3', 3),
        ("killed", "kill -9 $$", 137),
        ("said_failed", '"$0" failed "$SCRATCH_RUN"', 0),
        ("bad_cleanup", '"$0" cleanup "$SCRATCH_RUN" false', 0),
        ("n" * 64, "exit 255", 255),
    ]:
        assert daemon.launch(script, name=name).wait() == code
        daemon.wait_for_failure(name)

with running() as daemon:
    write_program(daemon, "garbage", "touch x")
    write_program(daemon, "no_interpreter", "#!/no/such")
    for command in ["/no/such", "no-such", "/etc/passwd", "/", "./garbage", "./no_interpreter"]:
        result = shell(daemon, f'"$0" run dock -- {command}')
        assert result.returncode == 1 and f"{command} can't start".encode() in result.stderr, result
        assert command != "/no/such" or daemon.listed() is None
        daemon.wait_for_success()
        assert os.listdir(daemon.root) == [".daemon"]
    assert sorted(os.listdir(f"{daemon.root}/.daemon")) == ["socket", "state"]

    end(daemon.process)
    result = shell(daemon, '"$0" run dock -- touch x')
    assert result.returncode == 1 and b"can't reach the daemon" in result.stderr
    assert not Path(daemon.folder, "x").exists()

with running("--stop-timeout", "1s") as daemon:
    # Nothing of ours holds a stream, whatever its number, while the server holds the run.
    write_program(daemon, "script", f'#!/bin/sh\nexec 7>&-\n{HELPER}\n{server("server")}')
    assert shell(daemon, 'echo "$("$0" run dock -- ./script 7>&1)"').returncode == 0
    helper, orphan = daemon.number_in("helper"), daemon.number_in("server")
    end(daemon.process)
    daemon.start()
    assert daemon.listed()["owners"] == [orphan]
    let_daemon_look()
    assert daemon.listed()["stage"] == "in_use" and is_running(helper)
    [folder] = daemon.listed()["folders"]
    os.kill(orphan, signal.SIGKILL)
    daemon.wait_for_success()
    assert not is_running(helper) and not os.path.exists(folder)

with running("--stop-timeout", "1s") as daemon:
    # A child outlives `run` and its script.
    run = daemon.launch(f"{HELPER}; echo $$ > script; sh -c 'echo $$ > child; sleep 5; touch worked'; true")
    helper, child = daemon.number_in("helper"), daemon.number_in("child")
    end(run)
    os.kill(daemon.number_in("script"), signal.SIGKILL)
    while is_running(helper):
        let_daemon_look()
    assert Path(daemon.folder, "worked").exists() and not is_running(child)
    daemon.wait_for_failure()

    # Killing the whole job spares the keeper, and so does any signal that it can catch.
    run = daemon.launch(f"{server('server')}; sleep 60", name="job")
    orphan = daemon.number_in("server")
    os.killpg(run.pid, signal.SIGKILL)
    let_daemon_look()
    for kind in ["HUP", "INT", "QUIT", "TERM", "USR1"]:
        os.kill(parent_of(orphan), signal.Signals[f"SIG{kind}"])
    let_daemon_look()
    assert daemon.listed("job")["stage"] == "in_use"
    os.kill(orphan, signal.SIGKILL)
    daemon.wait_for_failure("job")

with running() as daemon:
    # An exit counts while the daemon is down, and if the keeper was killed.
    runs = {
        (name, code): daemon.launch(f"{first}; echo $$ > {name}; read x; exit {code}", name=name, stdin=subprocess.PIPE)
        for name, first, code in [("a", ":", 0), ("b", ":", 1), ("c", "kill -9 $PPID", 0), ("d", "kill -9 $PPID", 7)]
    }
    for name, _ in runs:
        command = daemon.number_in(name)
        assert daemon.listed(name)["owners"] == [command]
        assert daemon.listed(name)["outcome"] == "unreported"
    end(daemon.process)
    for (_, code), run in runs.items():
        run.stdin.close()
        assert run.wait(timeout=10) == code
    daemon.start()
    for name, code in runs:
        daemon.wait_for_failure(name) if code else daemon.wait_for_success(name)

    for kind in [signal.SIGTERM, signal.SIGHUP]:
        run = daemon.launch(f"echo $$ > {kind.name}; exec sleep 60")
        command = daemon.number_in(kind.name)
        run.send_signal(kind)
        assert run.wait(timeout=10) == 128 + kind and not is_running(command)

    # Any other signal that `run` can catch is dropped.
    start = time.monotonic()
    run = daemon.spawn(PROGRAM, "run", "a", "--", "sleep", "2")
    wait_for(lambda: daemon.listed("a") and daemon.listed("a")["folders"])
    time.sleep(1)
    run.send_signal(signal.SIGUSR1)
    assert run.wait(timeout=10) == 0 and time.monotonic() - start >= 2
    daemon.wait_for_success("a")
