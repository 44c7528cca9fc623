"""Helpers for the scripts that test the built program with real processes and files."""
import contextlib
import json
import os
import select
import socket
import subprocess
import tempfile
import time
from pathlib import Path

PROGRAM = os.environ["PROGRAM"]
HELPER = f'"{PROGRAM}" helper "$SCRATCH_RUN" sleep 60 > helper'

# A Python program that shows as a zombie, though its second thread works on.
FIRST_THREAD_EXITS = """
import ctypes, threading, time
threading.Thread(target=time.sleep, args=[60]).start()
ctypes.CDLL(None).pthread_exit(None)
"""


def server(file):
    """A shell command whose orphan starts a session, wipes its variables and writes its number."""
    code = f'exit if fork; setsid; $0 = "server"; open F, ">{file}"; print F "$$\\n"; close F; sleep 60'
    return f"perl -MPOSIX -e '{code}' </dev/null >/dev/null 2>&1"


def left_in(folder):
    return {os.path.relpath(f"{top}/{name}", folder) for top, a, b in os.walk(folder) for name in a + b}


def status_of(pid):
    """The fields of /proc/PID/stat that come after the process's name."""
    return Path(f"/proc/{pid}/stat").read_text().rpartition(")")[2].split()


def parent_of(pid):
    return int(status_of(pid)[1])


def is_paused(pid):
    return status_of(pid)[0] == "T"


def is_zombie(pid):
    return status_of(pid)[0] == "Z"


def is_running(pid):
    try:
        return not is_zombie(pid)
    except (FileNotFoundError, ProcessLookupError):  # The second is if it exits as it's read.
        return False


def descendants_of(pid):
    """The processes below this one, each before its own children."""
    parents = {}
    for other in map(int, filter(str.isdigit, os.listdir("/proc"))):
        with contextlib.suppress(FileNotFoundError, ProcessLookupError):
            parents[other] = parent_of(other)
    found = [pid]
    for each in found:
        found += [child for child, parent in parents.items() if parent == each]
    return found[1:]


def wait_for(condition, seconds=40):
    deadline = time.monotonic() + seconds
    while not condition():
        assert time.monotonic() < deadline, "still not true"
        time.sleep(0.05)


def let_daemon_look():
    time.sleep(1.5)


class Daemon:
    def __init__(self, folder, options):
        self.folder = folder
        self.root = f"{folder}/root"
        self.env = {**os.environ, "SCRATCH_ROOT": self.root}
        self.options = options
        self.children = []

    def spawn(self, *words, **options):
        """Starts a process that's killed when the test ends. By default it only sleeps."""
        child = subprocess.Popen(words or ["sleep", "300"], env=self.env, **options)
        self.children.append(child)
        return child

    def start(self, **options):
        # Its working folder has nothing to do with its callers'.
        self.process = self.spawn(
            PROGRAM, "serve", *self.options, cwd="/usr", stdout=subprocess.PIPE, **options
        )
        assert self.process.stdout.readline().startswith(b"listening")

    def scratch(self, *words):
        command = [PROGRAM, *map(str, words)]
        return os.fsdecode(subprocess.check_output(command, env=self.env, cwd=self.folder)).strip()

    def result_of(self, *words):
        """Like `scratch`, for a command that may fail."""
        command = [PROGRAM, *map(str, words)]
        return subprocess.run(command, env=self.env, cwd=self.folder, capture_output=True, text=True, timeout=30)

    def launch(self, script, *options, name="dock", **keywords):
        """Starts a shell script under `scratch run`, in a job of its own. $0 is the program."""
        words = [PROGRAM, "run", *options, name, "--", "sh", "-c", script, PROGRAM]
        return self.spawn(*words, cwd=self.folder, start_new_session=True, **keywords)

    def listed(self, name="dock"):
        """The run that has this name, or None."""
        return next((each for each in self.ask("list")["runs"] if each["run"].startswith(f"{name}-")), None)

    def wait_for_failure(self, name="dock"):
        wait_for(lambda: self.listed(name)["stage"] == "waiting")
        assert self.listed(name)["outcome"] == "failed"
        assert all(map(os.path.isdir, self.listed(name)["folders"]))

    def wait_for_success(self, name="dock"):
        wait_for(lambda: self.listed(name) is None)

    def number_in(self, file):
        """Waits for a script to write a process's number in this file."""
        path = Path(self.folder, file)
        wait_for(lambda: path.exists() and path.read_text().endswith("\n"))
        return int(path.read_text())

    def connect(self):
        connection = socket.socket(socket.AF_UNIX)
        connection.connect(os.path.relpath(f"{self.root}/.daemon/socket"))
        return connection

    def send(self, line):
        with self.connect() as connection:
            connection.sendall(line + b"\n")
            return json.loads(connection.makefile().readline())

    def ask(self, op, **fields):
        reply = self.send(json.dumps({"op": op, **fields}).encode())
        assert "error" not in reply, reply
        return reply

    def stage(self, run):
        stages = {each["run"]: each["stage"] for each in self.ask("list")["runs"]}
        return stages.get(run, "forgotten")

    def wait_for_stage(self, run, stage):
        wait_for(lambda: self.stage(run) == stage)


class Run:
    """A run from `scratch open`. By default its owner is a new process that only sleeps."""

    def __init__(self, daemon, name="dock", owner=None):
        self.daemon, self.owner = daemon, owner or daemon.spawn()
        self.id = daemon.scratch("open", name, self.owner.pid)

    def scratch(self, action, *words):
        return self.daemon.scratch(action, self.id, *words)

    def folder(self, name="work"):
        return Path(self.scratch("folder", name))

    def stage(self):
        return self.daemon.stage(self.id)

    def wait_for_stage(self, stage):
        self.daemon.wait_for_stage(self.id, stage)

    def succeed(self):
        """Ends it as a success, and waits for it to be cleaned up."""
        self.scratch("done")
        end(self.owner)
        self.wait_for_stage("forgotten")


class Shell:
    """An interactive bash, in which $S is the program."""

    def __init__(self, daemon):
        self.terminal, other_side = os.openpty()
        streams = dict(stdin=other_side, stdout=other_side, stderr=other_side)
        words = ["env", "--default-signal", "PS1=prompt> ", "TERM=dumb", "HISTFILE=", f"S={PROGRAM}"]
        daemon.spawn("setsid", "-c", *words, "bash", "--norc", "-i", cwd=daemon.folder, **streams)
        os.close(other_side)
        self.unread = b""
        self.type("", "prompt> ")

    def type(self, keys, expected):
        """Returns what was printed before the expected text."""
        os.write(self.terminal, keys.encode())
        while expected.encode() not in self.unread:
            assert select.select([self.terminal], [], [], 30)[0], (expected, self.unread)
            self.unread += os.read(self.terminal, 4096)
        before, _, self.unread = self.unread.partition(expected.encode())
        return before

    def check_code(self, code):
        self.type("echo code=$?\n", f"code={code}\r\nprompt> ")


def end(process):
    process.kill()
    process.wait()


@contextlib.contextmanager
def running(*options):
    with tempfile.TemporaryDirectory(dir=".") as folder:
        daemon = Daemon(os.path.realpath(folder), options)
        try:
            daemon.start()
            yield daemon
        finally:
            for child in daemon.children:
                end(child)
