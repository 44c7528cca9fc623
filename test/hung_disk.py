#!/usr/bin/env python3
"""A marked path on a disk that hangs, or is slow. A seccomp filter holds the daemon's lookups."""
import ctypes
import fcntl
import os
import platform
import socket
import struct
import sys
import threading
import time
from pathlib import Path

from harness import Run, end, running

# These numbers are x86-64's. src/hung_disks.tests runs anywhere.
SECCOMP, NEWFSTATAT, STATX, OPENAT, OPENAT2 = 317, 262, 332, 257, 437
RECEIVE, SEND = 0xC0502100, 0xC0182101


def hold_lookups(channel):
    """Has this process's lookups wait for an answer on a descriptor, and sends that descriptor."""
    calls = [NEWFSTATAT, STATX, OPENAT, OPENAT2]
    steps = [(0x20, 0, 0, 0)] + [(0x15, len(calls) - at, 0, call) for at, call in enumerate(calls)]
    steps += [(0x06, 0, 0, 0x7FFF0000), (0x06, 0, 0, 0x7FC00000)]
    code = ctypes.create_string_buffer(b"".join(struct.pack("HBBI", *step) for step in steps))
    libc = ctypes.CDLL(None)
    libc.prctl(38, 1, 0, 0, 0)  # PR_SET_NO_NEW_PRIVS
    listener = libc.syscall(SECCOMP, 1, 8, struct.pack("HP", len(steps), ctypes.addressof(code)))
    return listener >= 0 and socket.send_fds(channel, [b"."], [listener])


class Share:
    """Answers a lookup of anything named "share" only while `is_up` is set, and after `delay`."""

    def __init__(self, channel):
        self.is_up, self.delay = threading.Event(), 0
        self.is_up.set()
        threading.Thread(target=self.serve, args=[channel], daemon=True).start()

    def serve(self, channel):
        [self.listener] = socket.recv_fds(channel, 1, 1)[1]
        while True:
            call = bytearray(80)
            try:
                fcntl.ioctl(self.listener, RECEIVE, call)
                number, thread, path_at = struct.unpack_from("QI28xQ", call)
                with open(f"/proc/{thread}/mem", "rb", buffering=0) as memory:
                    path = os.pread(memory.fileno(), 4096, path_at).split(b"\0")[0]
            except OSError:
                time.sleep(0.01)  # The daemon has been killed.
                continue
            if path.endswith(b"/share"):
                threading.Thread(target=self.answer_late, args=[number], daemon=True).start()
            else:
                self.answer(number)

    def answer_late(self, number):
        self.is_up.wait()
        time.sleep(self.delay)
        self.answer(number)

    def answer(self, number):
        try:
            fcntl.ioctl(self.listener, SEND, struct.pack("QqiI", number, 0, 0, 1))
        except OSError:
            pass  # The daemon has been killed.


def can_hold_lookups():
    ours, its = socket.socketpair()
    if (child := os.fork()) == 0:
        os._exit(0 if platform.machine() == "x86_64" and hold_lookups(its) else 1)
    return os.waitpid(child, 0)[1] == 0


if not can_hold_lookups():
    print("skipped: this machine can't hold a process's lookups")
    sys.exit(0)

with running() as daemon:
    end(daemon.process)
    ours, its = socket.socketpair()
    share = Share(ours)
    daemon.start(preexec_fn=lambda: hold_lookups(its))
    Path(daemon.folder, "share").mkdir()

    def begin(owner):
        run = Run(daemon, owner=owner)
        work = run.folder()
        for name in ["data", "junk"]:
            (work / name).touch()
        run.scratch("done")
        return run, work

    for is_slow in [False, True]:
        owner = daemon.spawn()
        (marking, kept), (other, _) = begin(owner), begin(owner)
        best = Path(daemon.folder, "share", marking.id)
        best.symlink_to(kept / "data")
        daemon.scratch("keep", best)
        if is_slow:
            share.delay = 4
        else:
            share.is_up.clear()

        end(owner)
        other.wait_for_stage("forgotten")
        if not is_slow:
            time.sleep(2)
            assert (kept / "junk").exists()
            share.is_up.set()

        marking.wait_for_stage("forgotten")
        assert os.listdir(kept) == ["data"]
