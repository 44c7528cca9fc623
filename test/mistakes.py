#!/usr/bin/env python3
"""Mistyped command lines and invalid requests."""
import json
import os

from harness import running

with running() as daemon:
    for words in [["serve", "--min-free", 101], ["serve", "--grace=-1s"], ["open", "n" * 65, os.getpid()]]:
        assert daemon.result_of(*words).returncode == 2, words

    # An option after the name is taken for the command.
    result = daemon.result_of("run", "a", "--linger", "1s", "--", "true")
    assert result.returncode == 1 and "--linger can't start" in result.stderr, result
    assert daemon.scratch("list") == ""

    for line in [b"", b"\xff", b"[" * 100_000, b'{"op":"open","name":"../x","pid":1}']:
        assert daemon.send(line)["error"].startswith("the request is invalid")
    assert daemon.send(b"x" * (2**20 + 1)) == {"error": "the request is over 1 MiB"}

    # An invalid request changes nothing, and its connection stays open.
    with daemon.connect() as connection:
        stream = connection.makefile("rw")
        print(json.dumps({"op": "open", "name": "a", "pid": os.getpid(), "colour": 1}), file=stream, flush=True)
        assert json.loads(stream.readline())["error"].startswith("the request is invalid")
        print(json.dumps({"op": "list"}), file=stream, flush=True)
        assert json.loads(stream.readline()) == {"runs": []}

    del daemon.env["SCRATCH_ROOT"]
    result = daemon.result_of("list")
    assert result.returncode == 2 and "SCRATCH_ROOT" in result.stderr, result
