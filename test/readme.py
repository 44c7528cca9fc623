#!/usr/bin/env python3
"""README.md's first example runs as it's shown."""
import os
import subprocess
import tempfile
from pathlib import Path

from harness import PROGRAM

README = Path(__file__).resolve().parent.parent / "README.md"
EXAMPLE = README.read_text().split("```sh\n")[1].split("```")[0]

with tempfile.TemporaryDirectory() as folder:
    Path(folder, "scratch").symlink_to(PROGRAM)
    env = {**os.environ, "PATH": f"{folder}:{os.environ['PATH']}", "TMPDIR": folder}
    result = subprocess.run(["timeout", "100", "sh", "-c", EXAMPLE], env=env, capture_output=True, text=True)
    assert (result.returncode, result.stdout, result.stderr) == (0, "poses\n", ""), result
    assert os.listdir(folder) == ["scratch"]
