#!/usr/bin/env python3
"""No command is left paused with no job to wake it."""
from harness import Shell, descendants_of, is_paused, is_running, running, wait_for

with running("--min-free", "0") as daemon:
    shell = Shell(daemon)
    for name, options in [("a", ""), ("b", "--linger 0s")]:
        shell.type(f"$S run {options} {name} -- timeout 3 sleep 40\n", "sleep 40")
        wait_for(lambda: daemon.listed(name) and descendants_of(daemon.listed(name)["owners"][0]))
        [command] = daemon.listed(name)["owners"]
        both = [command, *descendants_of(command)]
        shell.type("\x1a", "Stopped")
        wait_for(lambda: all(map(is_paused, both)))
        shell.type("kill -9 %%\n", "kill")
        wait_for(lambda: not any(map(is_running, both)), seconds=8)
        daemon.wait_for_failure(name)
