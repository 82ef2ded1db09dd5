#!/usr/bin/env python3
"""Runs README.md's example, which has to print just the lines that it shows after `#>`."""
import os
import re
import signal
import subprocess
from contextlib import suppress
from pathlib import Path

readme = (Path(__file__).resolve().parent.parent / "README.md").read_text()
example = "".join(re.findall(r"^```sh\n(.*?)^```", readme, re.MULTILINE | re.DOTALL))
expected = re.findall(r"^#> (.*)", example, re.MULTILINE)
assert expected

os.mkdir("tmp")
os.symlink(os.environ["PROGRAM"], "tmp/main")

# It has a group of its own, so that the server is stopped even if the example fails.
shell = subprocess.Popen(
    ["bash", "-e", "-c", example + "wait"], env=dict(os.environ, no_proxy="*"), stdout=subprocess.PIPE,
    text=True, start_new_session=True)
try:
    printed = shell.communicate(timeout=120)[0].splitlines()
finally:
    with suppress(ProcessLookupError):
        os.killpg(shell.pid, signal.SIGKILL)

assert (shell.returncode, printed) == (0, expected), (shell.returncode, printed)
