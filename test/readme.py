#!/usr/bin/env python3
"""Runs README.md's example, on this test's port, and checks that it prints the cluster that's shown there."""
import json
import os
import pathlib
import re
import shutil
import subprocess
import sys

from server import PORT, running

if not shutil.which("curl"):
    pathlib.Path(os.environ["SKIP_FILE"]).write_text("the example needs curl")
    sys.exit()

readme = (pathlib.Path(__file__).parent.parent / "README.md").read_text()
commands, shown = (re.search(f"```{language}\n(.*?)```", readme, re.DOTALL)[1] for language in ["sh", "json"])

with running(logs_in=False):
    printed = subprocess.check_output(["sh", "-ec", commands.replace(":8080", f":{PORT}")], text=True, timeout=120)

replies = [json.loads(line) for line in printed.splitlines()]
assert not any("error" in reply for reply in replies), replies
assert replies[-1] == json.loads(shown), replies[-1]
