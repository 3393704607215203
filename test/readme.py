#!/usr/bin/env python3
"""Runs README.md's examples in one shell, and checks that they print what it shows."""
import os
import re
import shutil
import subprocess
import sys
from contextlib import ExitStack
from pathlib import Path

from harness import PASSWORD, PORTS, start

if not (shutil.which("curl") and shutil.which("jq")):
    Path(os.environ["SKIP_FILE"]).write_text("the examples need curl and jq")
    sys.exit()

readme = (Path(__file__).resolve().parent.parent / "README.md").read_text()
commands, shown = ("".join(re.findall(rf"```{kind}\n(.*?)```", readme, re.DOTALL)) for kind in ("sh", "text"))
commands = commands.replace(":8080", f":{PORTS[0]}").replace("choose a long one", PASSWORD)

with ExitStack() as servers:
    start(servers, 0, "owner")
    printed = subprocess.check_output(["sh", "-eu", "-c", commands], text=True, env=os.environ | {"TMPDIR": "."})
assert shown and printed == shown, printed
