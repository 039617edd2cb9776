#!/usr/bin/env python3
"""Runs the example in README.md, and checks that it prints what's shown, apart from the id."""
import re
import subprocess
from pathlib import Path

from client import PORT, running_server


def without_ids(lines):
    return re.sub(r"[0-9a-f]{32}", "ID", lines)


readme = (Path(__file__).parent.parent / "README.md").read_text(encoding="utf-8")
steps = re.findall(r"```bash\n(.*?)```\n```json\n(.*?)```", readme, re.DOTALL)
assert len(steps) == 4
script = "".join(commands for commands, _ in steps).replace("/7000", f"/{PORT}")
shown = "".join(output for _, output in steps)

with running_server(accounts=dict(re.findall(r"(TUTORS|STUDENTS)=(\S+)", readme))):
    printed = subprocess.check_output(["bash", "-e", "-c", script], encoding="utf-8", timeout=60)
assert without_ids(printed) == without_ids(shown), printed
