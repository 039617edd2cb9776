#!/usr/bin/env python3
"""A tutor with 4,980 unread callbacks thinks for two minutes, and then reads on.

Run it in an empty folder, with PROGRAM and PORT set.
"""
import sys
from pathlib import Path

sys.path.append(str(Path(__file__).resolve().parent.parent / "test"))
from client import running_server
from largest import rulings_behind_callbacks

with running_server():
    rulings_behind_callbacks(pause=120)
