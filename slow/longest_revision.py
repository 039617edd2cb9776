#!/usr/bin/env python3
"""Revises an exercise with 10,000 of the longest wordings, which takes two minutes and over 1 GB.

Run it in an empty folder, with PROGRAM and PORT set.
"""
import sys
from pathlib import Path

sys.path.append(str(Path(__file__).resolve().parent.parent / "test"))
from client import running_server
from largest import largest_revision

with running_server():
    largest_revision(" ".join(f"{n:x<100}" for n in range(63)))
