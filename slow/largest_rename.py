#!/usr/bin/env python3
"""Renames a bay that 1,000 of the largest corridors share, and that 1,000 of the largest routes use.
It takes about four minutes. Run it in an empty folder, with PROGRAM and PORT set."""
import os
import sys

sys.dont_write_bytecode = True
sys.path.append(os.path.join(os.path.dirname(__file__), "..", "test"))
from wide_rename import rename_shared_bay

rename_shared_bay(route_count=1_000)
