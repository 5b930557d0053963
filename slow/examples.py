#!/usr/bin/env python3
"""Runs the built program, $PROGRAM, on the example queue with the default settings."""
import os
import pathlib
import sys
import tempfile

sys.path.append(str(pathlib.Path(__file__).resolve().parent.parent / "test"))
import night

os.environ["PROGRAM"] = os.path.abspath(os.environ["PROGRAM"])
with tempfile.TemporaryDirectory() as folder:
    os.chdir(folder)
    night.minerals_get_their_known_cells_across_a_kill()
