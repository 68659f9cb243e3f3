"""Starts the built program, for every Python script."""
import os
import subprocess


def run(term, *options, seconds=None):
    command = [os.environ["PROGRAM"], term, *options]
    return subprocess.run(command, capture_output=True, text=True, timeout=seconds)


def run_range(term, first, last="n", seconds=None):
    return run(term, "--from", str(first), "--to", last, seconds=seconds)
