"""Runs the built program, $PROGRAM."""
import os
import subprocess


def run(*options):
    print(*options)  # If a script fails, this shows which run it was checking.
    return subprocess.run([os.environ["PROGRAM"], *map(str, options)], capture_output=True, text=True)


def make(folder, *options):
    """Saves a set of pictures in the folder, which has to succeed."""
    result = run("--out", folder, *options)
    assert result.returncode == 0, result
    return result
