"""Runs the built program, $PROGRAM, for the scripts beside this file."""
import os
import subprocess
from collections import namedtuple

Result = namedtuple("Result", "exit_code stdout stderr")


def run(files, *options, plan=None, timeout=None):
    """Writes the files, which map names to texts, and costs them in that order, or plans for them."""
    on_disk = dict(files)
    if plan is not None:
        on_disk["plan"] = plan
        options += ("--plan", "plan")
    for name, text in on_disk.items():
        with open(name, "w") as file:
            file.write(text)
    command = [os.environ["PROGRAM"], *options, *files]
    done = subprocess.run(command, capture_output=True, text=True, timeout=timeout)
    return Result(done.returncode, done.stdout, done.stderr)
