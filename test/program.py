"""Runs the built program, $PROGRAM, for the scripts beside this file."""
import os
import re
import subprocess
from collections import namedtuple

Result = namedtuple("Result", "exit_code stdout stderr")


def run(files, *options, plan=None, timeout=None):
    """Writes the files, which map names to texts, and costs them in that order, or plans for them."""
    on_disk = dict(files)
    if plan is not None:
        on_disk["plan"] = plan
        options += ("--plan", "plan")
    for name, text in on_disk.items():
        with open(name, "w") as file:
            file.write(text)
    command = [os.environ["PROGRAM"], *options, *files]
    done = subprocess.run(command, capture_output=True, text=True, timeout=timeout)
    return Result(done.returncode, done.stdout, done.stderr)


def read_report(files, is_exact, plan=None):
    """Returns the exit code, each paragraph's lines, and the numbered problems."""
    done = run(files, *["--exact"] * is_exact, plan=plan)
    assert done.exit_code in (0, 1), done.stderr
    report, _, listed = done.stdout.partition("\nProblems\n")
    problems = {}
    for line in listed.splitlines():
        number, text = re.fullmatch(r"  (\d+)\. (.*)", line).groups()
        if text.startswith(("no ", "impossible loop")):
            problems[number] = (text.partition(' "')[0], *sorted(re.findall(r'"(.*?)"', text)))
        else:
            problems[number] = ("mistake", text)
    return done.exit_code, [text.splitlines() for text in report.split("\n\n")], problems
