#!/usr/bin/env python3
"""Checks that README.md's first example runs as shown."""
import re
import sys
from pathlib import Path
from textwrap import dedent

sys.dont_write_bytecode = True
from program import run

readme = (Path(__file__).parent.parent / "README.md").read_text(encoding="utf-8")
indented_blocks = re.findall(r"(?m)^    .*\n(?:\n?    .*\n)*", readme)
text, command, report = map(dedent, indented_blocks[:3])

assert command == "tmp/main soup.txt\n", command
done = run({"soup.txt": text})
assert done == (0, report, ""), done
