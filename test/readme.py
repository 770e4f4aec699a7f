#!/usr/bin/env python3
"""Runs README.md's examples with $PROGRAM. The block after each has the end of its output."""
import os
import pathlib
import re
import shutil
import subprocess
import textwrap

project = pathlib.Path(__file__).resolve().parent.parent
shutil.copytree(project / "example", "example")
os.mkdir("tmp")
os.symlink(os.environ["PROGRAM"], "tmp/main")

readme = (project / "README.md").read_text()
blocks = [textwrap.dedent(block) for block in re.findall(r"\n\n((?:    .*\n)+)", readme)]
examples = [(block, blocks[i + 1]) for i, block in enumerate(blocks) if "demo.py" in block]
assert len(examples) == 3

folder = "."
for commands, shown in examples:
    subprocess.run(["sh", "-ec", commands.removeprefix("stet build\n")], cwd=folder, check=True)
    folder = "tmp"  # The first example goes there.
    written = pathlib.Path("tmp/located.csv").read_text()
    assert written.endswith(shown), written
