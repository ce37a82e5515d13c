#!/usr/bin/env python3
# Runs README.md's examples with the built program, $PROGRAM. An example is a block of commands that
# use the stand-in, and the block after it is what the last of them prints.
import os
import re
import shlex
import subprocess
import sys

PROJECT = os.path.dirname(os.path.dirname(os.path.abspath(__file__)))
PATHS = {
    "python3": sys.executable,
    "demo/stand_in.py": os.path.join(PROJECT, "demo", "stand_in.py"),
    "tmp/main": os.environ["PROGRAM"],
}

with open(os.path.join(PROJECT, "README.md"), encoding="utf-8") as readme:
    blocks = re.findall(r"```\w*\n(.*?)```", readme.read(), re.DOTALL)

examples = [pair for pair in zip(blocks, blocks[1:]) if "demo/stand_in.py" in pair[0]]
assert examples, "README.md has no example"
for commands, expected in examples:
    for line in commands.replace("\\\n", "").splitlines():
        if line != "stet build":
            command = [PATHS.get(word, word) for word in shlex.split(line)]
            printed = subprocess.check_output(command, text=True)
    assert printed == expected, f"{commands}prints this instead:\n{printed}"
