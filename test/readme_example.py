#!/usr/bin/env python3
"""Pastes README.md's example into a shell, with a server that's slow to start."""
import os
import pathlib
import re
import subprocess

readme = (pathlib.Path(__file__).parent.parent / "README.md").read_text()
section = readme.split("\n## Running it\n")[1].split("\n## ")[0]
blocks = re.findall(r"(?:^    .*\n)+", section, re.MULTILINE)
replies = [re.sub(r"\s", "", block) for block in blocks if block.startswith("    {")]
commands = "".join(block for block in blocks if not block.startswith("    {"))

# This stands in for what `stet build` writes.
built = pathlib.Path("tmp/main")
built.parent.mkdir()
built.write_text('#!/bin/sh\nsleep 3\nexec "$PROGRAM"\n')
built.chmod(0o755)

script = "stet() { :; }\n" + commands.replace("8080", os.environ["PORT"]) + "kill $SERVER; wait"
environment = os.environ | {"TMPDIR": os.getcwd()}
printed = subprocess.check_output(["bash", "-c", script], env=environment, text=True)
assert len(replies) == 2 and set(replies) <= set(printed.splitlines()), printed
