#!/usr/bin/env python3
# Runs README.md's example twice, and compares what it prints with what's shown, but for the dates.
import os
import re
import subprocess

from harness import EXAMPLE

readme = (EXAMPLE.parent / "README.md").read_text()


def blocks(kind):
    return "".join(re.findall(f"```{kind}\n(.*?)```", readme, re.DOTALL))


def undated(text):
    return re.sub(r"\d{4}-\d\d-\d\d", "DATE", text)


# The registers are stopped even if a command fails.
setup = """rings() { "$PROGRAM" "$@"; }; trap 'kill $! 2> /dev/null || true' EXIT\n"""
script = setup + blocks("sh").replace("8471", os.environ["PORT"])
for _ in range(2):
    printed = subprocess.check_output(
        ["sh", "-ec", script], cwd=EXAMPLE.parent, env={**os.environ, "TMPDIR": os.getcwd()}, text=True, timeout=120
    )
    assert "is complete" in printed and undated(printed) == undated(blocks("text")), printed
