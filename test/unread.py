#!/usr/bin/env python3
# Leaves the built program's output unread, as a pager does, while another clerk changes a ring.
import pathlib
import select
import subprocess
import time

from harness import EXAMPLE, copy_example, rings, start_registers, start_rings, tenants

header = (EXAMPLE / "applications.csv").read_text().splitlines()[0]
rows = [f"h{n:03},2026-01-10,2,2019-05-01,0,municipal,M{n:03},10,2,no,480,2,2,no,900,," for n in range(1000)]
pathlib.Path("applications.csv").write_text("\n".join([header, *rows, ""]))
copy_example("rules.json")
server = start_registers()
record = pathlib.Path("records/rings.json")


def start_unread(command):
    run = start_rings(command, stdout=subprocess.PIPE, text=True)
    assert select.select([run.stdout], [], [], 60)[0]
    return run


with start_unread("propose") as proposal:
    rings("consent", "1", "h000", timeout=30)
    assert proposal.stdout.read().count("awaits consent") == 500
assert proposal.returncode == 0

record.write_text(record.read_text().replace('"awaited"', '"given"'))
with start_unread("commit") as commit:
    # It prints as it goes, so it comes to a stop once the pipe is full.
    before = None
    while before != (before := tenants(server)):
        time.sleep(1)
    assert rings("decline", "500", "h999", timeout=30) == "Ring 500 is dissolved: h999 declined.\n"
    report = commit.stdout.read()
assert commit.returncode == 3
assert report.count("is complete") == 499 and report.endswith("Ring 500 is dissolved: h999 declined.\n")
assert tenants(server)["M999"] == "h999"
