#!/usr/bin/env python3
# Withdraws from ring 2 while the built program is on ring 1, with the system's own locks.
import fcntl
import os
import shutil
import subprocess
import time

from harness import EXAMPLE, rings, start_registers, tenants

for name in ["rules.json", "applications.csv"]:
    shutil.copy(EXAMPLE / name, name)
server = start_registers()
before = tenants(server)

rings("propose")
for ring, household in [(1, "aigner"), (1, "berger"), (1, "celik"), (2, "dvorak"), (2, "eder")]:
    rings("consent", str(ring), household)


def is_anyone_waiting():
    folder = os.open("records/waiting", os.O_RDONLY)
    try:
        fcntl.flock(folder, fcntl.LOCK_EX | fcntl.LOCK_NB)
        return False
    except BlockingIOError:
        return True
    finally:
        os.close(folder)


def withdraw_once(_):
    global withdrawal
    server.before_reply = lambda reply: None
    withdrawal = subprocess.Popen([os.environ["PROGRAM"], "decline", "2", "eder"])
    while withdrawal.poll() is None and not is_anyone_waiting():
        time.sleep(0.01)


server.before_reply = withdraw_once
report = rings("commit", exit_code=3)
assert withdrawal.wait(60) == 0
assert report.startswith("Ring 1 is complete.") and report.endswith("Ring 2 is dissolved: eder declined.\n")
assert tenants(server) == {**before, "C1": "aigner", "M2": "berger", "M1": "celik"}
