#!/usr/bin/env python3
# Kills the built program between two confirmations, and has the next run finish the ring.
import os
import shutil
import subprocess

from harness import EXAMPLE, rings, start_registers, tenants

for name in ["rules.json", "applications.csv"]:
    shutil.copy(EXAMPLE / name, name)
server = start_registers()
before = tenants(server)

rings("propose")
for household in ["aigner", "berger", "celik"]:
    rings("consent", "1", household)


def kill_at_confirmation(reply):
    if reply["state"] == "confirmed":
        doomed.kill()
        doomed.wait()


server.before_reply = kill_at_confirmation
server.handle_error = lambda *_: None  # The reply has nowhere to go.
doomed = subprocess.Popen([os.environ["PROGRAM"], "commit"])
assert doomed.wait(60) == -9
assert tenants(server) == {**before, "C1": "aigner"}
assert rings("status", "1").startswith("Ring 1 is decided, and changes may have been made.")

server.before_reply = lambda reply: None
assert rings("commit").startswith("Ring 1 is complete.")
assert tenants(server) == {**before, "C1": "aigner", "M2": "berger", "M1": "celik"}

# The second ring's sheet is out of date: the register has another tenant in C2.
server.registers["cooperative"].tenants["C2"] = "gruber"
for household in ["dvorak", "eder"]:
    rings("consent", "2", household)
assert rings("commit", exit_code=3) == (
    "Ring 2 is dissolved: the cooperative register refused C2 (eder isn't the tenant).\n"
)
assert not any(each.holds for each in server.registers.values())
