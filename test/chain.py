#!/usr/bin/env python3
# Kills the built program at each confirmation of the sample's chain, and has the next run go on.
import os
import shutil
import subprocess

from harness import EXAMPLE, rings, start_registers, tenants

for name in ["rules.json", "applications.csv", "empty_homes.csv"]:
    shutil.copy(EXAMPLE / name, name)
server = start_registers()
expected = tenants(server)

assert rings("propose").endswith("  cooperative C3 is left empty\n")
for household in ["gruber", "huber"]:
    rings("consent", "3", household)


def kill_at_new_confirmation(_):
    if tenants(server) != expected:
        doomed.kill()
        doomed.wait()


server.before_reply = kill_at_new_confirmation
server.handle_error = lambda *_: None  # The reply has nowhere to go.
for home, tenant in [("E1", "gruber"), ("M5", "huber"), ("C3", None)]:
    doomed = subprocess.Popen([os.environ["PROGRAM"], "commit"])
    assert doomed.wait(60) == -9
    expected[home] = tenant
    assert tenants(server) == expected

assert rings("commit").startswith("Ring 3 is complete.")
assert tenants(server) == expected
assert "municipal E1 is left out: it was let from" in rings("check")

# An office that has lost its record offers E1 again, and the register refuses.
shutil.rmtree("records")
rings("propose")
for household in ["gruber", "huber"]:
    rings("consent", "3", household)
assert rings("commit", exit_code=3) == "Ring 3 is dissolved: the municipal register refused E1 (it has a tenant).\n"
assert tenants(server) == expected
