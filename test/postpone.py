#!/usr/bin/env python3
# Kills the built program once the sample's chain has a hold, postpones it, and commits it again.
import os
import shutil
import subprocess

from harness import EXAMPLE, rings, start_registers, tenants

for name in ["rules.json", "applications.csv", "empty_homes.csv"]:
    shutil.copy(EXAMPLE / name, name)
server = start_registers()
before = tenants(server)

rings("propose")
for household in ["gruber", "huber"]:
    rings("consent", "3", household)


def kill(_):
    doomed.kill()
    doomed.wait()


server.before_reply = kill
server.handle_error = lambda *_: None  # The reply has nowhere to go.
doomed = subprocess.Popen([os.environ["PROGRAM"], "commit"])
assert doomed.wait(60) == -9
assert rings("postpone", "3", "2999-06-01").startswith("Ring 3 awaits consent")
assert rings("commit", exit_code=4).count("consent awaited") == 2
assert not any(register.holds for register in server.registers.values())
for household in ["gruber", "huber"]:
    rings("consent", "3", household)

days_held = set()
server.before_reply = lambda _: days_held.update(
    hold["moving_day"] for register in server.registers.values() for hold in register.holds.values()
)
assert rings("commit").startswith("Ring 3 is complete. Everyone moves on 2999-06-01.")
assert days_held == {"2999-06-01"}
assert tenants(server) == {**before, "E1": "gruber", "M5": "huber", "C3": None}
