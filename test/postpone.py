#!/usr/bin/env python3
# Kills the built program once the sample's chain has a hold, postpones it, and commits it again.
from harness import give_consents, kill_commit, open_sample_office, rings, tenants

server = open_sample_office()
before = tenants(server)

rings("propose")
give_consents(3, "gruber", "huber")

kill_commit(server, when=lambda _: True)
assert rings("postpone", "3", "2999-06-01").startswith("Ring 3 awaits consent")
assert rings("commit", exit_code=4).count("consent awaited") == 2
assert not any(register.holds for register in server.registers.values())
give_consents(3, "gruber", "huber")

days_held = set()
server.before_reply = lambda _: days_held.update(
    hold["moving_day"] for register in server.registers.values() for hold in register.holds.values()
)
assert rings("commit").startswith("Ring 3 is complete. Everyone moves on 2999-06-01.")
assert days_held == {"2999-06-01"}
assert tenants(server) == {**before, "E1": "gruber", "M5": "huber", "C3": None}
