#!/usr/bin/env python3
# Kills the built program at each confirmation of the sample's chain, and has the next run go on.
import shutil

from harness import give_consents, kill_commit, open_sample_office, rings, tenants

server = open_sample_office()
expected = tenants(server)

assert rings("propose").endswith("  cooperative C3 is left empty\n")
give_consents(3, "gruber", "huber")

for home, tenant in [("E1", "gruber"), ("M5", "huber"), ("C3", None)]:
    kill_commit(server, when=lambda _: tenants(server) != expected)
    expected[home] = tenant
    assert tenants(server) == expected

assert rings("commit").startswith("Ring 3 is complete.")
assert tenants(server) == expected
assert "municipal E1 is left out: it was let from" in rings("check")

# An office that has lost its record offers E1 again, and the register refuses.
shutil.rmtree("records")
rings("propose")
give_consents(3, "gruber", "huber")
assert rings("commit", exit_code=3) == "Ring 3 is dissolved: the municipal register refused E1 (it has a tenant).\n"
assert tenants(server) == expected
