#!/usr/bin/env python3
# Kills the built program between two confirmations, and has the next run finish the ring.
from harness import give_consents, kill_commit, open_sample_office, rings, tenants

server = open_sample_office(has_list=False)
before = tenants(server)

rings("propose")
give_consents(1, "aigner", "berger", "celik")

kill_commit(server, when=lambda reply: reply["state"] == "confirmed")
assert tenants(server) == {**before, "C1": "aigner"}
assert rings("status", "1").startswith("Ring 1 is decided, and changes may have been made.")

assert rings("commit").startswith("Ring 1 is complete.")
assert tenants(server) == {**before, "C1": "aigner", "M2": "berger", "M1": "celik"}

# The second ring's sheet is out of date: the register has another tenant in C2.
server.registers["cooperative"].tenants["C2"] = "gruber"
give_consents(2, "dvorak", "eder")
assert rings("commit", exit_code=3) == (
    "Ring 2 is dissolved: the cooperative register refused C2 (eder isn't the tenant).\n"
)
assert not any(each.holds for each in server.registers.values())
