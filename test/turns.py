#!/usr/bin/env python3
# Withdraws from ring 2 while the built program is on ring 1, with the system's own locks.
import fcntl
import os
import time

from harness import give_consents, open_sample_office, rings, start_rings, tenants

server = open_sample_office(has_list=False)
before = tenants(server)

rings("propose")
give_consents(1, "aigner", "berger", "celik")
give_consents(2, "dvorak", "eder")


def is_anyone_waiting():
    folder = os.open("records/waiting", os.O_RDONLY)
    try:
        fcntl.flock(folder, fcntl.LOCK_EX | fcntl.LOCK_NB)
        return False
    except BlockingIOError:
        return True
    finally:
        os.close(folder)


def withdraw_once(_):
    global withdrawal
    server.before_reply = lambda reply: None
    withdrawal = start_rings("decline", "2", "eder")
    while withdrawal.poll() is None and not is_anyone_waiting():
        time.sleep(0.01)


server.before_reply = withdraw_once
report = rings("commit", exit_code=3)
assert withdrawal.wait(60) == 0
assert report.startswith("Ring 1 is complete.") and report.endswith("Ring 2 is dissolved: eder declined.\n")
assert tenants(server) == {**before, "C1": "aigner", "M2": "berger", "M1": "celik"}
