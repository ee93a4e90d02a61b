#!/usr/bin/env python3
# Runs each command into a pipe that's already full, so that it's stuck at whatever it prints first.
# The other clerks still have to get their turns, and nothing that it prints may be lost.
import contextlib
import os
import time

from harness import give_consents, open_sample_office, rings, start_rings

open_sample_office()


def full_pipe():
    reader, writer = os.pipe()
    os.set_blocking(writer, False)
    with contextlib.suppress(BlockingIOError):
        while True:
            os.write(writer, bytes(4096))
    os.set_blocking(writer, True)
    return reader, writer


def unread(line, expected, exit_code=0, stream="stdout"):
    reader, writer = full_pipe()
    with start_rings(*line.split(), **{stream: writer}) as stuck, open(reader) as pipe:
        os.close(writer)
        time.sleep(0.5)

        # These take the lock before they find that there's no such ring.
        for request in ["consent 9 aigner", "decline 9 aigner", "cancel 9 damp", "postpone 9 2999-06-01"]:
            rings(*request.split(), exit_code=1, timeout=20)

        assert stuck.poll() is None, line
        assert expected in pipe.read(), line
    assert stuck.returncode == exit_code, line


unread("check", "1 of 1 empty homes")
unread("find", "A chain of 2")
unread("propose", "Ring 3 awaits consent")
unread("propose", "No ring was found.")
unread("status", "Ring 3 awaits consent")
unread("commit", "No ring is ready to commit.")
unread("commit 1", "not every household has consented", 4, "stderr")
unread("commit 9", "there's no ring 9", 1, "stderr")
unread("postpone 1 2999-06-01", "to move on 2999-06-01")
unread("consent 1 aigner", "consent given")
unread("consent 1 eder", "the household isn't in it", 1, "stderr")

give_consents(1, "berger", "celik")
give_consents(2, "dvorak", "eder")
give_consents(3, "gruber", "huber")
unread("decline 3 huber", "huber declined")
unread("commit", "Ring 2 is complete.")

assert rings("propose").startswith("Ring 4 awaits consent")
unread("cancel 4 damp", "the office canceled it")
