"""What the scripts share. Each runs in an empty folder, with the built program in PROGRAM."""
import os
import pathlib
import shutil
import subprocess
import sys

EXAMPLE = pathlib.Path(__file__).resolve().parent.parent / "example"
sys.dont_write_bytecode = True
sys.path.insert(0, str(EXAMPLE))
import registers


def copy_example(*names):
    for name in names:
        shutil.copy(EXAMPLE / name, name)


def open_sample_office(has_list=True):
    """Copies the sample's files here, and returns the registers that have its tenants."""
    copy_example("rules.json", "applications.csv")
    if has_list:
        copy_example("empty_homes.csv")
    return start_registers()


def start_registers():
    server = registers.start(int(os.environ["PORT"]))
    for name in server.registers:
        os.environ[f"{name.upper()}_URL"] = f"http://127.0.0.1:{server.server_port}/{name}"
        os.environ[f"{name.upper()}_TOKEN"] = "placeholder"
    return server


def tenants(server):
    return {home: tenant for each in server.registers.values() for home, tenant in each.tenants.items()}


def rings(*arguments, exit_code=0, timeout=None):
    run = subprocess.run([os.environ["PROGRAM"], *arguments], capture_output=True, text=True, timeout=timeout)
    assert run.returncode == exit_code, run
    return run.stdout


def start_rings(*arguments, **options):
    return subprocess.Popen([os.environ["PROGRAM"], *arguments], **options)


def give_consents(ring, *households):
    for household in households:
        rings("consent", str(ring), household)


def kill_commit(server, when):
    """Runs commit, and kills it once a register has acted on a call and `when(reply)` is true."""

    def kill(reply):
        if when(reply):
            commit.kill()
            commit.wait()

    server.before_reply = kill
    server.handle_error = lambda *_: None  # The reply has nowhere to go.
    commit = start_rings("commit")
    assert commit.wait(60) == -9
    server.before_reply = lambda reply: None
