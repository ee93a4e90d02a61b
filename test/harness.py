"""What the scripts share. Each runs in an empty folder, with the built program in PROGRAM."""
import os
import pathlib
import subprocess
import sys

EXAMPLE = pathlib.Path(__file__).resolve().parent.parent / "example"
sys.dont_write_bytecode = True
sys.path.insert(0, str(EXAMPLE))
import registers


def start_registers():
    server = registers.start(int(os.environ["PORT"]))
    for name in server.registers:
        os.environ[f"{name.upper()}_URL"] = f"http://127.0.0.1:{server.server_port}/{name}"
        os.environ[f"{name.upper()}_TOKEN"] = "placeholder"
    return server


def tenants(server):
    return {home: tenant for each in server.registers.values() for home, tenant in each.tenants.items()}


def rings(*arguments, exit_code=0, timeout=None):
    run = subprocess.run([os.environ["PROGRAM"], *arguments], capture_output=True, text=True, timeout=timeout)
    assert run.returncode == exit_code, run
    return run.stdout
