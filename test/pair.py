"""A folder and a store that the built program syncs, for the scripts here."""
import contextlib
import os
import shutil
import subprocess
import threading
from pathlib import Path

import dav_server


class Pair:
    def __init__(self, server):
        self.here, self.store, self.server = Path("here"), Path("store"), server
        self.command = [os.environ["PROGRAM"], "here", f"http://127.0.0.1:{server.server_port}"]

    def sync(self, *options, exit_code=0):
        """Returns the lines that the run printed."""
        run = subprocess.run([*self.command, *options], capture_output=True, text=True)
        assert run.returncode == exit_code, run.stdout + run.stderr
        return run.stdout.splitlines()


@contextlib.contextmanager
def synced(files):
    """Starts in sync, with these files and a few others."""
    for folder in ["here", "store"]:
        os.mkdir(folder)
    for name, content in {"x": b"x", "y": b"y", "z": b"z", **files}.items():
        Path("here", name).parent.mkdir(parents=True, exist_ok=True)
        Path("here", name).write_bytes(content)
    with dav_server.Server("store", 0) as server:
        threading.Thread(target=server.serve_forever, daemon=True).start()
        pair = Pair(server)
        pair.sync()
        yield pair
        server.shutdown()
    for folder in ["here", "store"]:
        shutil.rmtree(folder)
