"""A store, and folders that the built program syncs with it, for the scripts here."""
import contextlib
import os
import shutil
import subprocess
import threading
from pathlib import Path

import dav_server


class Computer:
    """A new, empty folder. `command` syncs it with the store."""

    def __init__(self, name, server):
        self.folder = Path(name)
        self.folder.mkdir()
        self.command = [os.environ["PROGRAM"], name, f"http://127.0.0.1:{server.server_port}"]

    def run(self, *options):
        return subprocess.run([*self.command, *options], capture_output=True, text=True)

    def sync(self, *options, exit_code=0):
        """Returns the lines that the run printed."""
        run = self.run(*options)
        assert run.returncode == exit_code, run.stdout + run.stderr
        return run.stdout.splitlines()


def write(path, content):
    Path(path).parent.mkdir(parents=True, exist_ok=True)
    Path(path).write_bytes(content.encode() if isinstance(content, str) else content)


def start_store():
    """Serves a new, empty folder named "store", until it's shut down or the script ends."""
    os.mkdir("store")
    server = dav_server.Server("store", 0)
    threading.Thread(target=server.serve_forever, daemon=True).start()
    return server


@contextlib.contextmanager
def synced(files):
    """Gives a computer and the store's folder, in sync, with these files and a few others."""
    with start_store() as server:
        here = Computer("here", server)
        for name, content in {"x": b"x", "y": b"y", "z": b"z", **files}.items():
            write(here.folder / name, content)
        here.sync()
        yield here, Path("store")
        server.shutdown()
    for folder in ["here", "store"]:
        shutil.rmtree(folder)
