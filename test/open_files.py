#!/usr/bin/env python3
# Runs the built program while another has a file open, which only Linux can tell it.
import contextlib
import os
import signal
import subprocess
import sys
import time
from pathlib import Path

sys.dont_write_bytecode = True
from pair import synced


def is_reading(run, path):
    """Whether the run has the file open, and has read a megabyte."""
    with contextlib.suppress(FileNotFoundError):
        process = Path(f"/proc/{run.pid}")
        has_read = int((process / "io").read_text().split()[1]) > 1 << 20
        return has_read and any(link.samefile(path) for link in (process / "fd").iterdir())


# A file that's opened while the run is reading it isn't deleted.
with synced({"db": bytes(300 << 20)}) as pair:
    db = pair.here / "db"
    time.sleep(3)
    pair.sync()  # Now it has a stamp, so the next run only reads it to delete it.
    (pair.store / "db").unlink()
    with subprocess.Popen(pair.command, stdout=subprocess.DEVNULL, stderr=subprocess.PIPE, text=True) as run:
        while not is_reading(run, db):
            assert run.poll() is None
        run.send_signal(signal.SIGSTOP)
        with db.open("r+b") as file:
            run.send_signal(signal.SIGCONT)
            assert "failed    delete db: it's busy\n" in run.stderr.read() and run.wait() == 1
            file.write(b"my work")
    assert pair.sync()[0].startswith("upload    db (")
    with (pair.store / "db").open("rb") as file:
        assert file.read(7) == b"my work"
