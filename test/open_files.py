#!/usr/bin/env python3
# Runs the built program while another has a file open, which only Linux can tell it.
import contextlib
import itertools
import mmap
import os
import shutil
import signal
import subprocess
import sys
import time
from pathlib import Path

sys.dont_write_bytecode = True
from pair import synced


def contents(folder):
    return {path.name: path.read_bytes() for path in folder.rglob("*") if path.is_file()}


def is_reading(run, path):
    """Whether the run has the file open, and has read a megabyte."""
    with contextlib.suppress(FileNotFoundError):
        process = Path(f"/proc/{run.pid}")
        has_read = int((process / "io").read_text().split()[1]) > 1 << 20
        return has_read and any(link.samefile(path) for link in (process / "fd").iterdir())


# A file that's opened while the run is reading it isn't deleted.
with synced({"db": bytes(300 << 20)}) as pair:
    db = pair.here / "db"
    time.sleep(3)
    pair.sync()  # Now it has a stamp, so the next run only reads it to delete it.
    (pair.store / "db").unlink()
    with subprocess.Popen(pair.command, stdout=subprocess.DEVNULL, stderr=subprocess.PIPE, text=True) as run:
        while not is_reading(run, db):
            assert run.poll() is None
        run.send_signal(signal.SIGSTOP)
        with db.open("r+b") as file:
            run.send_signal(signal.SIGCONT)
            assert "failed    delete db: it's busy\n" in run.stderr.read() and run.wait() == 1
            file.write(b"my work")
    assert pair.sync()[0].startswith("upload    db (")
    with (pair.store / "db").open("rb") as file:
        assert file.read(7) == b"my work"


def check_map(pair, is_edited_there):
    """Only the first store to a mapped page moves a file's times, until the page is written back."""
    with (pair.here / "n").open("r+b") as file, mmap.mmap(file.fileno(), 0) as mapped:
        mapped[0] = ord("a")
        time.sleep(3)
        pair.sync()
        mapped[:] = b"edit"
        mapped.flush()
    if is_edited_there:
        (pair.store / "n").write_bytes(b"bbbb")
    first_line = pair.sync()[0]
    assert first_line.startswith("conflict  n -> " if is_edited_there else "upload    n (edited)"), first_line
    assert b"edit" in contents(pair.store).values()
    assert (b"bbbb" in contents(pair.here).values()) == is_edited_there


for is_edited_there in [False, True]:
    with synced({"n": b"aaaa"}) as pair:
        check_map(pair, is_edited_there)


def give_away(pair, name):
    """Makes a file another user's. Root with no capabilities is like an ordinary user."""
    os.chown(pair.here / name, 4321, -1)
    os.chmod(pair.here / name, 0o666)
    pair.command = ["setpriv", "--bounding-set=-all", "--inh-caps=-all", *pair.command]


if os.geteuid() != 0 or not shutil.which("setpriv"):
    Path(os.environ["SKIP_FILE"]).write_text("Another user's files need root and setpriv.")
    sys.exit()

# What's written to another user's file before the next run survives. If nothing is, there's no copy.
for is_deleted, is_written in itertools.product([False, True], repeat=2):
    with synced({"log": b"v1"}) as pair:
        give_away(pair, "log")
        with (pair.here / "log").open("ab") as file:
            (pair.store / "log").unlink() if is_deleted else (pair.store / "log").write_bytes(b"v2")
            assert pair.sync()[0] == ("delete    log (here)" if is_deleted else "download  log (edited)")
            file.write(b" my new work" if is_written else b"")
        if is_written:
            assert pair.sync(exit_code=1)[0].startswith("conflict  log (conflict ")
            pair.sync()
            assert b"v1 my new work" in contents(pair.store).values()
        else:
            assert pair.sync() == ["Nothing was changed."]
            assert b"v1" not in contents(pair.here).values()
        assert contents(pair.store).items() <= contents(pair.here).items()
        assert contents(pair.here).get("log") == (None if is_deleted else b"v2")

# A map is noticed in another user's file too, unless the disk is in memory, as README.md says.
if subprocess.check_output(["stat", "-f", "-c", "%T", "."]) != b"tmpfs\n":
    with synced({"n": b"aaaa"}) as pair:
        give_away(pair, "n")
        check_map(pair, is_edited_there=False)
