#!/usr/bin/env python3
# Runs the built program while another has a file open, which only Linux can tell it.
import contextlib
import itertools
import mmap
import os
import shutil
import signal
import subprocess
import sys
import time
from pathlib import Path

sys.dont_write_bytecode = True
from harness import synced


def contents(folder):
    return {path.name: path.read_bytes() for path in folder.rglob("*") if path.is_file()}


def is_reading(run, path):
    """Whether the run has the file open, and has read a megabyte."""
    with contextlib.suppress(FileNotFoundError):
        process = Path(f"/proc/{run.pid}")
        has_read = int((process / "io").read_text().split()[1]) > 1 << 20
        return has_read and any(link.samefile(path) for link in (process / "fd").iterdir())


# A file that's opened while the run is reading it isn't deleted.
with synced({"db": bytes(300 << 20)}) as (here, store):
    db = here.folder / "db"
    time.sleep(3)
    here.sync()  # Now it has a stamp, so the next run only reads it to delete it.
    (store / "db").unlink()
    with subprocess.Popen(here.command, stdout=subprocess.DEVNULL, stderr=subprocess.PIPE, text=True) as run:
        while not is_reading(run, db):
            assert run.poll() is None
        run.send_signal(signal.SIGSTOP)
        with db.open("r+b") as file:
            run.send_signal(signal.SIGCONT)
            assert "failed    delete db: it's busy\n" in run.stderr.read() and run.wait() == 1
            file.write(b"my work")
    assert here.sync()[0].startswith("upload    db (")
    with (store / "db").open("rb") as file:
        assert file.read(7) == b"my work"


def check_map(here, store, is_edited_there):
    """Only the first store to a mapped page moves a file's times, until the page is written back."""
    with (here.folder / "n").open("r+b") as file, mmap.mmap(file.fileno(), 0) as mapped:
        mapped[0] = ord("a")
        time.sleep(3)
        here.sync()
        mapped[:] = b"edit"
        mapped.flush()
    if is_edited_there:
        (store / "n").write_bytes(b"bbbb")
    first_line = here.sync()[0]
    assert first_line.startswith("conflict  n -> " if is_edited_there else "upload    n (edited)"), first_line
    assert b"edit" in contents(store).values()
    assert (b"bbbb" in contents(here.folder).values()) == is_edited_there


for is_edited_there in [False, True]:
    with synced({"n": b"aaaa"}) as (here, store):
        check_map(here, store, is_edited_there)


def give_away(here, name):
    """Makes a file another user's. Root with no capabilities is like an ordinary user."""
    os.chown(here.folder / name, 4321, -1)
    os.chmod(here.folder / name, 0o666)
    here.command = ["setpriv", "--bounding-set=-all", "--inh-caps=-all", *here.command]


if os.geteuid() != 0 or not shutil.which("setpriv"):
    Path(os.environ["SKIP_FILE"]).write_text("Another user's files need root and setpriv.")
    sys.exit()

# What's written to another user's file before the next run survives. If nothing is, there's no copy.
for is_deleted, is_written in itertools.product([False, True], repeat=2):
    with synced({"log": b"v1"}) as (here, store):
        give_away(here, "log")
        with (here.folder / "log").open("ab") as file:
            (store / "log").unlink() if is_deleted else (store / "log").write_bytes(b"v2")
            assert here.sync()[0] == ("delete    log (here)" if is_deleted else "download  log (edited)")
            file.write(b" my new work" if is_written else b"")
        if is_written:
            assert here.sync(exit_code=1)[0].startswith("conflict  log (conflict ")
            here.sync()
            assert b"v1 my new work" in contents(store).values()
        else:
            assert here.sync() == ["Nothing was changed."]
            assert b"v1" not in contents(here.folder).values()
        assert contents(store).items() <= contents(here.folder).items()
        assert contents(here.folder).get("log") == (None if is_deleted else b"v2")

# If that file's folder is gone by then, what was written to it turns up at the top.
with synced({"d/log": b"v1"}) as (here, store):
    give_away(here, "d/log")
    here.command += ["--computer", "laptop"]
    with (here.folder / "d/log").open("ab") as file:
        shutil.rmtree(store / "d")
        assert here.sync()[:2] == ["delete    d/log (here)", "delete    d/ (here)"]
        file.write(b" my new work")
    first_line = here.sync(exit_code=1)[0]
    [copy] = here.folder.glob("recovered (conflict ????-??-?? from laptop)")
    assert first_line == f"conflict  {copy.name} (a version that was saved during a run)"
    assert here.sync()[0] == f"upload    {copy.name} (added)"
    assert (store / copy.name).read_bytes() == b"v1 my new work"

# A map is noticed in another user's file too, unless the disk is in memory, as README.md says.
if subprocess.check_output(["stat", "-f", "-c", "%T", "."]) != b"tmpfs\n":
    with synced({"n": b"aaaa"}) as (here, store):
        give_away(here, "n")
        check_map(here, store, is_edited_there=False)
