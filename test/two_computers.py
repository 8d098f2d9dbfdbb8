#!/usr/bin/env python3
# Runs the built program over a real socket and disk, with many files and a large one. To measure
# more, set FILES and MEGABYTES.
import filecmp
import http.client
import os
import shutil
import signal
import subprocess
import sys
import threading
import time
from pathlib import Path

sys.dont_write_bytecode = True
from harness import Computer, start_store, write

files = int(os.environ.get("FILES", 1000))
megabytes = int(os.environ.get("MEGABYTES", 64))

server = start_store()
computers = {name: Computer(name, server) for name in ["one", "two"]}


def sync(folder, *options, exit_code=0):
    """Returns the last line that the run printed."""
    server.methods.clear()
    start = time.monotonic()
    summary = computers[folder].sync(*options, exit_code=exit_code)[-1]
    print(f"{time.monotonic() - start:6.2f} s  {folder}: {summary}", flush=True)
    return summary


def interrupt_sync(folder, lines):
    """Presses Ctrl-C after that many lines, and waits for the store to finish what it was sent."""
    command = [*computers[folder].command, "--max-delete", "100"]
    with subprocess.Popen(command, stdout=subprocess.PIPE) as run:
        for _ in range(lines):
            run.stdout.readline()
        run.send_signal(signal.SIGINT)
    # The store takes connections in order, so after this one, each earlier one has its thread.
    probe = http.client.HTTPConnection("127.0.0.1", server.server_port)
    probe.request("HEAD", "/edited")
    probe.getresponse()
    probe.close()
    while threading.active_count() > 2:
        time.sleep(0.01)


def paths(folder):
    found = (path.relative_to(folder) for path in Path(folder).rglob("*"))
    return sorted(path for path in found if path.parts[0] != ".foldersync")


def expect_same(first, second):
    assert paths(first) == paths(second)
    for path in paths(first):
        assert (first / path).is_dir() or filecmp.cmp(first / path, second / path, shallow=False), path


for number in range(files):
    write(f"one/many/{number // 100}/é {number}.txt", f"file {number}")
for name in ["both", "edited", "old/inside", "Case"]:
    write(f"one/{name}", name)
with open("one/large", "wb") as large:
    for _ in range(megabytes):
        large.write(os.urandom(1 << 20))

total = files + 5
assert sync("one") == f"{total} uploaded, 0 downloaded, 0 moved, 0 deleted, 0 conflict copies."
assert sync("two") == f"0 uploaded, {total} downloaded, 0 moved, 0 deleted, 0 conflict copies."
expect_same("one", "two")
assert sync("one") == "Nothing was changed." and set(server.methods) == {"PROPFIND"}

# Renames transfer nothing.
os.rename("one/many", "one/renamed")
os.rename("one/large", "one/renamed/large")
for folder in ["one", "two"]:
    assert sync(folder) == f"0 uploaded, 0 downloaded, {files + 1} moved, 0 deleted, 0 conflict copies."
    assert not {"GET", "PUT"} & set(server.methods)

# The two computers disagree in each of the spec's ways.
write("one/both", "first")
write("two/both", "second")
os.remove("one/edited")
write("two/edited", "kept")
shutil.rmtree("one/old")
write("two/old/added", "kept too")
write("two/case", "twin")
for folder in ["one", "two", "one"]:
    sync(folder)
expect_same("one", "two")
expect_same("one", "store")
texts = {str(path): Path("one", path).read_text() for path in paths("one")
         if path.parts[0] != "renamed" and Path("one", path).is_file()}
assert sorted(texts.values()) == ["Case", "first", "kept", "kept too", "second", "twin"], texts

# A folder that's put back after Ctrl-C is uploaded again.
os.rename("one/renamed", "trash")
interrupt_sync("one", lines=12)
os.rename("trash", "one/renamed")
for folder in ["one", "two"]:
    assert sync(folder).endswith(("0 deleted, 0 conflict copies.", "Nothing was changed."))
    expect_same(folder, "store")
assert len(list(Path("two/renamed").rglob("*.txt"))) == files

# A long list costs an idle run no download, and clearing a folder that it ignores deletes nothing.
patterns = "".join(f"*.tmp{number}\n/renamed/**/é*{number}.bak\n" for number in range(100))
write("one/.foldersyncignore", patterns)
for folder in ["one", "two"]:
    sync(folder)
assert sync("one") == "Nothing was changed." and set(server.methods) == {"PROPFIND"}
write("one/.foldersyncignore", patterns + "renamed/")
shutil.rmtree("one/renamed")
assert sync("one") == "1 uploaded, 0 downloaded, 0 moved, 0 deleted, 0 conflict copies."
assert sync("two") == "0 uploaded, 1 downloaded, 0 moved, 0 deleted, 0 conflict copies."
assert server.methods.count("PROPFIND") == 2
expect_same("two", "store")

# Once the list is gone, the folder comes back.
os.remove("one/.foldersyncignore")
for folder in ["one", "two"]:
    assert sync(folder) == "0 uploaded, 0 downloaded, 0 moved, 1 deleted, 0 conflict copies."
assert sync("one") == f"0 uploaded, {files + 1} downloaded, 0 moved, 0 deleted, 0 conflict copies."
assert sync("two") == "Nothing was changed."
expect_same("one", "two")

# A list that's a named pipe is refused, and not waited for.
os.mkfifo("one/.foldersyncignore")
refused = computers["one"].run()
assert refused.returncode == 2 and ".foldersyncignore" in refused.stderr
os.remove("one/.foldersyncignore")

# Deleting nearly everything needs the user's word.
shutil.rmtree("one/renamed")
sync("one", exit_code=3)
expect_same("two", "store")
for folder in ["one", "two"]:
    assert sync(folder, "--max-delete", "100") == f"0 uploaded, 0 downloaded, 0 moved, {files + 1} deleted, 0 conflict copies."
expect_same("one", "two")

# The longest name for a computer fits in the longest name for a file, on a real disk.
computer = "Büro PC #2 (100%) & pc.lan".ljust(39, "x")
names = [str(number).ljust(251, "n") + ".txt" for number in range(files // 10)]
for folder in ["one", "two"]:
    for name in names:
        write(f"{folder}/clash/{name}", folder)
for folder in ["one", "two", "one"]:
    sync(folder, "--computer", computer if folder == "two" else "laptop")
expect_same("one", "two")
copies = list(Path("one/clash").glob("* (conflict *"))
assert len(copies) == len(names)
for path in copies:
    assert path.name.endswith(f" from {computer}).txt") and len(path.name.encode()) == 255
    assert path.read_text() == "two"

for bad in [computer + "x", b"caf\xe9"]:
    refused = computers["one"].run("--computer", bad)
    assert refused.returncode == 2 and "--computer" in refused.stderr
