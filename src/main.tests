// These tests run the real main on a simulated machine, against a fake store. The folders "one" and
// "two" stand for two computers, and each test begins on 2027-03-01.
import server/scenarios {
  CommandResult, Peers, main_host, peer_address, read_file, run_command, write_file,
}
import ./fake_store { FakeStore }

with scenarios, Peers = FakeStore {}

fn url() -> Text { "{peer_address("store")}/dav" }

fn sync_folder(folder: Str, options: Str = "") -> CommandResult {
  run_command("{folder} {url()} {options}")
}

// Runs a sync that has to succeed, and returns the lines that it printed before its summary,
// sorted.
fn synced(folder: Str, options: Str = "") -> List<Text> {
  outcome = sync_folder(folder, options)
  expect outcome.stderr == "" and outcome.exit_code == 0
  lines = outcome.stdout.lines()
  lines[..lines.size - 1].map(line => line.words().list().join(" ")).sorted()
}

// Does what a user would do in a folder.
fn by_hand(work: fn(io.Folder) fails io.Error) {
  main_host().run_function(() => work(io.Folder.open_to_edit(".")) catch e { panic("{e}") })
}

// Lists a folder as in "a=text d/ d/b=text".
fn contents(folder: Str) -> Text {
  var entries = List<Text>()
  by_hand(machine => {
    top = machine.subfolder(folder)
    for entry in top.walk("", path => path != ".foldersync") {
      if entry.stat.kind is :file {
        entries.push("{entry.name}={top.read(entry.name).utf8_lossy()}")
      }

      if entry.stat.kind is :folder and entry.name != ".foldersync" {
        entries.push("{entry.name}/")
      }
    }
  })

  entries.sorted().join(" ")
}

fn stored() -> Text {
  files = Peers.files.map((path, file) => "{path}={file.bytes.utf8_lossy()}")
  folders = Peers.folders.keys().filter(path => path != "").map(path => "{path}/")
  (files + folders).sorted().join(" ")
}

fn expect_everywhere(expected: Str) {
  expect contents("one") == expected and stored() == expected and contents("two") == expected
}

// Starts with the files, written as in "a=text d/b=text", synced between both folders and the
// store.
fn with_synced(files: Str, story: fn()) {
  scenarios.run(main, autostart: false, () => {
    by_hand(machine => for folder in ["one", "two"] { machine.make_folders(folder) })
    for file in files.words() {
      (path, text) = file.cut('=')
      write_file("one/{path}", text else "")
    }

    for folder in ["one", "two"] { _ = synced(folder) }
    Peers.requests.clear()
    story()
  })
}

test "a first sync merges the two sides, and a second does nothing" {
  with_synced("", () => {
    write_file("one/a", "mine")
    by_hand(machine => machine.make_folders("one/empty"))
    Peers.put("d/b", "theirs")

    expect sync_folder("one") == CommandResult {
      stdout: """
        create    d/ (here)
        create    empty/ (in the store)
        upload    a (added)
        download  d/b (added)
        1 uploaded, 1 downloaded, 0 moved, 0 deleted, 0 conflict copies.

        """,
    }

    Peers.requests.clear()
    expect sync_folder("one") == CommandResult { stdout: "Nothing was changed.\n" }
    expect Peers.requests.all(request => request.starts_with("PROPFIND"))

    _ = synced("two")
    expect_everywhere("a=mine d/ d/b=theirs empty/")
  })
}

test "edits, additions and deletions reach the other computer" {
  with_synced("a=1 b=2 c=3 d/e=4", () => {
    write_file("one/a", "edited")
    write_file("one/new", "")
    by_hand(machine => machine.remove_tree("one/d"))

    expect synced("one") == [
      "delete d/ (in the store)",
      "delete d/e (in the store)",
      "upload a (edited)",
      "upload new (added)",
    ]
    expect synced("two")
      == ["delete d/ (here)", "delete d/e (here)", "download a (edited)", "download new (added)"]
    expect_everywhere("a=edited b=2 c=3 new=")
  })
}

// ## The limit on deletions

test "a run that would delete too much changes nothing, not even by its harmless steps" {
  with_synced("a=1 b=2 c=3 d=4 e=5", () => {
    by_hand(machine => for name in ["a", "b"] { machine.remove("one/{name}") })
    write_file("one/mine", "6")
    Peers.remove("c")
    Peers.put("theirs", "7")
    before = (contents("one"), stored(), read_file("one/.foldersync/record.json"))

    expect sync_folder("one") == CommandResult {
      exit_code: 3,
      stdout: """
        withheld  delete a (in the store)
        withheld  delete b (in the store)
        withheld  delete c (here)

        """,
      stderr: "foldersync: nothing was changed, because this run would delete 3 of 5 files, which is "
        + "over 50%. If that's right, run it with a higher --max-delete\n",
    }

    expect sync_folder("one", "--max-delete 59").exit_code == 3
    expect (contents("one"), stored(), read_file("one/.foldersync/record.json")) == before

    _ = synced("one", "--max-delete 60")
    expect contents("one") == "d=4 e=5 mine=6 theirs=7" and stored() == contents("one")
  })
}

test "a store that has been emptied doesn't empty the folder" {
  with_synced("a=1 d/b=2", () => {
    for path in ["a", "d"] { Peers.remove(path) }
    expect sync_folder("one", "--max-delete 99").exit_code == 3
    expect contents("one") == "a=1 d/ d/b=2"
  })
}

test "renames aren't deletions" {
  with_synced("d/a=1 d/b=2", () => {
    by_hand(machine => machine.rename("one/d", "one/e"))
    for folder in ["one", "two"] { _ = synced(folder, "--max-delete 0") }
    expect_everywhere("e/ e/a=1 e/b=2")
  })
}
