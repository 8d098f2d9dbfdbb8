// Edits, renames and disagreements between two computers, when nothing goes wrong.
import server/scenarios { CommandResult, Peers, main_host, read_file_bytes, write_file }
import ../fake_store { FakeStore }
import ./helpers {
  by_hand, contents, expect_everywhere, files_in, stored, sync_folder, synced, vary_case_rules,
  with_synced,
}

with scenarios, Peers = FakeStore {}

test "a first sync merges the two sides, and a second does nothing" {
  with_synced("", () => {
    write_file("one/a", "mine")
    by_hand(machine => machine.make_folders("one/empty"))
    Peers.put("d/b", "theirs")

    expect sync_folder("one") == CommandResult {
      stdout: """
        create    empty/ (in the store)
        create    d/ (here)
        upload    a (added)
        download  d/b (added)
        1 uploaded, 1 downloaded, 0 moved, 0 deleted, 0 conflict copies.

        """,
    }

    Peers.requests.clear()
    expect sync_folder("one") == CommandResult { stdout: "Nothing was changed.\n" }
    expect Peers.requests.all(request => request.starts_with("PROPFIND"))

    _ = synced("two")
    expect_everywhere("a=mine d/ d/b=theirs empty/")
  })
}

test "edits, additions and deletions reach the other computer" {
  with_synced("a=1 b=2 c=3 d/e=4", () => {
    write_file("one/a", "edited")
    write_file("one/new", "")
    by_hand(machine => machine.remove_tree("one/d"))

    expect synced("one") == [
      "delete d/ (in the store)",
      "delete d/e (in the store)",
      "upload a (edited)",
      "upload new (added)",
    ]
    expect synced("two")
      == ["delete d/ (here)", "delete d/e (here)", "download a (edited)", "download new (added)"]
    expect_everywhere("a=edited b=2 c=3 new=")
  })
}

// ## Renames and disagreements

test "a rename moves the file on the other side, and transfers nothing" {
  with_synced("a=1 b=2", () => {
    by_hand(machine => machine.rename("one/a", "one/renamed"))
    expect synced("one") == ["move a -> renamed (in the store)"]
    expect synced("two") == ["move a -> renamed (here)"]
    expect synced("one").is_empty()
    expect not Peers.requests.any(
      request => request.starts_with("GET") or request.starts_with("PUT")
    )
    expect_everywhere("b=2 renamed=1")
  })
}

test "where an ETag can't show a rename, the contents do" {
  Peers.has_hash_etags = false
  with_synced("a=1", () => {
    Peers.move("a", "b")
    expect synced("one") == ["download b (only to compare)", "move a -> b (here)"]
  })
}

test "a file that's renamed on one computer and edited on the other gets both changes" {
  with_synced("a=1", () => {
    by_hand(machine => machine.rename("one/a", "one/b"))
    write_file("two/a", "edited")
    for folder in each(["one", "two", "one"], ["two", "one", "two"]) { _ = synced(folder) }
    expect_everywhere("b=edited")
  })
}

test "when both computers changed a file, both versions survive byte for byte" {
  with_synced("photo.raw=1", () => {
    first: List<u8> = [0xff, 0, '\r', '\n']
    second = List.filled_by(200_000, index => u8(index % 251))
    write_file("one/photo.raw", first)
    write_file("two/photo.raw", second)

    _ = synced("one")
    copy_name = "photo (conflict 2027-03-01).raw"
    expect synced("two") == [
      "conflict photo.raw -> {copy_name} (both sides changed it, and this is the version from here)",
      "download photo.raw (added)",
      "upload {copy_name} (added)",
    ]
    _ = synced("one")

    for folder in ["one", "two"] {
      expect read_file_bytes("{folder}/photo.raw") == first
      expect read_file_bytes("{folder}/{copy_name}") == second
    }
  })
}

test "an edit beats a deletion, whichever is synced first" {
  with_synced("a=1 b=2", () => {
    write_file("one/a", "edited")
    by_hand(machine => machine.remove("two/a"))
    if each(true, false) {
      _ = synced("one")
      expect synced("two") == ["download a (edited, which beats its deletion here)"]
    } else {
      _ = synced("two")
      expect synced("one") == ["upload a (edited, which beats its deletion in the store)"]
      _ = synced("two")
    }

    expect_everywhere("a=edited b=2")
  })
}

test "a file that's added in a folder deleted elsewhere is kept, and the rest of the folder goes" {
  with_synced("d/e/old=1 keep=2", () => {
    write_file("one/d/new", "3")
    by_hand(machine => machine.remove_tree("two/d"))
    for folder in each(["one", "two", "one"], ["two", "one", "two"]) { _ = synced(folder) }
    expect_everywhere("d/ d/new=3 keep=2")
  })
}

test "a file and a folder with one name are both kept" {
  with_synced("", () => {
    write_file("one/a", "file")
    write_file("two/a/b", "inside")
    for folder in each(["one", "two", "one"], ["two", "one", "two"]) { _ = synced(folder) }
    expect_everywhere("a (conflict 2027-03-01)=file a/ a/b=inside")
  })
}

test "different files whose names differ only in case are both kept, on any disk and store" {
  with_synced("", () => {
    vary_case_rules()
    write_file("one/Notes", "1")
    write_file("two/notes", "2")
    for folder in ["one", "two", "one"] { _ = synced(folder) }
    expect_everywhere("Notes (conflict 2027-03-01)=2 Notes=1")
  })
}

test "a change of case reaches the other computer, on any disk and store" {
  with_synced("docs/a=1 docs/b=2", () => {
    by_hand(machine => {
      machine.rename("one/docs/a", "one/docs/A")
      machine.rename("one/docs", "one/Docs")
    })

    write_file("two/docs/b", "edited")
    vary_case_rules()
    for folder in ["one", "two", "one"] { _ = synced(folder, "--max-delete 0") }
    expect_everywhere("Docs/ Docs/A=1 Docs/b=edited")
  })
}

test "two names in the store that differ only in case both fit on a disk that ignores it" {
  with_synced("a=1", () => {
    main_host().edit_disk(machine => machine.ignores_case = true)
    Peers.put("A", "2")
    expect synced("one") == [
      "conflict A -> A (conflict 2027-03-01) (another name in the store differs only in case)",
      "download A (conflict 2027-03-01) (added)",
    ]
    expect contents("one") == "A (conflict 2027-03-01)=2 a=1" and stored() == contents("one")
  })
}

test "names with any characters arrive as they are" {
  with_synced("", () => {
    for name in [
      "a b", "100%", "%41", "q?#&+;", "日本語", "<'\">", "a\\b", "line\nbreak", " x ", "...",
    ] {
      write_file("one/{name}/{name}", name)
    }

    for folder in ["one", "two"] { _ = synced(folder) }
    expect_everywhere(contents("one"))

    for path in files_in("one").keys() {
      by_hand(machine => machine.rename("one/{path}", "one/{path}2"))
    }

    for folder in ["one", "two"] { _ = synced(folder, "--max-delete 0") }
    expect_everywhere(contents("one"))
  })
}

test "a name that some servers would take for .. is refused, and holds up nothing else" {
  with_synced("", () => {
    name = each("..;a", "a\\..\\b")
    for file in [name, "plain"] { write_file("one/{file}", "1") }

    outcome = sync_folder("one")
    expect outcome.exit_code == 1 and stored() == "plain=1"
    expect outcome.stderr.lines()[0] == "failed    upload {name}: its name can't be put in a URL"
  })
}

test "a rename to a name that some servers would take for .. is refused, and never sent" {
  with_synced("a=1", () => {
    name = each("..;a", "..\\a")
    by_hand(machine => machine.rename("one/a", "one/{name}"))

    outcome = sync_folder("one")
    expect outcome.stderr.lines()[0] == "failed    move a: its name can't be put in a URL"
    expect outcome.exit_code == 1 and stored() == "a=1" and Peers.count("MOVE") == 0
  })
}
