// What an ETag can be trusted for, once its file has been renamed in the store.
import server/scenarios { CommandResult, Peers, read_file, remove_file, write_file }
import ../fake_store { FakeStore }
import ./helpers {
  by_hand, contents, count_starting, interrupted, is_stored, set_file, settle, stored, sync_folder,
  synced, with_synced,
}
import ./mistakes { Kind }

with scenarios, Peers = FakeStore {}

test "a store that gives no ETag for an upload, or a new one after a rename, only costs a download" {
  (Peers.gives_etag_for_put, Peers.keeps_etag_on_move) = (false, false)
  with_synced("a=1", () => {
    expect synced("one") == ["download a (only to compare)"]
    by_hand(machine => machine.rename("one/a", "one/b"))
    expect synced("one") == ["move a -> b (in the store)"]
    expect synced("one") == ["download b (only to compare)"]
    expect synced("one").is_empty()
  })
}

// An ETag only tells the versions of one address apart, as when a store counts the writes to each.
test "an edit is noticed even if it gets the ETag that its file had before a rename" {
  (Peers.has_hash_etags, Peers.keeps_etag_on_move) = (false, false)
  with_synced("a=1", () => {
    etag = copy Peers.files["a"].etag
    Peers.move("a", "b")
    write_file("one/a", "mine")
    _ = interrupted(0, "PUT")

    Peers.put("b", "theirs")
    Peers.files["b"].etag = etag
    settle()
    expect stored() == "b (conflict 2027-03-01)=mine b=theirs"
  })
}

test "an edit is noticed even if it gets the ETag that its file had before its folder's rename" {
  (Peers.has_hash_etags, Peers.keeps_etag_on_move) = (false, false)
  with_synced("d/a=1", () => {
    etag = copy Peers.files["d/a"].etag
    by_hand(machine => machine.rename("one/d", "one/D"))
    _ = synced("one")

    Peers.put("D/a", "theirs")
    Peers.files["D/a"].etag = etag
    _ = synced("one")
    expect contents("one") == "D/ D/a=theirs"
  })
}

test "an edit with a file's old ETag survives the rest of the run that renames its folder" {
  (Peers.has_hash_etags, Peers.keeps_etag_on_move) = (false, false)
  with_synced("d/a=1", () => {
    by_hand(machine => machine.rename("one/d", "one/D"))
    kind = each(Kind.edited, :deleted, :renamed)
    by_hand(machine => match kind {
      :deleted => machine.remove("one/D/a")
      :renamed => machine.rename("one/D/a", "one/D/b")
      else => machine.save("one/D/a", "mine")
    })

    // The other computer writes just after the folder's move, while a second one is on its way.
    by_hand(machine => machine.make_folders("one/E"))
    for folder in ["e", "E"] { Peers.folders.add(folder) }
    Peers.intrusion = ("MOVE e", "D/a", "theirs")

    // The move takes one ETag, and then the edit gets the one that the file had at first.
    etag = copy Peers.files["d/a"].etag
    Peers.writes -= 2
    expect sync_folder("one", "--max-delete 100").exit_code == 1
    expect Peers.files["D/a"].bytes == "theirs".bytes and Peers.files["D/a"].etag == etag
  })
}

test "an edit just after the run renamed its file is noticed, though it gets the old ETag" {
  (Peers.counts_each_path, Peers.keeps_etag_on_move) = (true, false)
  with_synced("a=one", () => {
    write_file("one/a", "two")
    _ = synced("one")
    expect Peers.files["a"].etag == `"2"`

    by_hand(machine => machine.rename("one/a", "one/b"))
    Peers.late_edit = ("b", 0)
    _ = synced("one")
    expect Peers.files["b"].etag == `"2"`

    is_edited_here = each(false, true)
    if is_edited_here { write_file("one/b", "mine") }
    _ = synced("one")
    expected = if is_edited_here { "b (conflict 2027-03-01)=mine b=theirs" } else { "b=theirs" }
    expect contents("one") == expected and stored() == expected
  })
}

test "if short ETags outlast a folder's rename, making sure of them only costs downloads" {
  Peers.has_hash_etags = false
  with_synced("d/a=1 d/b=2", () => {
    by_hand(machine => machine.rename("one/d", "one/D"))
    write_file("one/D/a", "edited")
    expect synced("one")
      == ["download D/a (only to compare)", "move d -> D (in the store)", "upload D/a (edited)"]
    expect synced("one") == ["download D/b (only to compare)"]
    expect synced("one").is_empty() and stored() == "D/ D/a=edited D/b=2"
  })
}

// The user renames the file at `from`, or its folders, so that it's at `to`.
table Renaming    | from: Str | to: Str {
  file            | "a"       | "b"
  to_new_folder   | "a"       | "d/a"
  case_of_file    | "a"       | "A"
  case_of_folder  | "d/a"     | "D/a"
  case_of_folders | "d/e/a"   | "D/E/a"
  case_of_both    | "d/a"     | "D/A"
  folder_and_file | "d/a"     | "D/b"
}

fn Renaming.enact(self, text: Str) {
  by_hand(machine => machine.remove_tree("one/{@from[..1]}"))
  write_file("one/{@to}", text)
}

test "a renamed file is downloaded once to compare, unless it keeps a long ETag" {
  (Peers.has_hash_etags, Peers.keeps_etag_on_move) = (each(true, false), each(true, false))
  renaming = each(Renaming.file, :to_new_folder, :case_of_file, :case_of_folder, :case_of_folders)
  with_synced("{renaming.from}=1", () => {
    renaming.enact("1")
    lines = synced("one") + synced("one")
    downloads = if Peers.has_hash_etags and Peers.keeps_etag_on_move { 0 } else { 1 }
    expect count_starting(lines, "download {renaming.to} (only to compare)") == downloads
    expect synced("one").is_empty() and Peers.count("GET") == downloads
  })
}

test "however and whenever an edit follows a run's rename, it isn't taken for the old version" {
  set_time_limit(120s)
  (Peers.counts_each_path, Peers.keeps_etag_on_move) = (true, false)
  renaming = each(Renaming.all)
  with_synced("{renaming.from}=one", () => {
    // The edit will be the second version at the new path, as this is at the old one.
    write_file("one/{renaming.from}", "two")
    _ = synced("one")

    renaming.enact(each("two", "mine"))
    Peers.late_edit = (renaming.to, each(0..=3))
    _ = sync_folder("one", "--max-delete 100")
    if Peers.late_edit.take() is not none { Peers.put(renaming.to, "theirs") }

    if each(none, "", "later") is some(text) { set_file(:local, renaming.to, text) }
    _ = synced("one", "--max-delete 100")
    expect read_file("one/{renaming.to}") == "theirs" and stored() == contents("one")
  })
}

test "a file that's renamed and edited is synced in one run, though it gets a new ETag" {
  (Peers.has_hash_etags, Peers.keeps_etag_on_move) = (each(true, false), false)
  with_synced("report.txt=1", () => {
    remove_file("one/report.txt")
    write_file("one/Report.txt", "mine")
    expect sync_folder("one") == CommandResult {
      stdout: """
        move      report.txt -> Report.txt (in the store)
        upload    Report.txt (edited)
        download  Report.txt (only to compare)
        1 uploaded, 0 downloaded, 1 moved, 0 deleted, 0 conflict copies.

        """,
    }

    expect synced("one").is_empty() and stored() == "Report.txt=mine"
  })
}

test "changes in a renamed folder are synced in one run, though its files get new ETags" {
  (Peers.has_hash_etags, Peers.keeps_etag_on_move) = (each(true, false), false)
  with_synced("docs/a=1 docs/b=2 docs/c=3", () => {
    by_hand(machine => machine.rename("one/docs", "one/Docs"))
    write_file("one/Docs/a", "mine")
    remove_file("one/Docs/b")
    _ = synced("one")
    expect stored() == "Docs/ Docs/a=mine Docs/c=3" and stored() == contents("one")
  })
}

test "a file whose bytes change in the store just after the run renamed it is left alone" {
  (Peers.has_hash_etags, Peers.keeps_etag_on_move) = (each(true, false), each(true, false))
  with_synced("report.txt=1", () => {
    remove_file("one/report.txt")
    write_file("one/Report.txt", "mine")
    Peers.late_edit = ("Report.txt", each(0, 1))

    outcome = sync_folder("one")
    expect outcome.exit_code == 1 and stored() == "Report.txt=theirs"
    expect outcome.stderr.lines()[0]
      == "failed    upload Report.txt: it changed in the store during the run"

    _ = synced("one")
    expect stored() == "Report (conflict 2027-03-01).txt=mine Report.txt=theirs"
    expect contents("one") == stored()
  })
}

test "a renamed file isn't taken for the one that had its new path and its ETag before" {
  Peers.has_hash_etags = false
  with_synced("a=1", () => {
    Renaming.case_of_file.enact("mine")
    Peers.put("A", "theirs")
    Peers.files["A"].etag = Peers.files["a"].etag
    _ = synced("one")
    expect stored() == "A (conflict 2027-03-01)=theirs A=mine" and stored() == contents("one")
  })
}

test "a further change to a file that keeps a long ETag costs no download" {
  renaming = each(Renaming.all)
  with_synced("{renaming.from}=1 other=2", () => {
    renaming.enact(each("1", "edited"))
    _ = synced("one")
    expect synced("one").is_empty() and Peers.count("GET") == 0
  })
}

type Sequel = nothing | edited_here | deleted_here | edited_there | joined_there

test "whatever follows each kind of rename is done in the same run, on any store" {
  set_time_limit(120s)
  Peers.has_hash_etags = each(true, false)
  renaming = each(Renaming.all)
  with_synced("{renaming.from}=1 other=2", () => {
    renaming.enact("1")
    sequel = each(Sequel.all)
    match sequel {
      :nothing => {}
      :edited_here => write_file("one/{renaming.to}", "edited")
      :deleted_here => remove_file("one/{renaming.to}")
      :edited_there => Peers.put(renaming.from, "edited")

      // If its ETag shows the rename, this file is only downloaded once its new folder has moved.
      :joined_there => {
        Peers.move("other", "{renaming.from}2")
        remove_file("one/other")
      }
    }

    Peers.keeps_etag_on_move = each(true, false)
    if each(false, true) { Peers.refusals["HEAD {renaming.to}"] = 405 }
    _ = synced("one", "--max-delete 100")
    expect stored() == contents("one") and is_stored("2")
    expect is_stored("edited") == (sequel is :edited_here | :edited_there)
    expect is_stored("1") == (sequel is :nothing | :joined_there)
  })
}
