// What the next run does after one that was cut off, and putting files back in between.
import server/scenarios { Peers, remove_file, run_command, write_file }
import ../fake_store { FakeStore }
import ../store
import ../tree
import ./helpers {
  by_hand, contents, count_starting, expect_everywhere, interrupted, is_stored, set_file, settle,
  stored, sync_folder, synced, url, with_synced,
}

with scenarios, Peers = FakeStore {}

const thesis: List<Text> = List.filled_by(20, number => "thesis/{number.zero_pad(2)}")

// Starts with 100 files in sync. Each of those in `thesis` holds its own path.
fn with_thesis(story: fn()) {
  others = List.filled_by(80, number => "{number}={number}")
  with_synced((thesis.map(path => "{path}={path}") + others).join(" "), story)
}

fn write_thesis(folder: Str, prefix: Str = "") {
  for path in thesis { write_file("{folder}/{path}", "{prefix}{path}") }
}

test "files that are put back after some were deleted from the store are uploaded again" {
  with_thesis(() => {
    before = stored()
    by_hand(machine => machine.rename("one/thesis", "trash"))
    expect count_starting(interrupted(12, "DELETE", each(:int, :term, :kill)), "delete") == 12

    by_hand(machine => machine.rename("trash", "one/thesis"))
    lines = synced("one")
    expect lines.size == 12 and count_starting(lines, "upload") == 12
    _ = synced("two")
    expect_everywhere(before)
  })
}

test "after a run was cut off in its deletions, the next deletes the rest" {
  with_thesis(() => {
    by_hand(machine => machine.rename("one/thesis", "trash"))
    _ = interrupted(12, "DELETE")
    expect sync_folder("one").stdout
      .ends_with("0 uploaded, 0 downloaded, 0 moved, 8 deleted, 0 conflict copies.\n")
    expect Peers.files.size == 80 and stored() == contents("one")
  })
}

test "a file that's put back after the store deleted it without answering is uploaded again" {
  with_synced("a=1 b=2", () => {
    by_hand(machine => machine.remove("one/a"))
    Peers.outage_after = "DELETE a"
    expect sync_folder("one").exit_code == 1 and stored() == "b=2"

    Peers.recover()
    write_file("one/a", "1")
    expect synced("one") == ["upload a (added)"]
  })
}

test "good versions that are put back replace the spoiled ones that were uploaded" {
  with_thesis(() => {
    before = stored()
    write_thesis("one", "spoiled ")
    _ = interrupted(12, "PUT", :int)

    write_thesis("one")
    lines = synced("one")
    expect lines.size == 12 and count_starting(lines, "upload") == 12
    _ = synced("two")
    expect_everywhere(before)
  })
}

test "an edit whose upload never arrived isn't taken for synced" {
  with_thesis(() => {
    write_thesis("one", "mine ")
    expect interrupted(0, "PUT", :int).is_empty()

    // The first upload was under way, and the last hadn't begun.
    path = each(thesis[0], thesis[19])
    write_file("two/{path}", "theirs")
    _ = synced("two")
    expect sync_folder("one").stdout
      .ends_with("20 uploaded, 1 downloaded, 0 moved, 0 deleted, 1 conflict copy.\n")
    expect is_stored("theirs") and thesis.all(other => is_stored("mine {other}"))
  })
}

test "files that a run deleted here can be put back on either computer" {
  with_thesis(() => {
    by_hand(machine => machine.remove_tree("two/thesis"))
    _ = synced("two")
    write_file("one/new.txt", "new")
    expect count_starting(interrupted(0, "PUT", :int), "delete") == 21  // The folder is one.

    restorer = each("one", "two")
    write_thesis(restorer)
    for folder in [restorer, "one", "two", "one"] {
      expect count_starting(synced(folder), "delete") == 0
    }

    expect Peers.files.size == 101
    expect_everywhere(stored())
  })
}

test "removing the record starts afresh, whatever a run that was cut off had done" {
  with_thesis(() => {
    by_hand(machine => machine.remove_tree("one/thesis"))
    _ = interrupted(12, "DELETE")
    expect run_command("one {url()}/other").exit_code == 2

    for path in ["one/.foldersync/record.json", "one/0"] { remove_file(path) }
    expect count_starting(synced("one"), "delete") == 0
    expect Peers.files.size == 88 and stored() == contents("one")
  })
}

test "a first sync that's cut off records what it reported" {
  with_synced("", () => {
    remove_file("one/.foldersync/record.json")
    write_thesis("one")
    _ = interrupted(12, "PUT")

    write_thesis("one", "edited ")
    lines = synced("one")
    expect lines.size == 20 and lines.count(line => line.ends_with("(edited)")) == 12
  })
}

test "a change that hadn't begun, or that the store refused, follows the usual rules" {
  // These take all the calls that a run has at once, so "b" has to wait.
  others = List.filled_by(store.max_calls, number => "a{number}")
  with_synced(others.map(name => "{name}={name}").join(" ") + " b=2", () => {
    by_hand(machine => for name in others + ["b"] { machine.rename("one/{name}", "one/{name}2") })
    if each(true, false) {
      _ = interrupted(0, "MOVE")
    } else {
      Peers.refusals["MOVE b"] = 423
      expect sync_folder("one").exit_code == 1
      Peers.refusals.clear()
    }

    Peers.put("b", "edited")
    settle()
    expect stored() == others.map(name => "{name}2={name}").join(" ") + " b2=edited"
  })
}

test "if the store has neither version of a change that was under way, both files are kept" {
  with_synced("a=1", () => {
    write_file("one/a", "spoiled")
    _ = interrupted(0, "PUT")
    write_file("one/a", "1")
    Peers.put("a", "theirs")
    settle()
    expect stored() == "a (conflict 2027-03-01)=1 a=theirs"
  })
}

test "a file that's put back at a path in doubt isn't taken for another file's rename" {
  with_synced("a=1 b=1", () => {
    write_file("one/a", "spoiled")
    Peers.outage_after = "PUT a"
    expect sync_folder("one").exit_code == 1
    Peers.recover()

    write_file("one/a", "1")
    remove_file("one/b")
    Peers.remove("a")
    Peers.put("b", "edited")
    settle()
    expect stored() == "a=1 b=edited"
  })
}

test "whatever becomes of other files, those at a path in doubt survive" {
  set_time_limit(120s)
  with_synced("a=1 b=2 c=3 d=4 e=5 f=6", () => {
    (method, path) =
      each(("PUT", "a"), ("PUT", "new"), ("DELETE", "a"), ("MOVE", "a"), ("MOVE", "new"))
    match method {
      "PUT" => write_file("one/{path}", "spoiled")
      "DELETE" => remove_file("one/a")
      else => by_hand(machine => machine.rename("one/a", "one/new"))
    }

    _ = interrupted(0, method)

    // The store gets something that's neither the old version nor the new one.
    (here, there) = (each("", "2", "mine"), each("", "2", "theirs"))
    if there.is_empty() and (method, path) != ("PUT", "a") { return }
    set_file(:local, path, here)
    set_file(:remote, path, there)
    for side in tree.Side.all { set_file(side, "b", each("", "{side} edit")) }

    // The doubt has to outlast a run that's cut off at its first step.
    if each(true, false) {
      by_hand(machine => machine.rename("one/c", "one/C"))
      _ = interrupted(0, "MOVE")
    }

    _ = synced("one")
    expect [here, there].all(text => text.is_empty() or is_stored(text))
  })
}

test "the old version can be put back in the store after a run made a conflict copy" {
  with_synced("a=1", () => {
    write_file("one/a", "mine")
    Peers.put("a", "theirs")
    _ = simulate(only: [:crash], () => sync_folder("one"))

    was_set_aside = contents("one").contains("conflict")
    Peers.put("a", "1")
    settle()
    expect stored() == if was_set_aside { "a (conflict 2027-03-01)=mine a=1" } else { "a=mine" }
  })
}

test "what a run that was cut off found to be the same on both sides counts as synced" {
  with_synced("a=1 b=2", () => {
    for folder in ["one", "two"] {
      write_file("{folder}/a", "spoiled")
      remove_file("{folder}/b")
    }

    _ = synced("two")
    write_file("one/new", "3")
    _ = interrupted(0, "PUT")

    for (name, text) in [("a", "1"), ("b", "2")] { write_file("one/{name}", text) }
    settle()
    expect stored() == "a=1 b=2 new=3"
  })
}

test "a file can be put back in a folder whose case both computers changed" {
  with_synced("d/a=1 d/b=2", () => {
    by_hand(machine => for folder in ["one", "two"] { machine.rename("{folder}/d", "{folder}/D") })
    _ = synced("two")
    remove_file("one/D/a")
    write_file("one/new", "3")
    expect interrupted(0, "PUT") == ["delete    D/a (in the store)"]

    write_file("one/D/a", "1")
    settle()
    expect stored() == "D/ D/a=1 D/b=2 new=3"
  })
}

test "a deletion in a folder whose case is being changed outlasts a kill" {
  with_synced("d/a=1 d/b=2", () => {
    by_hand(machine => machine.rename("one/d", "one/D"))
    Peers.remove("d/a")
    _ = simulate(only: [:crash], () => sync_folder("one"))
    settle()
    expect stored() == "D/ D/b=2"
  })
}

test "a run that's cut off before it parts two names that differ in case doesn't mix them up" {
  with_synced("a=1 b=2", () => {
    write_file("one/B", "3")
    Peers.put("B", "3")
    by_hand(machine => machine.rename("one/a", "one/A"))
    _ = interrupted(0, "MOVE")

    // Each side keeps one of the two and edits it, and the store's edit has the other's bytes.
    remove_file("one/b")
    write_file("one/B", "4")
    Peers.remove("B")
    Peers.put("b", "3")
    settle()
    expect stored() == "A=1 B (conflict 2027-03-01)=4 B=3"
  })
}

test "a power cut can't undo a save here once its upload has begun" {
  with_synced("a=1", () => {
    by_hand(machine => machine.open_to_write("one/a").write_at(0, "2"))
    Peers.outage_after = "PUT a"
    _ = simulate(only: [:power_loss], () => sync_folder("one"))
    was_uploaded = is_stored("2")
    Peers.recover()
    settle()
    if was_uploaded { expect stored() == "a=2" }
  })
}
