// The limit on deletions, and which files count toward it.
import server/scenarios { CommandResult, Peers, read_file, remove_file, set_peer, write_file }
import ../fake_store { FakeStore }
import ../tree
import ./helpers {
  by_hand, contents, count_starting, expect_everywhere, make_link, set_file, stored, sync_folder,
  synced, with_synced, with_ten_files,
}

with scenarios, Peers = FakeStore {}

test "a run that would delete too much changes nothing, not even by its harmless steps" {
  with_synced("a=1 b=2 c=3 d=4 e=5", () => {
    by_hand(machine => for name in ["a", "b"] { machine.remove("one/{name}") })
    write_file("one/mine", "6")
    Peers.remove("c")
    Peers.put("theirs", "7")
    before = (contents("one"), stored(), read_file("one/.foldersync/record.json"))

    expect sync_folder("one") == CommandResult {
      exit_code: 3,
      stdout: """
        download  theirs (only to compare)
        withheld  delete a (in the store)
        withheld  delete b (in the store)
        withheld  delete c (here)

        """,
      stderr: "foldersync: nothing was changed, because this run would delete 3 of 5 files, which is "
        + "over 50%. If that's right, run it with a higher --max-delete\n",
    }

    expect sync_folder("one", "--max-delete 59").exit_code == 3
    expect (contents("one"), stored(), read_file("one/.foldersync/record.json")) == before

    _ = synced("one", "--max-delete 60")
    expect contents("one") == "d=4 e=5 mine=6 theirs=7" and stored() == contents("one")
  })
}

test "the limit's message has no commas in its numbers" {
  with_synced("", () => {
    for number in 0..1204 { write_file("one/{number}", "{number}") }
    _ = synced("one")
    for number in 0..1200 { remove_file("one/{number}") }
    expect sync_folder("one").stderr.contains("would delete 1200 of 1204 files, which")
  })
}

test "a store that has been emptied doesn't empty the folder" {
  with_synced("a=1 d/b=2", () => {
    for path in ["a", "d"] { Peers.remove(path) }
    expect sync_folder("one", "--max-delete 99").exit_code == 3
    expect contents("one") == "a=1 d/ d/b=2"
  })
}

// Starts with 50 files in each of old/ and work/. Then old/ is deleted here, and the store loses
// all.
fn with_emptied_store(story: fn()) {
  files = List.filled_by(50, number => "old/{number}=old{number} work/{number}=work{number}")
  with_synced(files.join(" "), () => {
    by_hand(machine => machine.remove_tree("one/old"))
    for folder in ["old", "work"] { Peers.remove(folder) }
    story()
  })
}

test "files that are gone from both sides don't make room to delete all the rest" {
  with_emptied_store(() => {
    before = (contents("one"), stored(), read_file("one/.foldersync/record.json"))
    outcome = sync_folder("one")
    expect outcome.exit_code == 3 and outcome.stderr.contains("would delete 50 of 50 files")
    expect (contents("one"), stored(), read_file("one/.foldersync/record.json")) == before

    _ = synced("one", "--max-delete 100")
    expect contents("one") == ""
  })
}

test "files that are skipped still count toward the share" {
  with_emptied_store(() => {
    make_link("one/old")
    expect sync_folder("one").exit_code == 0 and contents("one") == ""
  })
}

test "exactly the chosen share of the files that are still there may go" {
  with_ten_files(() => {
    for number in 0..4 { remove_file("one/{number}") }
    for number in 0..7 { Peers.remove("{number}") }
    if each(true, false) {
      expect synced("one") == ["delete 4 (here)", "delete 5 (here)", "delete 6 (here)"]
    } else {
      Peers.remove("7")
      outcome = sync_folder("one")
      expect outcome.exit_code == 3 and outcome.stderr.contains("4 of 6 files")
    }
  })
}

test "files that just one side has renamed or deleted still count" {
  with_ten_files(() => {
    by_hand(machine => for number in 0..5 { machine.rename("one/{number}", "one/new{number}") })
    for number in 5..10 { remove_file("one/{number}") }
    lines = synced("one")
    expect count_starting(lines, "move") == 5 and count_starting(lines, "delete") == 5
  })
}

test "a run that deletes nothing goes ahead, even if no file is left" {
  with_ten_files(() => {
    for number in 0..10 {
      for side in tree.Side.all { set_file(side, "{number}", "") }
    }

    expect synced("one", "--max-delete 0").is_empty()
  })
}

test "a store that doesn't answer isn't taken to have lost a file, whatever the limit" {
  with_synced("a.txt=a b.txt=b", () => {
    remove_file("one/b.txt")
    set_peer("store", :down, optional: true)
    for (limit, exit_code, word) in [(0, 1, "answer"), (100, 1, "answer"), (101, 2, "max-delete")] {
      outcome = sync_folder("one", "--max-delete {limit}")
      expect outcome.exit_code == exit_code
        and outcome.stdout == ""
        and outcome.stderr.contains(word)
    }
  })
}

// What one side has in place of the synced file "d/é", and whether that makes it count as still
// there. A path that ends in "!" is skipped.
table Remnant            | path: Str    | text: Str | counts: Bool {
  kept                   | "d/é"        | "1"       | true
  edited                 | "d/é"        | "edit"    | true
  respelled              | "d/É"        | "1"       | true
  reencoded              | "d/e\u{301}" | "edit"    | true
  in_respelled_folder    | "D/é"        | "1"       | true
  skipped                | "d/é!"       | "1"       | true
  skipped_twin           | "d/É!"       | "1"       | true
  in_skipped_folder      | "d!"         | "1"       | true
  in_skipped_twin_folder | "D!"         | "1"       | true
  deleted                | "d/é"        | ""        | false
  renamed                | "d/other"    | "1"       | false
  in_renamed_folder      | "e/é"        | "1"       | false
  now_a_folder           | "d/é/inner"  | "new"     | false
  below_a_file           | "d"          | "new"     | false
  beside_a_skip          | "d/other!"   | "1"       | false
}

fn Remnant.leave_on(self, side: tree.Side) {
  path = @path.trim_suffix("!")
  is_skipped = path != @path
  match side {
    :local => by_hand(machine => machine.remove_tree("one/d"))
    :remote => Peers.remove("d")
  }

  if is_skipped and side is :local { return make_link("one/{path}") }
  if is_skipped { Peers.refusals["GET {path}"] = 403 }
  if not @text.is_empty() { set_file(side, path, @text) }
}

test "whatever each side does to a file, it counts toward the share unless both are without it" {
  set_time_limit(120s)
  with_synced("d/é=1 kept=2 doomed=3", () => {
    (here, there) = (each(Remnant.all), each(Remnant.all))
    here.leave_on(:local)
    there.leave_on(:remote)
    Peers.remove("doomed")

    outcome = sync_folder("one", "--max-delete 0")
    files = if here.counts or there.counts { 3 } else { 2 }
    expect outcome.exit_code == 3 and outcome.stderr.contains(" of {files} files")
  })
}

test "renames aren't deletions" {
  with_synced("d/a=1 d/b=2", () => {
    by_hand(machine => machine.rename("one/d", "one/e"))
    for folder in ["one", "two"] { _ = synced(folder, "--max-delete 0") }
    expect_everywhere("e/ e/a=1 e/b=2")
  })
}
