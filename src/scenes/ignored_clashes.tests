// Paths and conflict copies that meet something ignored.
import server/scenarios { Peers, read_file, remove_file, write_file }
import ../fake_store { FakeStore }
import ../report
import ../tree
import ./helpers {
  by_hand, contents, count_starting, files_in, is_stored, list, make_link, set_file, settle, stored,
  stored_files, sync_folder, synced, with_synced, write_files,
}

with scenarios, Peers = FakeStore {}

test "what shares its path with something ignored is skipped and reported, on either side" {
  (lines, ignored, other) = each(("b/", "b/x", "b"), ("b/", "b/x", "B"), ("b\n!b/", "b", "b/x"))
  with_synced("a=1", () => {
    side = each(tree.Side.all)
    write_file("one/{list}", lines)
    set_file(side.other(), ignored, "ignored")
    set_file(side, other, "other")

    outcome = sync_folder("one")
    expect outcome.exit_code == 1
      and outcome.stderr.lines() == [
        "skipped   {other[..1]} ({report.place_of(side)}): it shares its path with something that's ignored",
        "foldersync: not everything is in sync yet, so run it again",
      ]

    for (found, text) in [(side, "other"), (side.other(), "ignored")] {
      files = if found is :local { files_in("one") } else { stored_files() }
      expect files.values().sorted() == [copy "1", copy lines, copy text].sorted()
    }
  })
}

test "a link that shares its path with an ignored folder gets one line, and the run fails" {
  with_synced("{list}=b/", () => {
    make_link("one/b")
    Peers.put("b/x", "1")
    outcome = sync_folder("one")
    expect outcome.exit_code == 1
      and count_starting(outcome.stderr.lines().map(line => copy line), "skipped") == 1
  })
}

test "removing a pattern doesn't delete a file that shared its path with what was ignored" {
  with_synced("b=file {list}=b/", () => {
    remove_file("one/b")
    write_file("one/b/x", "inside")
    write_file("one/{list}", "")
    expect sync_folder("one").exit_code == 1
    _ = synced("two")

    settle()
    expect stored() == "{list}= b (conflict 2027-03-01)=file b/ b/x=inside"
  })
}

test "a file that was ignored isn't taken for a rename, and overwritten by the edit that goes along" {
  path = each("x", "x/a")
  with_synced("a=1 {list}=x", () => {
    write_file("one/{path}", "1")
    write_file("one/{list}", "")
    for folder in ["one", "two"] { _ = synced(folder) }

    remove_file("one/a")
    Peers.put("a", "edited")
    settle()
    expect stored_files() == Map.of_pairs([(list, ""), ("a", "edited"), (path, "1")])
  })
}

test "an edit doesn't follow a rename to a new path in a folder that was ignored at the last run" {
  with_synced("a=1 {list}=x", () => {
    write_files("one", "x/old=2 {list}=")
    for folder in ["one", "two"] { _ = synced(folder) }

    by_hand(machine => machine.rename("one/a", "one/x/new"))
    Peers.put("a", "edited")
    settle()
    expect stored() == "{list}= a=edited x/ x/new=1 x/old=2"
  })
}

// ## Conflict copies and what's ignored

test "a conflict copy here whose name is ignored is made, and stays here" {
  with_synced("a=1 {list}=*conflict*", () => {
    write_files("one", "a=mine b=mine")
    for path in ["a", "b/c"] { Peers.put(path, "theirs") }

    lines = synced("one")
    expect count_starting(lines, "conflict") == 2 and lines.has("ignored 2 here, 0 in the store")
    expect synced("one") == ["ignored 2 here, 0 in the store"]
    expect stored() == "{list}=*conflict* a=theirs b/ b/c=theirs"
    expect files_in("one").filter((_, text) => text == "mine").keys()
      == ["a (conflict 2027-03-01)", "b (conflict 2027-03-01)"]
  })
}

test "a file in the store isn't given an ignored name, which would delete it from the other computer" {
  with_synced("{list}=*conflict*", () => {
    write_file("two/b", "file")
    write_file("one/b/c", "inside")
    _ = synced("two")

    outcome = sync_folder("one")
    expect outcome.exit_code == 1
      and outcome.stderr.contains("b (in the store): it needs a conflict copy")
    expect synced("two").is_empty() and stored() == "{list}=*conflict* b=file"
  })
}

test "a conflict copy doesn't take the name of something ignored" {
  with_synced("a=1 {list}=*01)", () => {
    write_file("one/a", "mine")
    Peers.put("a", "theirs")
    set_file(each(tree.Side.all), "a (conflict 2027-03-01)", "ignored")
    _ = synced("one")
    expect stored().contains("a (conflict 2027-03-01 2)=mine")
  })
}

test "a second spelling isn't set aside if it holds something ignored, or would come to" {
  (lines, path) = each(("/top/d/x", "D/x"), ("*conflict*", "D"), ("x\n!/top/d/x", "D/x"))
  with_synced("top/d/a=1", () => {
    write_file("one/{list}", lines)
    side = each(tree.Side.all)
    set_file(side, "top/{path}", "2")

    // This gives the other side's folder its new spelling first.
    is_respelled = each(false, true)
    if is_respelled and side is :local { Peers.move("top", "TOP") }
    if is_respelled and side is :remote { by_hand(machine => machine.rename("one/top", "one/TOP")) }

    outcome = sync_folder("one")
    expect outcome.exit_code == 1
      and outcome.stderr.contains("top/D ({report.place_of(side)}): it needs a conflict copy")
    (own, other) = if side is :local {
      (files_in("one"), stored_files())
    } else {
      (stored_files(), files_in("one"))
    }

    expect own["{if is_respelled { "TOP" } else { "top" }}/{path}"] == "2"
    expect own.size == 3 and other.size == 2
  })
}

test "removing the pattern that held up two spellings doesn't overwrite either" {
  with_synced("a=1 {list}=*conflict*", () => {
    write_files("one", "a=edited {list}=")
    Peers.put("A", "2")
    expect sync_folder("one").exit_code == 1

    _ = synced("one")
    expect ["1", "2", "edited"].all(is_stored) and stored() == contents("one")
  })
}

test "a second spelling is set aside if only the one that stays holds something ignored" {
  with_synced("d/a=1 {list}=x", () => {
    write_files("one", "d/x=2 D/b=3")
    _ = synced("one")
    expect read_file("one/d/x") == "2" and stored().contains("D (conflict 2027-03-01)/b=3")
  })
}
