// The tests of the whole program are in scenes/, with a file for each subject.
import file_details
import tasks
import server/scenarios {
  CommandResult, Peers, main_host, read_file, remove_file, run_command, set_peer, write_file,
}
import ./fake_store { FakeStore }
import ./tree
import ./scenes/helpers {
  Computer, as_computer, by_hand, changes_by, contents, copy_of_list, count_starting,
  expect_everywhere, files_in, is_stored, list, make_link, set_file, settle, stored, stored_files,
  sync_folder, sync_with_faults, synced, vary_case_rules, with_synced, write_files,
}

with scenarios, Peers = FakeStore {}

// Only this file can see `main`, so each scene starts from here.
pub fn on_new_machine(story: fn()) { scenarios.run(main, autostart: false, story) }

// ## Lists that can't be used

// Expects a run of "one" that has work to do to change nothing, and to name a list and its flaw.
fn expect_list_refused(exit_code: u8, path: Str, flaw: Str) -> ignorable CommandResult {
  write_file("one/mine", "mine")
  Peers.put("theirs", "theirs")
  before = (stored(), read_file("one/.foldersync/record.json"))

  outcome = sync_folder("one")
  expect outcome.exit_code == exit_code
  expect outcome.stderr.contains("the list {path} (") and outcome.stderr.contains(flaw)
  expect (stored(), read_file("one/.foldersync/record.json")) == before
  expect read_file("one/theirs") is none
  outcome
}

test "a list may have comments and odd characters, and only counts at the top" {
  with_synced("a.txt=a", () => {
    lines = "\u{feff}# not a pattern: ../x\r\n\r\n  *.log \r\n!keep.log\r\n/build/\r\n"
    write_file("one/{list}", lines + "docs/**/*.tmp\r\n~$*\r\n[...")
    write_file("one/sub/{list}", "../only the top one is a list\n")
    set_peer("store", :down)
    outcome = sync_folder("one", "--show-ignored")
    expect outcome.exit_code == 1 and outcome.stdout == "" and outcome.stderr.contains("answer")
  })
}

test "a bad line here is named before the store is called" {
  with_synced("a.txt=a", () => {
    if each(true, false) {
      write_file("one/{list}", "# mine\n\n*.log\n./build\n")
      expect expect_list_refused(2, list, "line 4").stdout == ""
    } else {
      write_file("one/{list}", "*\n")
      write_file("one/{copy_of_list}", "*.key\n!\n")
      expect expect_list_refused(2, copy_of_list, "line 2").stdout == ""
    }

    expect Peers.requests.is_empty()
  })
}

test "a bad line is named in a copy of the list, whatever its case and its computer's name" {
  with_synced("a.txt=a", () => {
    (path, text, flaw): (Text, Str, Str) = each(
      ("{list} (conflict 2027-01-07 from Mac (2) 2)", "*.key\nbuild//out\n", "line 2"),
      (
        ".FolderSyncIgnore (conflict 2027-01-06 from pc.lan) (conflict 2027-01-07)",
        "# mine\n\n../up\n",
        "line 3",
      ),
    )
    if each(true, false) { write_file("one/{list}", "*.log\n") }
    write_file("one/{path}", text)
    expect expect_list_refused(2, path, flaw).stdout == ""
  })
}

test "a file whose name only starts as a copy of the list does isn't read as one" {
  with_synced("a.txt=a", () => {
    for ending in ["(conflict 2027-01-07) (copy)", "(conflict 2027-01-07 from pc).bak"] {
      write_file("one/{list} {ending}", "../up\n")
    }

    set_peer("store", :down)
    outcome = sync_folder("one")
    expect outcome.exit_code == 1 and outcome.stdout == "" and outcome.stderr.contains("answer")
  })
}

test "a list here that isn't a readable, regular UTF-8 file is named before the store is called" {
  with_synced("a.txt=a", () => {
    flaw = each("folder", "link", "UTF-8", "denied")
    match flaw {
      "folder" => write_file("one/{list}/list", "*.log\n")
      "link" => make_link("one/{list}")
      "UTF-8" => write_file("one/{list}", List.filled(1, u8(0xff)))
      else => {
        write_file("one/{list}", "*.log\n")
        by_hand(_ => file_details.chmod("one/.foldersyncignore", 0))
      }
    }

    expect expect_list_refused(2, list, flaw).stdout == "" and Peers.requests.is_empty()
  })
}

test "a bad list in the store is named, and its download is reported" {
  with_synced("a=1", () => {
    path = each(list, copy_of_list)
    Peers.put(path, each(copy "a\nb//c".bytes, ['a', '\n', 0xff]))
    expect expect_list_refused(1, path, "line 2").stdout == "download  {path} (only to compare)\n"
  })
}

test "a list that the store won't give isn't taken for empty" {
  with_synced("a=1", () => {
    flaw = each("isn't a file", "403", "500", "503")
    Peers.put(if flaw == "isn't a file" { "{list}/list" } else { list }, "*.log")
    if flaw == "503" { Peers.outage_from = "GET {list}" }
    if flaw.to_int() is some(status) { Peers.refusals["GET {list}"] = status }
    expect expect_list_refused(1, list, flaw).stdout == ""
  })
}

test "a list is synced like any file, and only downloaded again when it changes" {
  with_synced("", () => {
    write_file("one/{list}", "a")
    expect synced("one") == ["upload {list} (added)"]
      and synced("two") == ["download {list} (added)"]
    expect synced("one").is_empty() and synced("two").is_empty() and Peers.count("GET") == 1

    write_file("one/{list}", "b")
    expect synced("one") == ["download {list} (only to compare)", "upload {list} (edited)"]
    expect synced("two") == ["download {list} (edited)"] and Peers.count("GET") == 3
  })
}

test "a list that was downloaded before an outage is obeyed by the next run, and not fetched again" {
  with_synced("", () => {
    Peers.put(list, "*.key")
    Peers.put("a", "1")
    write_file("one/my.key", "private")
    Peers.outage_from = "GET a"
    expect sync_folder("one").exit_code == 1

    Peers.recover()
    expect changes_by("one") == ["download {list} (added)", "download a (added)"]
    expect Peers.requests == ["PROPFIND ", "GET a"]
  })
}

test "a list whose ETag is known gets one line, if it's downloaded to obey and then put in place" {
  with_synced("old=a", () => {
    Peers.move("old", list)
    remove_file("one/old")
    expect synced("one") == ["download {list} (added)"] and Peers.count("GET") == 1
  })
}

// ## Ignoring

fn is_asked_about(top: Str) -> Bool { Peers.requests.any(request => request.contains(" {top}")) }

test "what was synced stays on both sides while it's ignored, and is new afterwards" {
  cached = List.filled_by(7, index => "cache/{index + 1}={index + 1}")
  with_synced("a=a b=b c=c {cached.join(" ")}", () => {
    write_files("one", "{list}=cache/ cache/2=edited")
    remove_file("one/cache/1")
    if each(false, true) {
      for name in ["a", "b"] { remove_file("one/{name}") }
      before = (contents("one"), stored())
      outcome = sync_folder("one")
      expect outcome.exit_code == 3 and outcome.stderr.contains("2 of 3 files")
      expect (contents("one"), stored()) == before
      return
    }

    expect synced("one") == ["ignored 1 here, 1 in the store", "upload {list} (added)"]
    write_file("one/{list}", "")
    expect changes_by("one") == ["upload {list} (edited)"] and not is_asked_about("cache")

    expect changes_by("one") == [
      "conflict cache/2 -> cache/2 (conflict 2027-03-01) (both sides changed it, and this is the "
        + "version from here)",
      "download cache/1 (added)",
      "download cache/2 (added)",
      "upload cache/2 (conflict 2027-03-01) (added)",
    ]
    expect stored() == contents("one") and is_stored("edited")
  })
}

test "clearing an ignored folder doesn't trip the limit, or clear it anywhere else" {
  with_synced("a=0 modules/b=1 modules/c=2 modules/d=3", () => {
    write_file("one/{list}", "modules/")
    by_hand(machine => machine.remove_tree("one/modules"))
    for folder in ["one", "two", "one"] { _ = synced(folder, "--max-delete 0") }
    expect contents("one") == "{list}=modules/ a=0"
    expect stored() == contents("two") and Peers.files.size == 5
  })
}

test "a deleted folder stays to hold what's ignored, and isn't made again" {
  with_synced("a=1 b=2 old/x=3 {list}=.DS_Store", () => {
    rest = "{list}=.DS_Store a=1 b=2"
    by_hand(machine => machine.remove_tree("one/old"))
    if each(true, false) {
      write_file("two/old/.DS_Store", "4")
      _ = synced("one")
      expect changes_by("two") == ["delete old/x (here)"] and changes_by("two").is_empty()
      expect contents("two") == "{rest} old/ old/.DS_Store=4" and stored() == rest

      remove_file("two/old/.DS_Store")
      expect synced("two") == ["delete old/ (here)"]
    } else {
      Peers.put("old/.DS_Store", "4")
      expect changes_by("one") == ["delete old/x (in the store)"] and changes_by("one").is_empty()
      expect stored() == "{rest} old/ old/.DS_Store=4" and contents("one") == rest
    }
  })
}

test "a folder that stays to hold what's ignored isn't made again where a file took its place" {
  with_synced("old/x=1 {list}=*.log", () => {
    side = each(tree.Side.all)
    if side is :local {
      by_hand(machine => machine.remove_tree("one/old"))
    } else {
      Peers.remove("old")
    }

    set_file(side, "old", "file")
    set_file(side.other(), "old/a.log", "2")

    _ = synced("one")
    expect changes_by("one").is_empty()
    (own, other) = if side is :local {
      (contents("one"), stored())
    } else {
      (stored(), contents("one"))
    }

    expect own == "{list}=*.log old (conflict 2027-03-01)=file"
      and other == "{own} old/ old/a.log=2"
  })
}

test "when both computers edit the list, both versions are obeyed" {
  with_synced("{list}=", () => {
    write_file("one/{list}", "*.log")
    _ = synced("one")
    write_files("two", "{list}=*.key a.log=1 my.key=2")

    Peers.refusals["GET {list}"] = 500
    before = (contents("two"), stored())
    expect sync_folder("two").exit_code == 1 and (contents("two"), stored()) == before

    Peers.refusals.clear()
    expect count_starting(changes_by("two"), "conflict {list} -> {copy_of_list}") == 1
    expect changes_by("two").is_empty() and stored() == "{copy_of_list}=*.key {list}=*.log"
  })
}

test "what's ignored isn't read or listed, and gets no line even if it couldn't be synced" {
  with_synced("{list}=x*", () => {
    write_files("one", "x-file=1 x-folder/a=2 x-folder/.foldersync/b=3")
    make_link("one/x-link")
    write_file("one/{system.decode_file_name(['x', 0xff])}", "4")
    by_hand(_ => {
      file_details.chmod("one/x-file", 0)
      file_details.chmod("one/x-folder", 0)
    })

    for path in ["x-stored", "x-folder/c"] { Peers.put(path, "5") }
    expect synced("one") == ["ignored 4 here, 2 in the store"] and Peers.requests == ["PROPFIND "]
  })
}

test "a rename to an ignored path is a deletion, and one from it is an addition" {
  with_synced("a=1 b.log=2", () => {
    write_file("one/{list}", "*.log")
    by_hand(machine => {
      machine.rename("one/a", "one/a.log")
      machine.rename("one/b.log", "one/b")
    })

    expect sync_folder("one", "--max-delete 99").stderr.contains("1 of 1 file,")
    expect changes_by("one", "--max-delete 100")
      == ["delete a (in the store)", "upload {list} (added)", "upload b (added)"]
    expect changes_by("two", "--max-delete 100")
      == ["delete a (here)", "download {list} (added)", "download b (added)"]
    expect stored() == "{list}=*.log b.log=2 b=2" and contents("two") == stored()
  })
}

test "a folder's change of case takes what's ignored along, and its rename doesn't" {
  with_synced("d/a=1 e/b=2 {list}=*.log", () => {
    write_files("two", "d/x.log=3 e/x.log=4")
    for path in ["d/y.log", "e/y.log"] { Peers.put(path, "5") }
    by_hand(machine => {
      machine.rename("one/d", "one/D")
      machine.rename("one/e", "one/f")
    })

    vary_case_rules()
    for folder in ["one", "two", "one"] { _ = synced(folder) }
    expect stored() == "{list}=*.log D/ D/a=1 D/y.log=5 e/ e/y.log=5 f/ f/b=2"
    expect contents("two") == "{list}=*.log D/ D/a=1 D/x.log=3 e/ e/x.log=4 f/ f/b=2"
  })
}

test "what's ignored stays so, wherever a change of its folder's case is cut off" {
  set_time_limit(120s)
  with_synced("d/a=1 {list}=/d/secret", () => {
    side = each(tree.Side.all)
    set_file(side, "d/secret", "private")
    if side is :local {
      Peers.move("d", "D")
    } else {
      by_hand(machine => machine.rename("one/d", "one/D"))
    }

    main_host().edit_disk(machine => machine.ignores_case = true)
    Peers.ignores_case = true

    _ = simulate(only: [:crash], () => sync_folder("one"))
    _ = synced("one")
    expect is_stored("private") == (side is :remote)
    expect contents("one").contains("private") == (side is :local)
  })
}

test "a change that was under way is forgotten when its file is ignored" {
  with_synced("d/a=1", () => {
    write_file("one/d/a", "sent")
    Peers.outage_after = "PUT d/a"
    expect sync_folder("one").exit_code == 1
    Peers.recover()

    write_file("one/{list}", each("a", "d/"))
    _ = synced("one")
    remove_file("one/d/a")
    write_file("one/{list}", "")
    _ = synced("one")
    expect changes_by("one") == ["download d/a (added)"]
  })
}

test "whatever fails, a run obeys the new lists of both sides or changes nothing" {
  set_time_limit(120s)
  with_synced("d/a=1 d/old.key=2 old.log=3", () => {
    write_files("one", "{list}=*.log new.log=4 new.key=5")
    by_hand(machine => machine.remove_tree("one/d"))
    Peers.put(list, "*.key")
    Peers.remove("old.log")

    sync_with_faults()
    _ = synced("one", "--max-delete 100")
    lists = "{copy_of_list}=*.log {list}=*.key"
    expect stored() == "{lists} d/ d/old.key=2"
    expect contents("one") == "{lists} new.key=5 new.log=4 old.log=3"
  })
}

test "two computers that add patterns and sync at the same time each keep their files private" {
  set_time_limit(120s)
  with_synced("{list}=", () => {
    write_files("one", "{list}=*.log a.log=1")
    write_files("two", "{list}=*.key my.key=2")

    _ = simulate(only: [], () => tasks.map(["one", "two"], folder => sync_folder(folder)))
    for folder in ["one", "two", "one"] { _ = synced(folder) }
    expect stored_files().values().sorted() == ["*.key", "*.log"]
  })
}

// ## The report on what's ignored

test "patterns work in a first sync, on the computer that has the list and on one that doesn't" {
  with_synced("", () => {
    for folder in ["one", "two"] { remove_file("{folder}/.foldersync/record.json") }
    write_file("one/{list}", "*.log\n!keep.log\nbuild/\n/secret\ndocs/**/*.tmp\n")
    write_files("one", "a.LOG=1 keep.log=2 build/keep.log=3 secret=4")
    write_files("one", "docs/x.tmp=5 docs/build=6 docs/secret=7")
    outcome = sync_folder("one", "--show-ignored")
    expect outcome.exit_code == 0
      and outcome.stdout.lines().last_items(6) == [
        "ignored   a.LOG (here)",
        "ignored   build/ (here)",
        "ignored   docs/x.tmp (here)",
        "ignored   secret (here)",
        "ignored   4 here, 0 in the store",
        "4 uploaded, 0 downloaded, 0 moved, 0 deleted, 0 conflict copies.",
      ]

    sent: List<Text> = [list, "docs/build", "docs/secret", "keep.log"]
    expect Peers.files.keys().sorted() == sent

    write_file("two/b.log", "8")
    expect count_starting(synced("two"), "download") == 4
    expect sync_folder("two")
      == CommandResult { stdout: "ignored   1 here, 0 in the store\nNothing was changed.\n" }
    expect Peers.downloads.sorted() == sent and Peers.count("PUT") == 4
  })
}

test "what's ignored here is shown first, each side by path, and our own folder never is" {
  with_synced("{list}=*", () => {
    expect synced("one", "--show-ignored").is_empty()

    write_files("one", "z=1 b.txt=2 b/c=3")
    for path in ["a\nb", ".foldersync/record.json", "b/d"] { Peers.put(path, "4") }
    expect sync_folder("one", "--show-ignored").stdout.lines() == [
      "ignored   b/ (here)",
      "ignored   b.txt (here)",
      "ignored   z (here)",
      "ignored   a\u{fffd}b (in the store)",
      "ignored   b/ (in the store)",
      "ignored   3 here, 2 in the store",
      "Nothing was changed.",
    ]
  })
}

// ## Paths that are shared with something ignored

test "what shares its path with something ignored is skipped and reported, on either side" {
  (lines, ignored, other) = each(("b/", "b/x", "b"), ("b/", "b/x", "B"), ("b\n!b/", "b", "b/x"))
  with_synced("a=1", () => {
    side = each(tree.Side.all)
    write_file("one/{list}", lines)
    set_file(side.other(), ignored, "ignored")
    set_file(side, other, "other")

    outcome = sync_folder("one")
    expect outcome.exit_code == 1
      and outcome.stderr.lines() == [
        "skipped   {other[..1]} ({report.place_of(side)}): it shares its path with something that's ignored",
        "foldersync: not everything is in sync yet, so run it again",
      ]

    for (found, text) in [(side, "other"), (side.other(), "ignored")] {
      files = if found is :local { files_in("one") } else { stored_files() }
      expect files.values().sorted() == [copy "1", copy lines, copy text].sorted()
    }
  })
}

test "a link that shares its path with an ignored folder gets one line, and the run fails" {
  with_synced("{list}=b/", () => {
    make_link("one/b")
    Peers.put("b/x", "1")
    outcome = sync_folder("one")
    expect outcome.exit_code == 1
      and count_starting(outcome.stderr.lines().map(line => copy line), "skipped") == 1
  })
}

test "removing a pattern doesn't delete a file that shared its path with what was ignored" {
  with_synced("b=file {list}=b/", () => {
    remove_file("one/b")
    write_file("one/b/x", "inside")
    write_file("one/{list}", "")
    expect sync_folder("one").exit_code == 1
    _ = synced("two")

    settle()
    expect stored() == "{list}= b (conflict 2027-03-01)=file b/ b/x=inside"
  })
}

test "a file that was ignored isn't taken for a rename, and overwritten by the edit that goes along" {
  path = each("x", "x/a")
  with_synced("a=1 {list}=x", () => {
    write_file("one/{path}", "1")
    write_file("one/{list}", "")
    for folder in ["one", "two"] { _ = synced(folder) }

    remove_file("one/a")
    Peers.put("a", "edited")
    settle()
    expect stored_files() == Map.of_pairs([(list, ""), ("a", "edited"), (path, "1")])
  })
}

test "an edit doesn't follow a rename to a new path in a folder that was ignored at the last run" {
  with_synced("a=1 {list}=x", () => {
    write_files("one", "x/old=2 {list}=")
    for folder in ["one", "two"] { _ = synced(folder) }

    by_hand(machine => machine.rename("one/a", "one/x/new"))
    Peers.put("a", "edited")
    settle()
    expect stored() == "{list}= a=edited x/ x/new=1 x/old=2"
  })
}

// ## Conflict copies and what's ignored

test "a conflict copy here whose name is ignored is made, and stays here" {
  with_synced("a=1 {list}=*conflict*", () => {
    write_files("one", "a=mine b=mine")
    for path in ["a", "b/c"] { Peers.put(path, "theirs") }

    lines = synced("one")
    expect count_starting(lines, "conflict") == 2 and lines.has("ignored 2 here, 0 in the store")
    expect synced("one") == ["ignored 2 here, 0 in the store"]
    expect stored() == "{list}=*conflict* a=theirs b/ b/c=theirs"
    expect files_in("one").filter((_, text) => text == "mine").keys()
      == ["a (conflict 2027-03-01)", "b (conflict 2027-03-01)"]
  })
}

test "a file in the store isn't given an ignored name, which would delete it from the other computer" {
  with_synced("{list}=*conflict*", () => {
    write_file("two/b", "file")
    write_file("one/b/c", "inside")
    _ = synced("two")

    outcome = sync_folder("one")
    expect outcome.exit_code == 1
      and outcome.stderr.contains("b (in the store): it needs a conflict copy")
    expect synced("two").is_empty() and stored() == "{list}=*conflict* b=file"
  })
}

test "a conflict copy doesn't take the name of something ignored" {
  with_synced("a=1 {list}=*01)", () => {
    write_file("one/a", "mine")
    Peers.put("a", "theirs")
    set_file(each(tree.Side.all), "a (conflict 2027-03-01)", "ignored")
    _ = synced("one")
    expect stored().contains("a (conflict 2027-03-01 2)=mine")
  })
}

test "a second spelling isn't set aside if it holds something ignored, or would come to" {
  (lines, path) = each(("/top/d/x", "D/x"), ("*conflict*", "D"), ("x\n!/top/d/x", "D/x"))
  with_synced("top/d/a=1", () => {
    write_file("one/{list}", lines)
    side = each(tree.Side.all)
    set_file(side, "top/{path}", "2")

    // This gives the other side's folder its new spelling first.
    is_respelled = each(false, true)
    if is_respelled and side is :local { Peers.move("top", "TOP") }
    if is_respelled and side is :remote { by_hand(machine => machine.rename("one/top", "one/TOP")) }

    outcome = sync_folder("one")
    expect outcome.exit_code == 1
      and outcome.stderr.contains("top/D ({report.place_of(side)}): it needs a conflict copy")
    (own, other) = if side is :local {
      (files_in("one"), stored_files())
    } else {
      (stored_files(), files_in("one"))
    }

    expect own["{if is_respelled { "TOP" } else { "top" }}/{path}"] == "2"
    expect own.size == 3 and other.size == 2
  })
}

test "removing the pattern that held up two spellings doesn't overwrite either" {
  with_synced("a=1 {list}=*conflict*", () => {
    write_files("one", "a=edited {list}=")
    Peers.put("A", "2")
    expect sync_folder("one").exit_code == 1

    _ = synced("one")
    expect ["1", "2", "edited"].all(is_stored) and stored() == contents("one")
  })
}

test "a second spelling is set aside if only the one that stays holds something ignored" {
  with_synced("d/a=1 {list}=x", () => {
    write_files("one", "d/x=2 D/b=3")
    _ = synced("one")
    expect read_file("one/d/x") == "2" and stored().contains("D (conflict 2027-03-01)/b=3")
  })
}

// ## The computer's name

test "a computer's name is 1 to 40 bytes, with no slash, backslash or control character" {
  with_synced("", () => {
    expect run_command("--help").stdout.contains("--computer NAME")
    write_file("new/a.txt", "a")
    not_utf8 = system.decode_file_name(['a', 0xff])
    for name in [
      "é".repeat(20) + "a",
      "home/laptop",
      "lap\ttop",
      "",
      "a\\b",
      "a\u{7f}",
      "a\u{85}",
      not_utf8,
    ] {
      outcome = sync_folder("new", as_computer(name))
      expect outcome.exit_code == 2
        and outcome.stdout == ""
        and outcome.stderr.contains("--computer")
    }

    by_hand(machine => expect machine.list_names("new") == ["a.txt"])
    expect Peers.requests.is_empty()

    set_peer("store", :down)
    outcome = sync_folder("new", as_computer("é".repeat(20)))
    expect outcome.exit_code == 1 and outcome.stdout == "" and outcome.stderr.contains("answer")
  })
}

fn edit_on_both(path: Str, round: Int) {
  for folder in ["one", "two"] { write_file("{folder}/{path}", "{folder}{round}") }
}

test "a conflict copy says which computer it came from, and a second that day gets a number" {
  with_synced("notes.txt=0", () => {
    for round, number in ["", " 2"] {
      edit_on_both("notes.txt", round)
      _ = synced("one", "--computer laptop")

      copy_name = "notes (conflict 2027-03-01 from desktop{number}).txt"
      outcome = sync_folder("two", "--computer desktop")
      [conflict, first, second, summary] = outcome.stdout.lines() else panic("{outcome.stdout}")
      expect outcome.exit_code == 0
      expect conflict
        == "conflict  notes.txt -> {copy_name} (both sides changed it, and this is the version from here)"
      expect [first, second].sorted()
        == ["download  notes.txt (added)", "upload    {copy_name} (added)"]
      expect summary == "1 uploaded, 1 downloaded, 0 moved, 0 deleted, 1 conflict copy."

      expect synced("one", "--computer laptop") == ["download {copy_name} (added)"]
      expect read_file("one/{copy_name}") == "two{round}"
    }
  })
}

test "a computer's name isn't remembered, and another computer's copy doesn't use a number up" {
  with_synced("notes.txt=0", () => {
    edit_on_both("notes.txt", 1)
    for (folder, name) in [("one", "laptop"), ("two", "desktop"), ("one", "laptop")] {
      _ = synced(folder, as_computer(name))
    }

    edit_on_both("notes.txt", 2)
    _ = synced("two", "--computer desktop")
    (options, origin) = each(("--computer 'Büro PC #2'", " from Büro PC #2"), ("", ""))
    _ = synced("one", options)
    expect stored() == contents("one")
      and stored_files() == Map.of_pairs([
        ("notes.txt", "two2"),
        ("notes (conflict 2027-03-01 from desktop).txt", "two1"),
        ("notes (conflict 2027-03-01{origin}).txt", "one2"),
      ])
  })
}

test "a file that makes way for a folder only gets the computer's name if it's from here" {
  with_synced("", () => {
    write_files("one", "x=1 y/f=2")
    Peers.put("x/f", "3")
    Peers.put("y", "4")
    _ = synced("one", "--computer laptop")
    expect stored() == contents("one")
      and stored()
        == "x (conflict 2027-03-01 from laptop)=1 x/ x/f=3 y (conflict 2027-03-01)=4 y/ y/f=2"
  })
}

test "a long name is shortened to make room for the computer's" {
  name = "n".repeat(250) + ".txt"
  with_synced("{name}=0", () => {
    write_file("one/{name}", "mine")
    Peers.put(name, "theirs")
    _ = synced("one", "--computer laptop")
    copy_name = "n".repeat(217) + " (conflict 2027-03-01 from laptop).txt"
    expect copy_name.size == 255 and stored() == contents("one")
    expect stored_files() == Map.of_pairs([(name, "theirs"), (copy_name, "mine")])
  })
}

const odd_names: List<Text> = [
  "-x",
  "--show-ignored",
  " Ann's  PC ",
  "pc.lan",
  "..",
  "Mac (2)",
  ":-)",
  "a) (conflict b",
  "(",
  "%2F?#&<*;",
  "e\u{301}日本",
]

test "a computer's name is used just as it's given" {
  name = each(odd_names)
  with_synced("a=0", () => {
    edit_on_both("a", 1)
    for folder in ["one", "two", "one"] { _ = synced(folder, as_computer(name)) }
    expect_everywhere("a (conflict 2027-03-01 from {name})=two1 a=one1")
  })
}

test "a copy of the list is obeyed on both computers, whatever name it has in it" {
  name = each(odd_names)
  with_synced("{list}=", () => {
    write_file("one/{list}", "*.log")
    write_file("two/{list}", "*.key")
    for folder in ["one", "two", "one"] { _ = synced(folder, as_computer(name)) }
    expect_everywhere("{list} (conflict 2027-03-01 from {name})=*.key {list}=*.log")

    for folder in ["one", "two"] {
      write_file("{folder}/my.key", "private")
      expect synced(folder) == ["ignored 1 here, 0 in the store"]
    }
  })
}

test "a copy of a copy leaves the first computer's name whole" {
  first = "a (conflict 2027-02-01 from pc.lan)"
  with_synced("", () => {
    edit_on_both(first, 1)
    for folder in ["one", "two", "one"] { _ = synced(folder, as_computer(folder)) }
    expect_everywhere("{first} (conflict 2027-03-01 from two)=two1 {first}=one1")
  })
}

test "after a kill, a copy with brackets in its name still keeps an edit from following" {
  with_synced("a=1 b=2", () => {
    by_hand(machine => machine.rename("two/b", "two/a"))
    for name in ["a", "b"] { write_file("one/{name}", "new {name}") }
    _ = synced("two")

    _ = simulate(only: [:crash], () => sync_folder("one", as_computer("Mac (2)")))
    _ = synced("one", "--max-delete 100 {as_computer("Mac (2)")}")
    expect stored() == "a (conflict 2027-03-01 from Mac (2))=new a a=2 b=new b"
  })
}

test "two computers that sync at the same time each put their name on their own version" {
  set_time_limit(120s)
  with_synced("a=0", () => {
    edit_on_both("a", 1)
    Peers.put("a", "theirs")
    names = each(["laptop", "desktop"], ["pc", "pc"])
    _ = simulate(only: [], () => tasks.map_index(2, index => {
      sync_folder(Computer.all[index].name, as_computer(names[index]))
    }))

    for index in [0, 1, 0] {
      _ = synced(Computer.all[index].name, as_computer(names[index]))
    }

    expect_everywhere(stored())
    expect stored_files().values().sorted() == ["one1", "theirs", "two1"]
    for path, text in stored_files() {
      expect if text == "theirs" {
        path == "a"
      } else {
        path.starts_with("a (conflict 2027-03-01 from {names[if text == "one1" { 0 } else { 1 }]}")
      }
    }
  })
}

test "whatever fails during a conflict, only the version from here gets the computer's name" {
  set_time_limit(120s)
  with_synced("a=1", () => {
    write_file("one/a", "mine")
    Peers.put("a", "theirs")

    _ = simulate(() => sync_folder("one", "--computer laptop"))
    _ = synced("one", "--computer laptop")
    expect stored() == "a (conflict 2027-03-01 from laptop)=mine a=theirs"
    expect contents("one") == stored()
  })
}
