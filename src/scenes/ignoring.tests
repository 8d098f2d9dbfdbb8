// What's ignored is left alone, and counted in the report.
import file_details
import system
import tasks
import server/scenarios { CommandResult, Peers, main_host, remove_file, write_file }
import ../fake_store { FakeStore }
import ../tree
import ./helpers {
  by_hand, changes_by, contents, copy_of_list, count_starting, is_stored, list, make_link, set_file,
  stored, stored_files, sync_folder, sync_with_faults, synced, vary_case_rules, with_synced,
  write_files,
}

with scenarios, Peers = FakeStore {}

fn is_asked_about(top: Str) -> Bool { Peers.requests.any(request => request.contains(" {top}")) }

test "what was synced stays on both sides while it's ignored, and is new afterwards" {
  cached = List.filled_by(7, index => "cache/{index + 1}={index + 1}")
  with_synced("a=a b=b c=c {cached.join(" ")}", () => {
    write_files("one", "{list}=cache/ cache/2=edited")
    remove_file("one/cache/1")
    if each(false, true) {
      for name in ["a", "b"] { remove_file("one/{name}") }
      before = (contents("one"), stored())
      outcome = sync_folder("one")
      expect outcome.exit_code == 3 and outcome.stderr.contains("2 of 3 files")
      expect (contents("one"), stored()) == before
      return
    }

    expect synced("one") == ["ignored 1 here, 1 in the store", "upload {list} (added)"]
    write_file("one/{list}", "")
    expect changes_by("one") == ["upload {list} (edited)"] and not is_asked_about("cache")

    expect changes_by("one") == [
      "conflict cache/2 -> cache/2 (conflict 2027-03-01) (both sides changed it, and this is the "
        + "version from here)",
      "download cache/1 (added)",
      "download cache/2 (added)",
      "upload cache/2 (conflict 2027-03-01) (added)",
    ]
    expect stored() == contents("one") and is_stored("edited")
  })
}

test "clearing an ignored folder doesn't trip the limit, or clear it anywhere else" {
  with_synced("a=0 modules/b=1 modules/c=2 modules/d=3", () => {
    write_file("one/{list}", "modules/")
    by_hand(machine => machine.remove_tree("one/modules"))
    for folder in ["one", "two", "one"] { _ = synced(folder, "--max-delete 0") }
    expect contents("one") == "{list}=modules/ a=0"
    expect stored() == contents("two") and Peers.files.size == 5
  })
}

test "a deleted folder stays to hold what's ignored, and isn't made again" {
  with_synced("a=1 b=2 old/x=3 {list}=.DS_Store", () => {
    rest = "{list}=.DS_Store a=1 b=2"
    by_hand(machine => machine.remove_tree("one/old"))
    if each(true, false) {
      write_file("two/old/.DS_Store", "4")
      _ = synced("one")
      expect changes_by("two") == ["delete old/x (here)"] and changes_by("two").is_empty()
      expect contents("two") == "{rest} old/ old/.DS_Store=4" and stored() == rest

      remove_file("two/old/.DS_Store")
      expect synced("two") == ["delete old/ (here)"]
    } else {
      Peers.put("old/.DS_Store", "4")
      expect changes_by("one") == ["delete old/x (in the store)"] and changes_by("one").is_empty()
      expect stored() == "{rest} old/ old/.DS_Store=4" and contents("one") == rest
    }
  })
}

test "a folder that stays to hold what's ignored isn't made again where a file took its place" {
  with_synced("old/x=1 {list}=*.log", () => {
    side = each(tree.Side.all)
    if side is :local {
      by_hand(machine => machine.remove_tree("one/old"))
    } else {
      Peers.remove("old")
    }

    set_file(side, "old", "file")
    set_file(side.other(), "old/a.log", "2")

    _ = synced("one")
    expect changes_by("one").is_empty()
    (own, other) = if side is :local {
      (contents("one"), stored())
    } else {
      (stored(), contents("one"))
    }

    expect own == "{list}=*.log old (conflict 2027-03-01)=file"
      and other == "{own} old/ old/a.log=2"
  })
}

test "when both computers edit the list, both versions are obeyed" {
  with_synced("{list}=", () => {
    write_file("one/{list}", "*.log")
    _ = synced("one")
    write_files("two", "{list}=*.key a.log=1 my.key=2")

    Peers.refusals["GET {list}"] = 500
    before = (contents("two"), stored())
    expect sync_folder("two").exit_code == 1 and (contents("two"), stored()) == before

    Peers.refusals.clear()
    expect count_starting(changes_by("two"), "conflict {list} -> {copy_of_list}") == 1
    expect changes_by("two").is_empty() and stored() == "{copy_of_list}=*.key {list}=*.log"
  })
}

test "what's ignored isn't read or listed, and gets no line even if it couldn't be synced" {
  with_synced("{list}=x*", () => {
    write_files("one", "x-file=1 x-folder/a=2 x-folder/.foldersync/b=3")
    make_link("one/x-link")
    write_file("one/{system.decode_file_name(['x', 0xff])}", "4")
    by_hand(_ => {
      file_details.chmod("one/x-file", 0)
      file_details.chmod("one/x-folder", 0)
    })

    for path in ["x-stored", "x-folder/c"] { Peers.put(path, "5") }
    expect synced("one") == ["ignored 4 here, 2 in the store"] and Peers.requests == ["PROPFIND "]
  })
}

test "a rename to an ignored path is a deletion, and one from it is an addition" {
  with_synced("a=1 b.log=2", () => {
    write_file("one/{list}", "*.log")
    by_hand(machine => {
      machine.rename("one/a", "one/a.log")
      machine.rename("one/b.log", "one/b")
    })

    expect sync_folder("one", "--max-delete 99").stderr.contains("1 of 1 file,")
    expect changes_by("one", "--max-delete 100")
      == ["delete a (in the store)", "upload {list} (added)", "upload b (added)"]
    expect changes_by("two", "--max-delete 100")
      == ["delete a (here)", "download {list} (added)", "download b (added)"]
    expect stored() == "{list}=*.log b.log=2 b=2" and contents("two") == stored()
  })
}

test "a folder's change of case takes what's ignored along, and its rename doesn't" {
  with_synced("d/a=1 e/b=2 {list}=*.log", () => {
    write_files("two", "d/x.log=3 e/x.log=4")
    for path in ["d/y.log", "e/y.log"] { Peers.put(path, "5") }
    by_hand(machine => {
      machine.rename("one/d", "one/D")
      machine.rename("one/e", "one/f")
    })

    vary_case_rules()
    for folder in ["one", "two", "one"] { _ = synced(folder) }
    expect stored() == "{list}=*.log D/ D/a=1 D/y.log=5 e/ e/y.log=5 f/ f/b=2"
    expect contents("two") == "{list}=*.log D/ D/a=1 D/x.log=3 e/ e/x.log=4 f/ f/b=2"
  })
}

test "what's ignored stays so, wherever a change of its folder's case is cut off" {
  set_time_limit(120s)
  with_synced("d/a=1 {list}=/d/secret", () => {
    side = each(tree.Side.all)
    set_file(side, "d/secret", "private")
    if side is :local {
      Peers.move("d", "D")
    } else {
      by_hand(machine => machine.rename("one/d", "one/D"))
    }

    main_host().edit_disk(machine => machine.ignores_case = true)
    Peers.ignores_case = true

    _ = simulate(only: [:crash], () => sync_folder("one"))
    _ = synced("one")
    expect is_stored("private") == (side is :remote)
    expect contents("one").contains("private") == (side is :local)
  })
}

test "a change that was under way is forgotten when its file is ignored" {
  with_synced("d/a=1", () => {
    write_file("one/d/a", "sent")
    Peers.outage_after = "PUT d/a"
    expect sync_folder("one").exit_code == 1
    Peers.recover()

    write_file("one/{list}", each("a", "d/"))
    _ = synced("one")
    remove_file("one/d/a")
    write_file("one/{list}", "")
    _ = synced("one")
    expect changes_by("one") == ["download d/a (added)"]
  })
}

test "whatever fails, a run obeys the new lists of both sides or changes nothing" {
  set_time_limit(120s)
  with_synced("d/a=1 d/old.key=2 old.log=3", () => {
    write_files("one", "{list}=*.log new.log=4 new.key=5")
    by_hand(machine => machine.remove_tree("one/d"))
    Peers.put(list, "*.key")
    Peers.remove("old.log")

    sync_with_faults()
    _ = synced("one", "--max-delete 100")
    lists = "{copy_of_list}=*.log {list}=*.key"
    expect stored() == "{lists} d/ d/old.key=2"
    expect contents("one") == "{lists} new.key=5 new.log=4 old.log=3"
  })
}

test "two computers that add patterns and sync at the same time each keep their files private" {
  set_time_limit(120s)
  with_synced("{list}=", () => {
    write_files("one", "{list}=*.log a.log=1")
    write_files("two", "{list}=*.key my.key=2")

    _ = simulate(only: [], () => tasks.map(["one", "two"], folder => sync_folder(folder)))
    for folder in ["one", "two", "one"] { _ = synced(folder) }
    expect stored_files().values().sorted() == ["*.key", "*.log"]
  })
}

// ## The report on what's ignored

test "patterns work in a first sync, on the computer that has the list and on one that doesn't" {
  with_synced("", () => {
    for folder in ["one", "two"] { remove_file("{folder}/.foldersync/record.json") }
    write_file("one/{list}", "*.log\n!keep.log\nbuild/\n/secret\ndocs/**/*.tmp\n")
    write_files("one", "a.LOG=1 keep.log=2 build/keep.log=3 secret=4")
    write_files("one", "docs/x.tmp=5 docs/build=6 docs/secret=7")
    outcome = sync_folder("one", "--show-ignored")
    expect outcome.exit_code == 0
      and outcome.stdout.lines().last_items(6) == [
        "ignored   a.LOG (here)",
        "ignored   build/ (here)",
        "ignored   docs/x.tmp (here)",
        "ignored   secret (here)",
        "ignored   4 here, 0 in the store",
        "4 uploaded, 0 downloaded, 0 moved, 0 deleted, 0 conflict copies.",
      ]

    sent: List<Text> = [list, "docs/build", "docs/secret", "keep.log"]
    expect Peers.files.keys().sorted() == sent

    write_file("two/b.log", "8")
    expect count_starting(synced("two"), "download") == 4
    expect sync_folder("two")
      == CommandResult { stdout: "ignored   1 here, 0 in the store\nNothing was changed.\n" }
    expect Peers.downloads.sorted() == sent and Peers.count("PUT") == 4
  })
}

test "what's ignored here is shown first, each side by path, and our own folder never is" {
  with_synced("{list}=*", () => {
    expect synced("one", "--show-ignored").is_empty()

    write_files("one", "z=1 b.txt=2 b/c=3")
    for path in ["a\nb", ".foldersync/record.json", "b/d"] { Peers.put(path, "4") }
    expect sync_folder("one", "--show-ignored").stdout.lines() == [
      "ignored   b/ (here)",
      "ignored   b.txt (here)",
      "ignored   z (here)",
      "ignored   a\u{fffd}b (in the store)",
      "ignored   b/ (in the store)",
      "ignored   3 here, 2 in the store",
      "Nothing was changed.",
    ]
  })
}
