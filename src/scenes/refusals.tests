// Runs that can't start, steps that are refused, and paths that are skipped.
import file_details
import server/scenarios {
  CommandResult, Peers, checkpoint, read_file, run_command, set_peer, write_file,
}
import ../fake_store { FakeStore }
import ../tree
import ./helpers {
  by_hand, contents, is_stored, make_link, set_file, settle, stored, sync_folder, synced, url,
  with_synced,
}

with scenarios, Peers = FakeStore {}

test "a run that can't start says why, and changes nothing" {
  with_synced("a=1", () => {
    expect run_command("--help").stdout.contains("--max-delete PERCENT")
    for arguments in [
      "one",
      "missing {url()}",
      "one ftp://store/dav",
      "one {url()}?a=1",
      "one {url()} --max-delete 101",
      "one {url()} --max-delete -1",
      "one {url()}/other",
    ] {
      expect run_command(arguments).exit_code == 2
    }

    write_file("one/.foldersync/record.json", "\{")
    outcome = sync_folder("one")
    expect outcome.exit_code == 2
      and outcome.stderr.contains("the record of the last sync is damaged")
    expect Peers.requests.is_empty()
  })
}

test "a bad URL or computer's name is refused, with a word on what's wrong" {
  with_synced("a.txt=a", () => {
    (arguments, word): (Text, Str) = each(
      ("{url()}?user=ann", "query"),
      ("ftp://127.0.0.1:1/", "https"),
      ("{url()} --computer ''", "--computer"),
    )
    outcome = run_command("one {arguments}")
    expect outcome.exit_code == 2 and outcome.stdout == "" and outcome.stderr.contains(word)
  })
}

test "a store that's missing, down or won't let us in isn't taken for empty" {
  with_synced("a=1", () => {
    set_peer("store", each(:status(404), :status(401), :status(200), :status(503), :down, :stall))
    expect sync_folder("one", "--max-delete 100").exit_code == 1 and contents("one") == "a=1"
  })
}

test "the store gets the token or the password, and the user never sees it" {
  with_synced("", () => {
    (variables, expected) = each(
      ("FOLDERSYNC_TOKEN=placeholder", "Bearer placeholder"),
      ("FOLDERSYNC_USER=ann FOLDERSYNC_PASSWORD=placeholder", "Basic YW5uOnBsYWNlaG9sZGVy"),
    )
    since = checkpoint()
    expect run_command("{variables} one {url()}")
      == CommandResult { stdout: "Nothing was changed.\n" }
    expect since.outgoing_calls("PROPFIND")[0].header("authorization") == expected
  })
}

test "a file that the store refuses holds up no other, and is sent the next time" {
  with_synced("", () => {
    for name in ["a", "b", "d/c"] { write_file("one/{name}", "1") }
    Peers.refusals = Map.of_pairs([("PUT a", 507), ("MKCOL d", 403)])
    outcome = sync_folder("one")
    expect outcome.exit_code == 1 and stored() == "b=1"
    expect outcome.stderr.lines() == [
      "failed    create d: the store answered with status 403",
      "failed    upload a: the store answered with status 507",
      "foldersync: not everything is in sync yet, so run it again",
    ]

    Peers.refusals.clear()
    expect synced("one") == ["create d/ (in the store)", "upload a (added)", "upload d/c (added)"]
  })
}

test "a folder gets no line if the store refuses to delete a file in it" {
  with_synced("d/1=1 d/2=2 a=3 b=4", () => {
    by_hand(machine => machine.remove_tree("one/d"))
    Peers.refusals["DELETE d/1"] = 403
    expect sync_folder("one").stderr.lines() == [
      "failed    delete d/1: the store answered with status 403",
      "foldersync: not everything is in sync yet, so run it again",
    ]
  })
}

test "whichever step holds a folder up, on either side, only that step gets a line" {
  with_synced("d/e/1=1 d/2=2 other/3=3", () => {
    (side, is_moved) = (each(tree.Side.all), each(false, true))
    if is_moved { set_file(side.other(), "moved", "1") }
    if side is :local {
      for path in ["d", "other"] { Peers.remove(path) }
      by_hand(_ => file_details.chmod("one/d/e", 0o500))
    } else {
      by_hand(machine => for path in ["d", "other"] { machine.remove_tree("one/{path}") })
      for method in ["DELETE", "MOVE"] { Peers.refusals["{method} d/e/1"] = 403 }
    }

    outcome = sync_folder("one", "--max-delete 100")
    [failure, _] = outcome.stderr.lines() else panic("{outcome.stderr}")
    expect outcome.exit_code == 1 and failure.contains(" d/e/1: ")
    expect outcome.stdout.contains("delete    other/ (")

    Peers.refusals.clear()
    if side is :local { by_hand(_ => file_details.chmod("one/d/e", 0o700)) }
    settle()
    expect stored() == if is_moved { "moved=1" } else { "" }
  })
}

test "nothing in the store is written through a link, or into the record's folder" {
  with_synced("", () => {
    write_file("outside/a", "private")
    by_hand(machine => file_details.make_symlink_below(machine, "one/link", "outside"))
    Peers.put("link/a", "planted")
    Peers.put(".foldersync/record.json", "planted")

    expect sync_folder("one") == CommandResult {
      stdout: "Nothing was changed.\n",
      stderr: "skipped   link (here): it isn't a regular file or a folder\n",
    }

    expect read_file("outside/a") == "private"
      and read_file("one/.foldersync/record.json") != "planted"
  })
}

test "a folder that's left out for a link whose name differs only in case is reported" {
  with_synced("music/a=1", () => {
    by_hand(machine => file_details.make_symlink_below(machine, "one/Music", "music"))
    write_file("one/music/a", "edited")

    outcome = sync_folder("one")
    expect outcome.exit_code == 1
    expect outcome.stderr.lines()[..2] == [
      "skipped   Music (here): it isn't a regular file or a folder",
      "skipped   music (here): its name differs only in case from Music, which is skipped",
    ]

    by_hand(machine => machine.remove("one/Music"))
    expect synced("one") == ["upload music/a (edited)"]
  })
}

test "wherever a link is, each file reaches the other side or is reported as skipped" {
  set_time_limit(120s)
  with_synced("", () => {
    paths: List<Text> = ["a", "A", "a/b", "A/b", "a/B"]
    (link, mine, theirs) = (each(paths), each(paths), each(paths))
    if tree.is_within(link, Set.of([mine])) or tree.is_within(mine, Set.of([link])) { return }
    make_link("one/{link}")
    write_file("one/{mine}", "mine")
    Peers.put(theirs, "theirs")

    lines = sync_folder("one").stderr.lines().map(line => line.words().map(word => copy word))
    told = Set.of(lines.filter(words => words[0] == "skipped").map(words => copy words[1]))
    expect is_stored("mine") or tree.is_within(mine, told)
    expect contents("one").contains("=theirs") or tree.is_within(theirs, told)
  })
}

test "a file that's renamed to a skipped path is deleted, and comes back once that can be read" {
  Peers.has_hash_etags = false
  with_synced("a=1 b=2", () => {
    Peers.move("a", "locked")
    Peers.refusals["GET locked"] = 403
    expect sync_folder("one", "--max-delete 49").exit_code == 3
    expect sync_folder("one").exit_code == 1 and contents("one") == "b=2"

    Peers.refusals.clear()
    expect synced("one") == ["download locked (added)"]
  })
}
