// What earlier versions of the program left in `.foldersync`.
import codec
import sha256
import server/scenarios { Peers, read_file, remove_file, run_command, set_peer, write_file }
import ../fake_store { FakeStore }
import ../tree
import ./helpers {
  by_hand, contents, is_stored, record_by_hand, set_file, settle, stored, sync_folder, synced, url,
  with_synced,
}

with scenarios, Peers = FakeStore {}

test "a record from before there was a journal still opens, and is still checked" {
  with_synced("a=a", () => {
    digest = "ca978112ca1bbdcafac231b39a23dc4da786eff8147c4e72b9807785afee48bb"
    paths = `{"a":{"digest":"` + digest + `","etag":"\"1\""},"d":{}}`
    saved = `{"store":"` + url() + `/","paths":` + paths + "\}"
    for (record, address, exit_code, word) in [
      (saved[..], "{url()}/", 1, "answer"),
      (saved[..], "{url()}/other/", 2, "afresh"),
      (saved[..], url(), 1, "answer"),
      (saved[..70], "{url()}/", 2, "damaged"),
    ] {
      write_file("one/.foldersync/record.json", record)
      set_peer("store", :down, optional: true)
      outcome = run_command("one {address}")
      expect outcome.exit_code == exit_code
        and outcome.stdout == ""
        and outcome.stderr.contains(word)
    }

    write_file("one/.foldersync/record.json", saved)
    set_peer("store", :ok)
    Peers.remove("a")
    expect synced("one", "--max-delete 100") == ["delete a (here)"]
  })
}

test "an older record that has a forgotten path, and a file with no ETag, still opens" {
  with_synced("a.txt=a b.txt=b", () => {
    paths = `{"a.txt":{"digest":"` + codec.hex(sha256.sha256("a")) + `"}}`
    saved = `{"store":"` + url() + `/","paths":` + paths + `,"forgotten":["b.txt"]}`
    write_file("one/.foldersync/record.json", saved)
    set_peer("store", :down)
    outcome = sync_folder("one")
    expect outcome.exit_code == 1 and outcome.stdout == "" and outcome.stderr.contains("answer")
  })
}

test "what an earlier version left in its own folder isn't touched while the store is down" {
  with_synced("a.txt=a", () => {
    record_by_hand("a.txt", "a", stamp: "1 1799310751067592676 1799310751067592676 12")
    (download, version) = (codec.hex(sha256.sha256("x")), codec.hex(sha256.sha256("v1")))
    left: List<(Text, Text)> = each(
      [],
      [
        ("incoming/{download}", "left by a run that filled the disk"),
        ("incoming/log", "\n0123456789abcdef \{\"fini"),
      ],
      [("held/{version}-0123456789abcdef", "v1 my new work")],
    )
    for (path, text) in left { write_file("one/.foldersync/{path}", text) }

    set_peer("store", :down)
    outcome = sync_folder("one")
    expect outcome.exit_code == 1 and outcome.stdout == "" and outcome.stderr.contains("answer")
    expect left.all(((path, text)) => read_file("one/.foldersync/{path}") == text)

    restored = run_command("one {url()}/restored/")
    expect restored.exit_code == 2 and restored.stdout == "" and restored.stderr.contains("afresh")
  })
}

test "a record that already has two spellings of a name doesn't cost an edit" {
  with_synced("b=2", () => {
    record_by_hand("B", "3")
    remove_file("one/b")
    write_file("one/B", "4")
    Peers.put("b", "3")
    settle()
    expect stored() == "b (conflict 2027-03-01)=4 b=3"
  })
}

test "whatever each side has at two recorded spellings, every edit survives" {
  set_time_limit(120s)
  (first, second) = each(("b", "B"), ("d/b", "D/b"))
  with_synced("{first}=1", () => {
    record_by_hand(second, "2")
    remove_file("one/{first}")
    if first.has('/') { by_hand(machine => machine.remove("one/d")) }
    Peers.remove(first[..1])

    var edits = List<Text>()
    for (path, recorded) in [(first, "1"), (second, "2")] {
      for side in tree.Side.all {
        text: Text = each("", "1", "2", "{side} {path}")
        if text.is_empty() { continue }
        set_file(side, path, text)
        if text != recorded { edits.push(text) }
      }
    }

    _ = synced("one", "--max-delete 100")
    expect edits.all(is_stored) and contents("one") == stored()
  })
}
