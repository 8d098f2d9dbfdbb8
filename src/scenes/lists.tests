// Reading and syncing the lists of what to ignore, and lists that can't be used.
import file_details
import server/scenarios { CommandResult, Peers, read_file, remove_file, set_peer, write_file }
import ../fake_store { FakeStore }
import ./helpers {
  by_hand, changes_by, copy_of_list, list, make_link, stored, sync_folder, synced, with_synced,
}

with scenarios, Peers = FakeStore {}

// Expects a run of "one" that has work to do to change nothing, and to name a list and its flaw.
fn expect_list_refused(exit_code: u8, path: Str, flaw: Str) -> ignorable CommandResult {
  write_file("one/mine", "mine")
  Peers.put("theirs", "theirs")
  before = (stored(), read_file("one/.foldersync/record.json"))

  outcome = sync_folder("one")
  expect outcome.exit_code == exit_code
  expect outcome.stderr.contains("the list {path} (") and outcome.stderr.contains(flaw)
  expect (stored(), read_file("one/.foldersync/record.json")) == before
  expect read_file("one/theirs") is none
  outcome
}

test "a list may have comments and odd characters, and only counts at the top" {
  with_synced("a.txt=a", () => {
    lines = "\u{feff}# not a pattern: ../x\r\n\r\n  *.log \r\n!keep.log\r\n/build/\r\n"
    write_file("one/{list}", lines + "docs/**/*.tmp\r\n~$*\r\n[...")
    write_file("one/sub/{list}", "../only the top one is a list\n")
    set_peer("store", :down)
    outcome = sync_folder("one", "--show-ignored")
    expect outcome.exit_code == 1 and outcome.stdout == "" and outcome.stderr.contains("answer")
  })
}

test "a bad line here is named before the store is called" {
  with_synced("a.txt=a", () => {
    if each(true, false) {
      write_file("one/{list}", "# mine\n\n*.log\n./build\n")
      expect expect_list_refused(2, list, "line 4").stdout == ""
    } else {
      write_file("one/{list}", "*\n")
      write_file("one/{copy_of_list}", "*.key\n!\n")
      expect expect_list_refused(2, copy_of_list, "line 2").stdout == ""
    }

    expect Peers.requests.is_empty()
  })
}

test "a bad line is named in a copy of the list, whatever its case and its computer's name" {
  with_synced("a.txt=a", () => {
    (path, text, flaw): (Text, Str, Str) = each(
      ("{list} (conflict 2027-01-07 from Mac (2) 2)", "*.key\nbuild//out\n", "line 2"),
      (
        ".FolderSyncIgnore (conflict 2027-01-06 from pc.lan) (conflict 2027-01-07)",
        "# mine\n\n../up\n",
        "line 3",
      ),
    )
    if each(true, false) { write_file("one/{list}", "*.log\n") }
    write_file("one/{path}", text)
    expect expect_list_refused(2, path, flaw).stdout == ""
  })
}

test "a file whose name only starts as a copy of the list does isn't read as one" {
  with_synced("a.txt=a", () => {
    for ending in ["(conflict 2027-01-07) (copy)", "(conflict 2027-01-07 from pc).bak"] {
      write_file("one/{list} {ending}", "../up\n")
    }

    set_peer("store", :down)
    outcome = sync_folder("one")
    expect outcome.exit_code == 1 and outcome.stdout == "" and outcome.stderr.contains("answer")
  })
}

test "a list here that isn't a readable, regular UTF-8 file is named before the store is called" {
  with_synced("a.txt=a", () => {
    flaw = each("folder", "link", "UTF-8", "denied")
    match flaw {
      "folder" => write_file("one/{list}/list", "*.log\n")
      "link" => make_link("one/{list}")
      "UTF-8" => write_file("one/{list}", List.filled(1, u8(0xff)))
      else => {
        write_file("one/{list}", "*.log\n")
        by_hand(_ => file_details.chmod("one/.foldersyncignore", 0))
      }
    }

    expect expect_list_refused(2, list, flaw).stdout == "" and Peers.requests.is_empty()
  })
}

test "a bad list in the store is named, and its download is reported" {
  with_synced("a=1", () => {
    path = each(list, copy_of_list)
    Peers.put(path, each(copy "a\nb//c".bytes, ['a', '\n', 0xff]))
    expect expect_list_refused(1, path, "line 2").stdout == "download  {path} (only to compare)\n"
  })
}

test "a list that the store won't give isn't taken for empty" {
  with_synced("a=1", () => {
    flaw = each("isn't a file", "403", "500", "503")
    Peers.put(if flaw == "isn't a file" { "{list}/list" } else { list }, "*.log")
    if flaw == "503" { Peers.outage_from = "GET {list}" }
    if flaw.to_int() is some(status) { Peers.refusals["GET {list}"] = status }
    expect expect_list_refused(1, list, flaw).stdout == ""
  })
}

test "a list is synced like any file, and only downloaded again when it changes" {
  with_synced("", () => {
    write_file("one/{list}", "a")
    expect synced("one") == ["upload {list} (added)"]
      and synced("two") == ["download {list} (added)"]
    expect synced("one").is_empty() and synced("two").is_empty() and Peers.count("GET") == 1

    write_file("one/{list}", "b")
    expect synced("one") == ["download {list} (only to compare)", "upload {list} (edited)"]
    expect synced("two") == ["download {list} (edited)"] and Peers.count("GET") == 3
  })
}

test "a list that was downloaded before an outage is obeyed by the next run, and not fetched again" {
  with_synced("", () => {
    Peers.put(list, "*.key")
    Peers.put("a", "1")
    write_file("one/my.key", "private")
    Peers.outage_from = "GET a"
    expect sync_folder("one").exit_code == 1

    Peers.recover()
    expect changes_by("one") == ["download {list} (added)", "download a (added)"]
    expect Peers.requests == ["PROPFIND ", "GET a"]
  })
}

test "a list whose ETag is known gets one line, if it's downloaded to obey and then put in place" {
  with_synced("old=a", () => {
    Peers.move("old", list)
    remove_file("one/old")
    expect synced("one") == ["download {list} (added)"] and Peers.count("GET") == 1
  })
}
