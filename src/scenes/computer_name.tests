// The computer's name, and the conflict copies that have it.
import system
import tasks
import server/scenarios { Peers, read_file, run_command, set_peer, write_file }
import ../fake_store { FakeStore }
import ./helpers {
  Computer, as_computer, by_hand, contents, expect_everywhere, list, stored, stored_files,
  sync_folder, synced, with_synced, write_files,
}

with scenarios, Peers = FakeStore {}

test "a computer's name is 1 to 40 bytes, with no slash, backslash or control character" {
  with_synced("", () => {
    expect run_command("--help").stdout.contains("--computer NAME")
    write_file("new/a.txt", "a")
    not_utf8 = system.decode_file_name(['a', 0xff])
    for name in [
      "é".repeat(20) + "a",
      "home/laptop",
      "lap\ttop",
      "",
      "a\\b",
      "a\u{7f}",
      "a\u{85}",
      not_utf8,
    ] {
      outcome = sync_folder("new", as_computer(name))
      expect outcome.exit_code == 2
        and outcome.stdout == ""
        and outcome.stderr.contains("--computer")
    }

    by_hand(machine => expect machine.list_names("new") == ["a.txt"])
    expect Peers.requests.is_empty()

    set_peer("store", :down)
    outcome = sync_folder("new", as_computer("é".repeat(20)))
    expect outcome.exit_code == 1 and outcome.stdout == "" and outcome.stderr.contains("answer")
  })
}

fn edit_on_both(path: Str, round: Int) {
  for folder in ["one", "two"] { write_file("{folder}/{path}", "{folder}{round}") }
}

test "a conflict copy says which computer it came from, and a second that day gets a number" {
  with_synced("notes.txt=0", () => {
    for round, number in ["", " 2"] {
      edit_on_both("notes.txt", round)
      _ = synced("one", "--computer laptop")

      copy_name = "notes (conflict 2027-03-01 from desktop{number}).txt"
      outcome = sync_folder("two", "--computer desktop")
      [conflict, first, second, summary] = outcome.stdout.lines() else panic("{outcome.stdout}")
      expect outcome.exit_code == 0
      expect conflict
        == "conflict  notes.txt -> {copy_name} (both sides changed it, and this is the version from here)"
      expect [first, second].sorted()
        == ["download  notes.txt (added)", "upload    {copy_name} (added)"]
      expect summary == "1 uploaded, 1 downloaded, 0 moved, 0 deleted, 1 conflict copy."

      expect synced("one", "--computer laptop") == ["download {copy_name} (added)"]
      expect read_file("one/{copy_name}") == "two{round}"
    }
  })
}

test "a computer's name isn't remembered, and another computer's copy doesn't use a number up" {
  with_synced("notes.txt=0", () => {
    edit_on_both("notes.txt", 1)
    for (folder, name) in [("one", "laptop"), ("two", "desktop"), ("one", "laptop")] {
      _ = synced(folder, as_computer(name))
    }

    edit_on_both("notes.txt", 2)
    _ = synced("two", "--computer desktop")
    (options, origin) = each(("--computer 'Büro PC #2'", " from Büro PC #2"), ("", ""))
    _ = synced("one", options)
    expect stored() == contents("one")
      and stored_files() == Map.of_pairs([
        ("notes.txt", "two2"),
        ("notes (conflict 2027-03-01 from desktop).txt", "two1"),
        ("notes (conflict 2027-03-01{origin}).txt", "one2"),
      ])
  })
}

test "a file that makes way for a folder only gets the computer's name if it's from here" {
  with_synced("", () => {
    write_files("one", "x=1 y/f=2")
    Peers.put("x/f", "3")
    Peers.put("y", "4")
    _ = synced("one", "--computer laptop")
    expect stored() == contents("one")
      and stored()
        == "x (conflict 2027-03-01 from laptop)=1 x/ x/f=3 y (conflict 2027-03-01)=4 y/ y/f=2"
  })
}

test "a long name is shortened to make room for the computer's" {
  name = "n".repeat(250) + ".txt"
  with_synced("{name}=0", () => {
    write_file("one/{name}", "mine")
    Peers.put(name, "theirs")
    _ = synced("one", "--computer laptop")
    copy_name = "n".repeat(217) + " (conflict 2027-03-01 from laptop).txt"
    expect copy_name.size == 255 and stored() == contents("one")
    expect stored_files() == Map.of_pairs([(name, "theirs"), (copy_name, "mine")])
  })
}

const odd_names: List<Text> = [
  "-x",
  "--show-ignored",
  " Ann's  PC ",
  "pc.lan",
  "..",
  "Mac (2)",
  ":-)",
  "a) (conflict b",
  "(",
  "%2F?#&<*;",
  "e\u{301}日本",
]

test "a computer's name is used just as it's given" {
  name = each(odd_names)
  with_synced("a=0", () => {
    edit_on_both("a", 1)
    for folder in ["one", "two", "one"] { _ = synced(folder, as_computer(name)) }
    expect_everywhere("a (conflict 2027-03-01 from {name})=two1 a=one1")
  })
}

test "a copy of the list is obeyed on both computers, whatever name it has in it" {
  name = each(odd_names)
  with_synced("{list}=", () => {
    write_file("one/{list}", "*.log")
    write_file("two/{list}", "*.key")
    for folder in ["one", "two", "one"] { _ = synced(folder, as_computer(name)) }
    expect_everywhere("{list} (conflict 2027-03-01 from {name})=*.key {list}=*.log")

    for folder in ["one", "two"] {
      write_file("{folder}/my.key", "private")
      expect synced(folder) == ["ignored 1 here, 0 in the store"]
    }
  })
}

test "a copy of a copy leaves the first computer's name whole" {
  first = "a (conflict 2027-02-01 from pc.lan)"
  with_synced("", () => {
    edit_on_both(first, 1)
    for folder in ["one", "two", "one"] { _ = synced(folder, as_computer(folder)) }
    expect_everywhere("{first} (conflict 2027-03-01 from two)=two1 {first}=one1")
  })
}

test "after a kill, a copy with brackets in its name still keeps an edit from following" {
  with_synced("a=1 b=2", () => {
    by_hand(machine => machine.rename("two/b", "two/a"))
    for name in ["a", "b"] { write_file("one/{name}", "new {name}") }
    _ = synced("two")

    _ = simulate(only: [:crash], () => sync_folder("one", as_computer("Mac (2)")))
    _ = synced("one", "--max-delete 100 {as_computer("Mac (2)")}")
    expect stored() == "a (conflict 2027-03-01 from Mac (2))=new a a=2 b=new b"
  })
}

test "two computers that sync at the same time each put their name on their own version" {
  set_time_limit(120s)
  with_synced("a=0", () => {
    edit_on_both("a", 1)
    Peers.put("a", "theirs")
    names = each(["laptop", "desktop"], ["pc", "pc"])
    _ = simulate(only: [], () => tasks.map_index(2, index => {
      sync_folder(Computer.all[index].name, as_computer(names[index]))
    }))

    for index in [0, 1, 0] {
      _ = synced(Computer.all[index].name, as_computer(names[index]))
    }

    expect_everywhere(stored())
    expect stored_files().values().sorted() == ["one1", "theirs", "two1"]
    for path, text in stored_files() {
      expect if text == "theirs" {
        path == "a"
      } else {
        path.starts_with("a (conflict 2027-03-01 from {names[if text == "one1" { 0 } else { 1 }]}")
      }
    }
  })
}

test "whatever fails during a conflict, only the version from here gets the computer's name" {
  set_time_limit(120s)
  with_synced("a=1", () => {
    write_file("one/a", "mine")
    Peers.put("a", "theirs")

    _ = simulate(() => sync_folder("one", "--computer laptop"))
    _ = synced("one", "--computer laptop")
    expect stored() == "a (conflict 2027-03-01 from laptop)=mine a=theirs"
    expect contents("one") == stored()
  })
}
