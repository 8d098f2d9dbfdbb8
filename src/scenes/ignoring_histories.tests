// Random histories with patterns, checked against what each pattern plainly means.
import server/scenarios { CommandResult, Peers, remove_file, write_file }
import ../fake_store { FakeStore }
import ../report_lines { Entries }
import ../tree
import ./acts { Act }
import ./helpers {
  Computer, changes_by, entries_in, files_in, files_of, killed_sync, list, settle, stored_entries,
  stored_files, sync_folder, with_synced,
}

with scenarios, Peers = FakeStore {}

table Line     | text: Str {
  any_a        | "a"
  top_b        | "/b"
  folders_b    | "b/"
  in_a         | "a/*"
  not_folder_a | "!a/"
  copies       | "*conflict*"
}

// What each line means, worked out by hand. The path is in lower case.
fn Line.matches(self, path: Str, is_folder: Bool) -> Bool {
  match self {
    :any_a => tree.name(path) == "a"
    :top_b => path == "b"
    :folders_b => tree.name(path) == "b" and is_folder
    :in_a => tree.parent(path) == "a"
    :not_folder_a => tree.name(path) == "a" and is_folder
    :copies => tree.name(path).contains("conflict")
  }
}

// `lists` has the text of each.
fn is_ignored_by(lists: [Text], path: Str, is_folder: Bool) -> Bool {
  if path.is_empty() or path.starts_with(list) { return false }
  is_ignored_by(lists, tree.parent(path), true) or lists.any(text => {
    lines = text.lines().filter_map(
      line => Line.all.first_where(known => known.text == line).map(known => copy known)
    )
    lines.last_where(line => line.matches(path.lower_ascii(), is_folder)) is some(last)
      and last is not :not_folder_a
  })
}

fn lists_in(entries: Entries) -> List<Text> {
  files_of(entries).filter((path, _) => path.starts_with(list)).values()
}

fn ignored_in(entries: Entries, lists: [Text]) -> Entries {
  entries.filter((path, file) => is_ignored_by(lists, path, file is none))
}

// Leaves out what's ignored, and each folder that the other side lacks and that holds some of that.
fn shared_in(entries: Entries, other: Entries, lists: [Text]) -> Entries {
  ignored = ignored_in(entries, lists)
  entries.filter((path, _) => {
    not ignored.has(path)
      and (other.has(path) or not ignored.any((inner, _) => inner.starts_with("{path}/")))
  })
}

// Each thing that was ignored has to be as it was, though its folders may have changed their case.
// All that can be new among them is a conflict copy of one of that side's own files.
fn expect_left_alone(before: Entries, after: Entries, lists: [Text]) {
  var others = ignored_in(after, lists)
  for path, file in ignored_in(before, lists) {
    kept = others.keys().first_where(now => {
      now.equals_no_case_ascii(path) and tree.name(now) == tree.name(path) and others[now] == file
    })

    others.swap_remove(kept else panic("{path} was ignored, and has been changed"))
  }

  expect others.all((path, file) => path.contains("conflict") and before.values().has(file))
}

// Syncs a computer, and checks what has to hold of any run.
fn check_ignoring(computer: Computer, is_killed: Bool = false) {
  (local, remote) = (entries_in(computer.name), stored_entries())
  lists = lists_in(local) + lists_in(remote)
  Peers.requests.clear()

  var outcome: CommandResult? = none
  if is_killed {
    _ = killed_sync(computer, operations: 250)
  } else {
    outcome = sync_folder(computer.name, "--max-delete 100")
  }

  (here, there) = (entries_in(computer.name), stored_entries())
  expect_left_alone(local, here, lists)
  expect_left_alone(remote, there, lists)
  for path, file in ignored_in(remote, lists) {
    expect not Peers.requests.has("{if file is none { "PROPFIND" } else { "GET" }} {path}")
  }

  ended = outcome else return
  if ended.exit_code != 0 {
    expect ended.exit_code == 1 and ended.stderr.starts_with("skipped")
    expect ended.stderr.lines().all(line => {
      (line.starts_with("skipped") and line.ends_with("ignored")) or line.ends_with("run it again")
    })

    return
  }

  expect shared_in(here, there, lists) == shared_in(there, here, lists)
  if Set.of(lists_in(here)) == Set.of(lists) { expect changes_by(computer.name).is_empty() }
}

// Gives a computer just one list, and syncs each twice, so that it's the only one that counts.
fn share_list(lines: [Line]) {
  for path in files_in("one").keys().filter(path => path.starts_with(list)) {
    remove_file("one/{path}")
  }

  write_file("one/{list}", lines.map(line => line.text).join("\n"))
  sync_both_twice()
}

fn sync_both_twice() {
  for _ in 0..2 {
    for computer in Computer.all { check_ignoring(computer) }
  }
}

// The texts of the files that aren't lists, on each computer and in the store.
fn texts_everywhere() -> List<Set<Text>> {
  [files_in("one"), files_in("two"), stored_files()].map(files => {
    Set.of(files.filter((path, _) => not path.starts_with(list)).values())
  })
}

data Spell { acts: [Act; 2], lines: [Line; 2]?, is_killed: Bool }

test "whatever two people do and ignore, that's left alone, and no change of pattern costs a file" (
  spells: [Spell; 6],
  last_lines: [Line; 2],
) {
  set_time_limit(120s)
  with_synced("a/b=first b/a=second", () => {
    for number, spell in spells {
      computer = Computer.all[number % 2]
      for index, act in spell.acts { act.enact(computer, "text {number} {index}") }
      if spell.lines is some(lines) {
        write_file("{computer.name}/{list}", lines.map(line => line.text).join("\n"))
      }

      check_ignoring(computer, spell.is_killed)
    }

    sync_both_twice()
    for count in [2, 0] {
      before = texts_everywhere()
      share_list(last_lines[..count])
      for index, texts in texts_everywhere() { expect texts.has_all(before[index]) }
    }

    settle()
  })
}
