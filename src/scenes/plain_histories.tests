// Random histories in which the same bytes come up again, checked against a plain sync.
import server/scenarios { Peers, read_file, remove_file, wait, write_file }
import ../fake_store { FakeStore }
import ../plain_sync { Files }
import ./helpers {
  Computer, as_computer, entries_in, files_in, killed_sync, list, stored_entries, stored_files,
  synced, with_synced,
}

with scenarios, Peers = FakeStore {}

table Name | path: Str {
  a        | "a"
  b        | "b"
  c        | "c"
  d_a      | "d/a"
}

table Wording | text: Str {
  red         | "red"
  tan         | "tan"
  sky         | "sky"
  blank       | ""
}

type Edit = write(Name, Wording) | remove(Name) | copy_over(Name, Name) | move_over(Name, Name)

// What a run calls its computer, if anything.
table Alias  | text: Str {
  nameless   | ""
  plain      | "pc"
  upper      | "PC"
  numbered   | "pc 2"
  punctuated | "pc.lan (2)"
}

fn Alias.option(self) -> Text {
  if self is :nameless { "" } else { as_computer(@text) }
}

// The computers take turns to edit and sync. A pause lets a run trust the files' stamps.
data Turn { edits: [Edit; 2], pauses: Bool, is_killed_first: Bool, alias: Alias }

fn Edit.enact(self, folder: Str) {
  match self {
    :write(name, wording) => write_file("{folder}/{name.path}", wording.text)
    :remove(name) => remove_file("{folder}/{name.path}")
    :copy_over(from, to) | :move_over(from, to) => {
      text = read_file("{folder}/{from.path}") else return
      if self is :move_over(_, _) { remove_file("{folder}/{from.path}") }
      write_file("{folder}/{to.path}", text)
    }
  }
}

// Whether the bytes of a missing file are shared by several that are new or missing.
fn has_doubtful_rename(base: Files, side: Files) -> Bool {
  missing = base.filter((path, _) => not side.has(path)).values()
  added = side.filter((path, _) => not base.has(path)).values()
  missing.any(text => (missing + added).count(other => other == text) > 2)
}

// Each edit has to be at its path, in a conflict copy of it, or where the other side renamed it to.
fn expect_edits_kept(base: Files, side: Files, other: Files, after: Files) {
  for path, recorded in base {
    text = side.get(path) else continue
    expect text == recorded or after.any((kept_at, kept) => {
      is_renamed = not other.has(path) and other.get(kept_at) == recorded
      kept == text and (kept_at == path or kept_at.starts_with("{path} (conflict") or is_renamed)
    })
  }
}

test "whatever bytes two people write, each sync ends as a plain one would" (
  turns: [Turn; 8],
  has_hash_etags: Bool,
  gives_etag_for_put: Bool,
  keeps_etag_on_move: Bool,
) {
  set_time_limit(120s)
  Peers.has_hash_etags = has_hash_etags
  (Peers.gives_etag_for_put, Peers.keeps_etag_on_move) = (gives_etag_for_put, keeps_etag_on_move)
  with_synced("a=red b=tan", () => {
    var last_synced = [stored_files(), stored_files()]
    for number, turn in turns {
      computer = Computer.all[number % 2]
      for change in turn.edits { change.enact(computer.name) }
      if turn.pauses { wait(3s) }

      (base, local, remote) = (last_synced[number % 2], files_in(computer.name), stored_files())
      if turn.is_killed_first { _ = killed_sync(computer, 250, turn.alias.option()) }
      _ = synced(computer.name, "--max-delete 100 {turn.alias.option()}")

      after = files_in(computer.name)
      expect stored_files() == after
      expect_edits_kept(base, local, remote, after)
      expect_edits_kept(base, remote, local, after)

      // What a killed run did may end the doubt, and then an edit goes along after all.
      is_doubtful = has_doubtful_rename(base, local) or has_doubtful_rename(base, remote)
      if not (turn.is_killed_first and is_doubtful) {
        expect after
          == plain_sync.outcome(base, local, remote, "2027-03-01", computer: turn.alias.text)
      }

      last_synced[number % 2] = after
    }
  })
}

// ## Histories with lists

// Each computer may also write a list that has one name, or none.
data ListedTurn { edits: [Edit; 2], ignores: Name?, keeps_list: Bool, alias: Alias }

test "whatever two people write and ignore, each sync ends as a plain one would" (
  turns: [ListedTurn; 8],
  has_hash_etags: Bool,
) {
  set_time_limit(120s)
  Peers.has_hash_etags = has_hash_etags
  with_synced("a=red b=tan d/a=sky", () => {
    var last_synced = [stored_files(), stored_files()], once_ignored = [List<Text>(), List<Text>()]
    for number, turn in turns {
      computer = Computer.all[number % 2]
      for change in turn.edits { change.enact(computer.name) }
      line = turn.ignores.map(name => copy name.path[..1]) else "# nothing"
      if not turn.keeps_list { write_file("{computer.name}/{list}", line) }

      (local, remote) = (files_in(computer.name), stored_files())
      _ = synced(computer.name, "--max-delete 100 {turn.alias.option()}")

      names = plain_sync.ignored_names(local, remote)
      shared = plain_sync.outcome(
        last_synced[number % 2],
        local,
        remote,
        "2027-03-01",
        once_ignored[number % 2],
        turn.alias.text,
      )
      for (before, after) in [(local, files_in(computer.name)), (remote, stored_files())] {
        left_alone = before.filter((path, _) => plain_sync.is_ignored(path, names))
        expect after.size == shared.size + left_alone.size
        expect after.all((path, text) => (shared.get(path) else left_alone.get(path)) == text)
      }

      last_synced[number % 2] = shared
      once_ignored[number % 2] = (
        entries_in(computer.name).keys() + stored_entries().keys()
      ).filter(path => plain_sync.is_ignored(path, names))
    }
  })
}
