// Random histories of two computers, checked against what their users did and the store's own log.
import codec
import sha256
import server/scenarios { Peers, main_host }
import ../disk
import ../fake_store { FakeStore }
import ../record { Record }
import ../report_lines { Entries }
import ../tree
import ./acts { Act, Spot, rename_if_possible }
import ./helpers {
  Computer, contents, entries_in, files_in, is_stored, killed_sync, settle, stored, stored_entries,
  stored_files, sync_folder, synced, with_synced,
}

with scenarios, Peers = FakeStore {}

type Run = finished | killed

// Someone may act on a computer, and may then sync it.
data Go { computer: Computer, act: Act?, run: Run? }

type History = List<Go> where it.size <= 16

// The text of each file that an act on this computer could change.
fn texts_near(computer: Computer) -> List<Text> {
  files_in(computer.name).values() + stored_files().values()
}

// The model knows nothing of syncing: a text is wanted until a user deletes or overwrites a file
// that holds it.
test "whatever two people do, all that they didn't remove ends up on both computers" (
  history: History,
  has_hash_etags: Bool,
  gives_etag_for_put: Bool,
) {
  set_time_limit(120s)
  (Peers.has_hash_etags, Peers.gives_etag_for_put) = (has_hash_etags, gives_etag_for_put)
  with_synced("a=first b/a=second", () => {
    var wanted: List<Text> = ["first", "second"]
    for number, go in history {
      if go.act is some(act) {
        (before, written) = (texts_near(go.computer), "text {number}")
        act.enact(go.computer, written)
        after = texts_near(go.computer)
        wanted.retain(text => after.count(kept => kept == text) >= before.count(had => had == text))
        if after.has(written) { wanted.push(written) }
      }

      match go.run {
        some(:finished) => _ = synced(go.computer.name, "--max-delete 100")
        some(:killed) => _ = killed_sync(go.computer, operations: 250)
        none => {}
      }
    }

    settle()
    expect wanted.all(is_stored)
    expect synced("two").all(line => line.ends_with("(only to compare)"))
  })
}

// ## A line for each change

type Trouble = refused(method: u8, Spot, is_certain: Bool) | no_deleting | killed

// The computers take turns to act and sync.
data Stint { acts: [Act; 2], trouble: Trouble? }

// Returns what the run printed.
fn troubled_sync(computer: Computer, trouble: Trouble?) -> Text {
  if trouble is some(:killed) { return killed_sync(computer, operations: 250) }
  if trouble is some(:refused(method, spot, is_certain)) {
    request = "{["PUT", "DELETE", "MOVE", "MKCOL"][method % 4]} {spot.path}"
    Peers.refusals[request] = if is_certain { 423 } else { 507 }
  }

  limit = if trouble is some(:no_deleting) { 0 } else { 100 }
  outcome = sync_folder(computer.name, "--max-delete {limit}")
  was_refused = Peers.requests.any(request => Peers.refusals.has(request))
  Peers.refusals.clear()

  is_stopped = outcome.stdout.contains("withheld")
  expect outcome.exit_code == if is_stopped { 3 } else if was_refused { 1 } else { 0 }
  if outcome.exit_code == 0 { expect contents(computer.name) == stored() }

  // Nobody else is writing, so only a refusal gets a `failed` line.
  for line in outcome.stderr.lines().filter(line => line.starts_with("failed")) {
    expect was_refused and line.contains(": the store answered with status ")
  }

  lines = report_lines.read(outcome.stdout)
  if is_stopped {
    expect limit == 0 and lines.is_empty()
  } else {
    expect outcome.stdout.lines().last() == report_lines.summary(lines)
    if limit == 0 {
      expect outcome.stdout.contains(" 0 deleted") or lines.is_empty()
    }
  }

  outcome.stdout
}

fn names_in(entries: Entries) -> Set<Text> {
  Set.of(entries.map((path, _) => copy tree.name(path)))
}

fn check_report(computer: Computer, trouble: Trouble?) {
  var here = entries_in(computer.name)
  known_names = names_in(here).union(names_in(stored_entries()))
  (Peers.requests, Peers.changes) = ([], [])
  lines = report_lines.read(troubled_sync(computer, trouble))

  var untold = report_lines.without_stopovers(Peers.changes)
  for line in lines {
    if line.is_here {
      report_lines.replay(edit here, line.change, stored_entries())
    } else {
      untold.remove(untold.find(line.change) else panic("the store didn't do this: {line}"))
    }
  }

  // A kill may come between a change and its line.
  if trouble is some(:killed) { return }
  expect untold.is_empty() and here == entries_in(computer.name)

  // A name that nobody had is a conflict copy, and isn't told as a mere move.
  copies = lines.filter_map(line => {
    if line.label == "conflict" and line.change is :moved(_, to) {
      copy tree.name(to)
    } else {
      none
    }
  })

  expect copies.all(name => name.contains("(conflict"))
  expect known_names.union(Set.of(copies)).has_all(names_in(here).union(names_in(stored_entries())))
}

test "a run's lines are just the changes that the store logged, and those to the folder" (
  stints: [Stint; 8],
  has_hash_etags: Bool,
  gives_etag_for_put: Bool,
  keeps_etag_on_move: Bool,
) {
  set_time_limit(120s)
  Peers.has_hash_etags = has_hash_etags
  (Peers.gives_etag_for_put, Peers.keeps_etag_on_move) = (gives_etag_for_put, keeps_etag_on_move)
  with_synced("a=first b/a=second", () => {
    for number, stint in stints {
      computer = Computer.all[number % 2]
      for index, act in stint.acts { act.enact(computer, "text {number} {index}") }
      check_report(computer, stint.trouble)
    }

    for computer in Computer.all { check_report(computer, none) }
  })
}

test "two folders that are removed side by side each get the line that the store's log calls for" {
  with_synced("a/x=1 b/x=2", () => {
    for spot in [Spot.a, :b] { Act.remove(spot).enact(:one, "") }
    Peers.delay_ms = 50
    check_report(:one, none)
    expect Peers.changes[2..4].all(change => change is :moved(_, _))
  })
}

// ## What the record says of the store

// A run doesn't look at a file whose ETag is the recorded one, so a wrong one could hide an edit.
fn expect_true_etags(computer: Computer) {
  var last: Record? = none
  main_host().run_function(() => {
    last = disk.open("./{computer.name}").load_record() catch e { panic("{e}") }
  })

  for path, recorded in (last else panic("there's no record")).paths {
    expect recorded.etag is none or Peers.history.any(((address, file)) => {
      address == path
        and recorded.etag == file.etag
        and recorded.digest == codec.hex(sha256.sha256(file.bytes))
    })
  }
}

test "a short ETag is only recorded for the path and the bytes that the store gave it to" (
  stints: [Stint; 4],
) {
  set_time_limit(120s)
  (Peers.has_hash_etags, Peers.keeps_etag_on_move) = (false, false)
  with_synced("a/b=first b/a=second", () => {
    (source, target): (Spot, Spot) = each((:a, :upper_a), (:a_b, :upper_a))
    rename_if_possible(:one, source, target)
    for number, stint in stints {
      computer = Computer.all[number % 2]
      for index, act in stint.acts { act.enact(computer, "text {number} {index}") }
      (Peers.requests, Peers.changes) = ([], [])
      _ = troubled_sync(computer, stint.trouble)
      expect_true_etags(computer)
    }
  })
}
