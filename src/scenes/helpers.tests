// What the scenes share. They run the real main on a simulated machine, against a fake store. The
// folders "one" and "two" stand for two computers, and each scene begins on 2027-03-01.
import codec
import file_details
import io
import json
import sha256
import shlex
import sim
import unix
import server/scenarios {
  CommandResult, Peers, main_host, peer_address, read_file, remove_file, run_command, start_command,
  wait, write_file,
}
import ../disk
import ../fake_store { FakeStore }
import ../main { on_new_machine }
import ../plain_sync { Files }
import ../record { Record }
import ../report_lines { Entries }
import ../tree

with scenarios, Peers = FakeStore {}

// ## Starting a scene

pub type Computer = one | two

pub const list = ".foldersyncignore"

pub const copy_of_list = ".foldersyncignore (conflict 2027-03-01)"

// Starts with the files, written as in "a=text d/b=text", synced between both folders and the
// store.
pub fn with_synced(files: Str, story: fn()) {
  on_new_machine(() => {
    by_hand(machine => for folder in ["one", "two"] { machine.make_folders(folder) })
    write_files("one", files)
    for folder in ["one", "two"] { _ = synced(folder) }
    Peers.requests.clear()
    story()
  })
}

pub fn with_ten_files(story: fn()) {
  with_synced(List.filled_by(10, number => "{number}={number}").join(" "), story)
}

pub fn vary_case_rules() {
  ignores_case = each(true, false)
  main_host().edit_disk(machine => machine.ignores_case = ignores_case)
  Peers.ignores_case = each(true, false)
}

// ## Changing files

// Does what a user would do in a folder.
pub fn by_hand(work: fn(io.Folder) fails io.Error) {
  main_host().run_function(() => work(io.Folder.open_to_edit(".")) catch e { panic("{e}") })
}

// Writes files, given as in "a=text d/b=text".
pub fn write_files(folder: Str, files: Str) {
  for file in files.words() {
    (path, text) = file.cut('=')
    write_file("{folder}/{path}", text else "")
  }
}

// An empty text stands for no file.
pub fn set_file(side: tree.Side, path: Str, text: Str) {
  match (side, text.is_empty()) {
    (:local, true) => remove_file("one/{path}")
    (:local, false) => write_file("one/{path}", text)
    (:remote, true) => Peers.remove(path)
    (:remote, false) => Peers.put(path, text)
  }
}

pub fn make_link(path: Str) {
  by_hand(machine => {
    machine.make_folders(tree.parent(path))
    file_details.make_symlink_below(machine, path, "elsewhere")
  })
}

// Adds a file to the record of "one", as an earlier version might have.
pub fn record_by_hand(path: Str, text: Str, stamp: Text? = none) {
  file = "one/{disk.record_file}"
  var last = json.decode_saved<Record>(read_file(file) else "") catch e { panic("{e}") }
  for folder in tree.ancestors(path) { last.paths[folder] = record.Synced {} }
  last.paths[path] = record.Synced { digest: codec.hex(sha256.sha256(text)), stamp }
  write_file(file, json.encode(last))
}

// ## Running a sync

pub fn url() -> Text { "{peer_address("store")}/dav" }

pub fn as_computer(name: Str) -> Text { shlex.join(["--computer", name]) }

pub fn sync_folder(folder: Str, options: Str = "") -> CommandResult {
  run_command("{folder} {url()} {options}")
}

// Runs a sync that has to succeed, and returns the lines that it printed before its summary,
// sorted.
pub fn synced(folder: Str, options: Str = "") -> List<Text> {
  outcome = sync_folder(folder, options)
  expect outcome.stderr == "" and outcome.exit_code == 0
  lines = outcome.stdout.lines()
  lines[..lines.size - 1].map(line => line.words().list().join(" ")).sorted()
}

// The lines of a run that has to succeed, apart from those that tell of no change.
pub fn changes_by(folder: Str, options: Str = "") -> List<Text> {
  synced(folder, options).filter(line => {
    not line.starts_with("ignored") and not line.ends_with("(only to compare)")
  })
}

pub fn count_starting(lines: [Text], start: Str) -> Size {
  lines.count(line => line.starts_with(start))
}

// Syncs both computers until they have everything.
pub fn settle() {
  for folder in ["one", "two", "one"] { _ = synced(folder, "--max-delete 100") }
  expect_everywhere(stored())
}

// ## Disturbing a sync

// Late requests arrive before `simulate` returns. It may also cut the power, or fill the disk.
pub fn sync_with_faults() { _ = simulate(() => sync_folder("one", "--max-delete 100")) }

// Ends a run of "one" by a signal, once the store has carried out that many requests of a method.
// Returns what it had printed.
pub fn interrupted(requests: Int, method: Str, signal: unix.SignalKind = :kill) -> List<Text> {
  Peers.recover()
  Peers.stall_after = (requests, method)
  process = start_command("one {url()}")
  wait(5s)
  process.signal(signal)
  expect process.wait_for_exit(1s) is not none
  Peers.recover()
  process.stdout().lines().map(line => copy line)
}

// Syncs a folder, and stops the run for `meddle` just before its file operation of that number.
// `meddle` is given the run, as `sim.kill` takes it. Its result is none if the run ended first.
pub fn paused_sync<T>(
  folder: Str,
  options: Str,
  operation: Int,
  meddle: concurrent fn(Int) -> T,
) -> (CommandResult, T?) {
  sim.pause_at_file_operation(operation, 1m, () => sync_folder(folder, options), meddle)
}

// Has the test run once for each moment of a sync of "one", with `meddle` called at that moment.
// The sync has to take fewer file operations than `limit`, so that none is left out.
pub fn at_each_moment<T>(
  limit: Int,
  options: Str,
  meddle: concurrent fn() -> T,
) -> (CommandResult, T?) {
  operation = each(1..=limit)
  (outcome, meddling) = paused_sync("one", options, operation, _ => meddle())
  if operation == limit { expect meddling is none }
  (outcome, meddling)
}

// Kills a sync at any one of its first file operations, unless it has ended by then.
pub fn killed_sync(computer: Computer, operations: Int, options: Str = "") -> Text {
  operation = 1 + Sim.below(operations)
  (outcome, _) =
    paused_sync(computer.name, "--max-delete 100 {options}", operation, run => sim.kill(run))
  wait(1s)  // The requests that it had sent arrive.
  outcome.stdout
}

// ## Looking at the sides

pub fn entries_in(folder: Str) -> Entries {
  var entries = Entries()
  by_hand(machine => {
    top = machine.subfolder(folder)
    for entry in top.walk("", path => path != ".foldersync") {
      if entry.stat.kind is :file { entries[entry.name] = top.read(entry.name).utf8_lossy() }
      if entry.stat.kind is :folder and entry.name != ".foldersync" { entries[entry.name] = none }
    }
  })

  entries
}

pub fn stored_entries() -> Entries {
  var entries = Entries()
  for path, file in Peers.files { entries[path] = file.bytes.utf8_lossy() }
  for path in Peers.folders.keys().filter(path => path != "") { entries[path] = none }
  entries
}

pub fn files_of(entries: Entries) -> Files {
  Map.of_pairs(entries.filter_map((path, file) => file.map(text => (copy path, copy text))))
}

pub fn files_in(folder: Str) -> Files { files_of(entries_in(folder)) }

pub fn stored_files() -> Files { files_of(stored_entries()) }

pub fn is_stored(text: Str) -> Bool { Peers.files.any((_, file) => file.bytes == text.bytes) }

// Lists them as in "a=text d/ d/b=text".
fn listed(entries: Entries) -> Text {
  words = entries.map((path, file) => if file is some(text) { "{path}={text}" } else { "{path}/" })
  words.sorted().join(" ")
}

pub fn contents(folder: Str) -> Text { listed(entries_in(folder)) }

pub fn stored() -> Text { listed(stored_entries()) }

pub fn expect_everywhere(expected: Str) {
  expect contents("one") == expected and stored() == expected and contents("two") == expected
}
