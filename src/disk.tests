import file_details
import system { FakeDisk }
import tasks

with Fs, Disk, FileInfo, FileControl = FakeDisk.new()

const unnamed = Byline { today: "T" }

fn digest_of(text: Str) -> Digest { codec.hex(sha256.sha256(text)) }

fn folder_with(files: [(Str, Str)]) -> LocalFolder {
  io.make_folders("top")
  for (path, text) in files { Fs.files["top/{path}"] = copy text.bytes }
  open("top")
}

expect digest_of("") == tree.empty_digest

test "a survey has files and folders, and skips links and what it can't read" {
  folder = folder_with([("a", "one"), ("d/b", "two"), ("locked/c", ""), (".foldersync/x", "")])
  file_details.make_symlink("/etc", "top/link")
  file_details.chmod("top/locked", 0)
  file_details.chmod("top/d/b", 0)

  found = folder.survey(Rules {}, (_, _) => none)
  expect found.tree() == Map.of_pairs([
    ("a", :file(digest_of("one"))),
    ("d", :folder),
    ("d/b", :skipped),
    ("link", :skipped),
    ("locked", :skipped),
    (".foldersync", :skipped),
  ])
  expect found.skips.map(skip => "{skip.path} {skip.is_failure}").sorted()
    == ["d/b true", "link false", "locked true"]
}

test "a stamp stands for a file's bytes only once the file has been left alone for a while" {
  folder = folder_with([("a", "one")])
  expect folder.survey(Rules {}, (_, _) => none).items["a"].stamp() is none

  _ = tasks.sleep(3s)
  stamp = folder.survey(Rules {}, (_, _) => none).items["a"].stamp() else panic("it has no stamp")
  found =
    folder.survey(Rules {}, (_, current) => if current == stamp { some("known") } else { none })
  expect found.items["a"].entry == :file("known")
}

test "an upload stops before its last piece if the file has changed" {
  folder = folder_with([("a", each("", "on", "two", "one more"))])
  var source = folder.source("a", digest_of("one")), at: Size = 0
  expect source.next(edit at) fails io.Error { reason: :changed, .. }
}

test "only one run has the folder at a time" {
  _first = folder_with([])
  expect open("top") fails io.Error { reason: :busy, .. }
}

test "the record reads back, and a damaged one isn't taken for a first sync" {
  folder = folder_with([("a", "one")])
  expect folder.load_record() is none

  folder.make_own_folders()
  synced = record.Synced { digest: digest_of("one"), etag: `"1"` }
  saved = Record { store: "url", paths: Map.of_pairs([("a", synced), ("just deleted", synced)]) }
  folder.save_record(saved, previous: Record { store: "url" })
  expect folder.load_record() == saved

  Fs.files["top/{record_file}"].truncate(30)
  expect folder.load_record() fails json.Error { .. }
}

// ## Changes

const download_d = Download { name: "d", path: "a" }

// A folder with the file "a", and the download "d" that could replace it.
fn folder_with_download() -> LocalFolder {
  folder = folder_with([("a", "old")])
  folder.make_own_folders()
  expect folder.receive(download_d, :keep, add => add("new")).digest == digest_of("new")
  folder
}

fn replace_a(folder: LocalFolder) -> Aftermath {
  folder.replace("d", "a", digest_of("old"), digest_of("new"))
}

test "a replaced file keeps its permissions, and the old version is gone" {
  Fs.supports_swaps = each(true, false)
  folder = folder_with_download()
  file_details.chmod("top/a", 0o700)

  expect replace_a(folder) is :released
  expect io.read_text("top/a") == "new" and Fs.files.keys() == ["top/a", "top/{download_log}"]
  expect file_details.metadata("top/a", follow: false)?.mode == 0o700
}

test "a file that has changed since the survey isn't replaced, deleted or renamed over" {
  folder = folder_with_download()
  io.save("top/a", "edited")
  io.save("top/b", "other")

  expect replace_a(folder) fails io.Error { reason: :changed, .. }
  expect folder.delete("a", digest_of("old")) fails io.Error { reason: :changed, .. }
  expect folder.add("d", "a") fails io.Error { reason: :exists, .. }
  expect folder.rename("b", "a") fails io.Error { reason: :exists, .. }
  expect io.read_text("top/a") == "edited"
}

test "a file that's open for writing is left for the next run" {
  folder = folder_with_download()
  _editor = io.open_to_write("top/a")
  expect replace_a(folder) fails io.Error { reason: :busy, .. }
  expect folder.delete("a", digest_of("old")) fails io.Error { reason: :busy, .. }
}

test "of what a run that was cut off left held, only the planned versions are removed" {
  folder = folder_with_download()
  for text in ["old", "edited", "edited again"] {
    Fs.files["top/{holding_path([digest_of("old")])}"] = copy text.bytes
  }

  copies = folder.clear_held(() => CopyNames { byline: unnamed, reserved: [] })
  kept = copies.map(path => folder.root.read_text(path))
  expect kept.sorted() == ["edited", "edited again"] and folder.root.list_names(held).is_empty()
}

test "a second recovered version gets its number after the computer's name" {
  folder = folder_with_download()
  for text in ["one", "two"] { Fs.files["top/{holding_path([])}"] = copy text.bytes }

  (byline, first, second) = each(
    (Byline { today: "T", computer: "pc" }, "(conflict T from pc)", "(conflict T from pc 2)"),
    (unnamed, "(conflict T)", "(conflict T) (conflict T)"),
  )
  expect folder.clear_held(() => CopyNames { byline, reserved: [] })
    == ["recovered {first}", "recovered {second}"]
}

test "a download that an earlier run finished isn't fetched again" {
  expect folder_with_download().receive(download_d, :keep, add => add("never")).digest
    == digest_of("new")
}

test "a download that doesn't fit still has a digest, and only keeps the room for its line" {
  folder = folder_with([])
  folder.make_own_folders()
  Fs.free_bytes = each(0..250)
  received = folder.receive(download_d, :keep, add => for _ in 0..10 { add("0123456789") })
  expect received.digest == digest_of("0123456789".repeat(10))
  expect folder.root.list_names(incoming).filter(name => name != "log").size
    == if received.is_kept { 1 } else { 0 }
  expect folder.has_download("d") == received.is_kept
  expect folder.unreported_downloads().size == if received.is_logged { 1 } else { 0 }
}

test "a download waits to be reported once for each time that it was fetched" {
  folder = folder_with_download()
  _ = folder.receive(download_d, :keep, add => add("never"))
  expect folder.unreported_downloads() == [download_d]

  folder.add("d", "b")
  _ = folder.receive(download_d, :keep, add => add("new"))
  folder.mark_reported("d")
  expect folder.unreported_downloads() == [download_d]

  folder.mark_reported("d")
  expect folder.unreported_downloads().is_empty()
}

test "a name's case can be changed on a disk that ignores case" {
  Fs.ignores_case = true
  folder = folder_with([("d/a", "one")])
  folder.rename("d", "D")
  folder.rename("D/a", "D/A")
  expect io.list_names("top") == ["D"] and io.list_names("top/D") == ["A"]
}
