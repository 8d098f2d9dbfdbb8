import file_details
import system { FakeDisk }
import tasks

with Fs, Disk, FileInfo, FileControl = FakeDisk.new()

fn digest_of(text: Str) -> Digest { codec.hex(sha256.sha256(text)) }

fn folder_with(files: [(Str, Str)]) -> LocalFolder {
  io.make_folders("top")
  for (path, text) in files { Fs.files["top/{path}"] = copy text.bytes }
  open("top")
}

expect digest_of("") == tree.empty_digest

test "a survey has files and folders, and skips links and what it can't read" {
  folder = folder_with([("a", "one"), ("d/b", "two"), ("locked/c", ""), (".foldersync/x", "")])
  file_details.make_symlink("/etc", "top/link")
  file_details.chmod("top/locked", 0)
  file_details.chmod("top/d/b", 0)

  found = folder.survey((_, _) => none)
  expect found.tree() == Map.of_pairs([
    ("a", :file(digest_of("one"))),
    ("d", :folder),
    ("d/b", :skipped),
    ("link", :skipped),
    ("locked", :skipped),
    (".foldersync", :skipped),
  ])
  expect found.skips.map(skip => "{skip.path} {skip.is_failure}").sorted()
    == ["d/b true", "link false", "locked true"]
}

test "a stamp stands for a file's bytes only once the file has been left alone for a while" {
  folder = folder_with([("a", "one")])
  expect folder.survey((_, _) => none).items["a"].version is none

  _ = tasks.sleep(3s)
  stamp = folder.survey((_, _) => none).items["a"].version else panic("it has no stamp")
  found = folder.survey((_, current) => if current == stamp { some("known") } else { none })
  expect found.items["a"].entry == :file("known")
}

test "an upload stops before its last piece if the file has changed" {
  folder = folder_with([("a", each("", "on", "two", "one more"))])
  var source = folder.source("a", digest_of("one")), at: Size = 0
  expect source.next(edit at) fails io.Error { reason: :changed, .. }
}

test "only one run has the folder at a time" {
  _first = folder_with([])
  expect open("top") fails io.Error { reason: :busy, .. }
}
