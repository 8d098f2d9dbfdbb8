// What one side holds, or held at the last sync. A path is relative to the synced folder, and has
// slashes between its names, as in "docs/notes.txt".

// The SHA-256 of a file's bytes, in hex.
pub type Digest = Text

pub const empty_digest = "e3b0c44298fc1c149afbf4c8996fb92427ae41e4649b934ca495991b7852b855"

// `skipped` is something that can't be synced, such as a link or a file that can't be read.
pub type Entry = file(Digest) | folder | skipped

// Every folder above an entry has an entry of its own, except for the synced folder itself.
pub type Tree = Map<Text, Entry>

pub type Side = local | remote

pub fn Side.other(self) -> Side {
  match self {
    :local => :remote
    :remote => :local
  }
}

pub fn digest_at(tree: Tree, path: Str) -> Digest? {
  if tree.get(path) is some(:file(digest)) { digest } else { none }
}

pub fn has_folder(tree: Tree, path: Str) -> Bool { tree.get(path) is some(:folder) }

// Returns "" for a path at the top.
pub fn parent(path: Str) -> Str { path[..path.find_last('/') else 0] }

pub fn name(path: Str) -> Str {
  if path.find_last('/') is some(slash) { path[slash + 1..] } else { path }
}

pub fn child(folder: Str, child_name: Str) -> Text {
  if folder.is_empty() { child_name } else { "{folder}/{child_name}" }
}

// Returns the folders above a path, starting with the outermost.
pub fn ancestors(path: Str) -> List<Str> {
  var folders = List<Str>()
  for at, byte in path.bytes {
    if byte == '/' { folders.push(path[..at]) }
  }

  folders
}

// Whether `path` is one of `tops`, or is somewhere below one.
pub fn is_within(path: Str, tops: Set<Text>) -> Bool {
  tops.has(path) or ancestors(path).any(folder => tops.has(folder))
}

// Gives the entry at `from`, if there is one, the path `to`.
pub fn move<V>(edit entries: Map<Text, V>, from: Str, to: Str) {
  if entries.swap_remove(from) is some(entry) { entries[to] = entry }
}

// Moves all that's below the folder `from` to below `to`. This visits every entry.
pub fn move_contents<V: Equal>(edit entries: Map<Text, V>, from: Str, to: Str) {
  claim every _, entry in entries {
    any _, before in old entries { identical(before, entry) }
  }

  prefix = "{from}/"
  inside = entries.filter_map((path, _) => path.strip_prefix(prefix).map(rest => copy rest))
  for rest in inside { move(edit entries, child(from, rest), child(to, rest)) }
}

expect parent("a/b/c") == "a/b" and parent("a") == ""
expect name("a/b/c") == "c" and name("a") == "a"
expect child("a/b", "c") == "a/b/c" and child("", "a") == "a"
expect ancestors("a/b/c") == ["a", "a/b"] and ancestors("a").is_empty()
expect is_within("a/b", Set.of(["a"])) and not is_within("ab", Set.of(["a"]))
