// What one side holds, or held at the last sync. A path is relative to the synced folder, and has
// slashes between its names, as in "docs/notes.txt".

// The SHA-256 of a file's bytes, in hex.
pub type Digest = Text

pub const empty_digest = "e3b0c44298fc1c149afbf4c8996fb92427ae41e4649b934ca495991b7852b855"

// `skipped` is something that can't be synced, such as a link or a file that can't be read.
pub type Entry = file(Digest) | folder | skipped

// Every folder above an entry has an entry of its own, except for the synced folder itself.
pub type Tree = Map<Text, Entry>

pub type Side = local | remote

pub fn Side.other(self) -> Side {
  claim result != self

  match self {
    :local => :remote
    :remote => :local
  }
}

pub fn digest_at(tree: Tree, path: Str) -> Digest? {
  if tree.get(path) is some(:file(digest)) { digest } else { none }
}

pub fn has_folder(tree: Tree, path: Str) -> Bool { tree.get(path) is some(:folder) }

// Returns "" for a path at the top.
pub fn parent(path: Str) -> Str { path[..path.find_last('/') else 0] }

pub fn name(path: Str) -> Str {
  if path.find_last('/') is some(slash) { path[slash + 1..] } else { path }
}

pub fn child(folder: Str, child_name: Str) -> Text {
  if folder.is_empty() { child_name } else { "{folder}/{child_name}" }
}

pub spec fn is_below(path: [u8], top: [u8]) -> Bool {
  top.size < path.size and path[top.size] == '/' and path[..top.size] == top
}

pub spec fn is_at_or_below(path: [u8], top: [u8]) -> Bool { path == top or is_below(path, top) }

// Returns the folders above a path, starting with the outermost.
pub fn ancestors(path: Str) -> List<Str> {
  claim every folder in result { is_below(path, folder) }
  claim every folder: Text {
    if is_below(path, folder) { result.has(folder) }
  }

  var folders = List<Str>()
  for at, byte in path.bytes {
    if byte == '/' { folders.push(path[..at]) }
  }

  folders
}

// Whether `path` is one of `tops`, or is somewhere below one.
pub fn is_within(path: Str, tops: Set<Text>) -> Bool {
  claim result == any top in tops { is_at_or_below(path, top) }

  tops.has(path) or ancestors(path).any(folder => tops.has(folder))
}

// Gives the entry at `from`, if there is one, the path `to`.
pub fn move<V>(edit entries: Map<Text, V>, from: Str, to: Str) {
  claim identical(entries.get(to), (old entries).get(from) else (old entries).get(to))
  claim from == to or not entries.has(from)
  claim every other: Text {
    other == from or other == to or identical(entries.get(other), (old entries).get(other))
  }

  if entries.swap_remove(from) is some(entry) { entries[to] = entry }
}

// Whether `source` is below the folder `from`, and `target` is at the same place below `to`.
pub spec fn corresponds(source: [u8], from: [u8], target: [u8], to: [u8]) -> Bool {
  is_below(source, from) and is_below(target, to) and source[from.size..] == target[to.size..]
}

pub spec fn are_apart(first: [u8], second: [u8]) -> Bool {
  not is_at_or_below(first, second) and not is_at_or_below(second, first)
}

// The paths below a folder. This visits every entry.
pub fn contents<V>(entries: Map<Text, V>, folder: Str) -> List<Text> {
  claim every path: Text {
    result.has(path) == (entries.has(path) and is_below(path, folder))
  }

  claim result.all_distinct(path => path)

  prefix = "{folder}/"
  entries.filter_map((path, _) => if path.starts_with(prefix) { some(copy path) } else { none })
}

// Moves all that's below the folder `from` to below `to`. This visits every entry.
pub fn move_contents<V: Equal>(edit entries: Map<Text, V>, from: Str, to: Str) {
  claim every _, entry in entries {
    any _, before in old entries { identical(before, entry) }
  }

  claim every other: Text {
    is_below(other, from)
      or is_below(other, to)
      or identical(entries.get(other), (old entries).get(other))
  }

  claim if are_apart(from, to) {
    every source, entry in old entries {
      every target: Text {
        if corresponds(source, from, target, to) {
          not entries.has(source) and identical(entries.get(target), some(entry))
        }
      }
    }
  }

  inside = contents(entries, from)
  spec is_apart = are_apart(from, to)

  for at, path in inside {
    invariant if is_apart {
      every i in at..inside.size {
        identical(entries.get(inside[i]), (old entries).get(inside[i]))
      }
    }

    invariant if is_apart {
      every i in 0..at { not entries.has(inside[i]) }
    }

    invariant if is_apart {
      every i in 0..at {
        every target: Text {
          if corresponds(inside[i], from, target, to) {
            identical(entries.get(target), (old entries).get(inside[i]))
          }
        }
      }
    }

    moved = "{to}{path[from.size..]}"

    move(edit entries, path, moved)
  }
}

expect parent("a/b/c") == "a/b" and parent("a") == ""
expect name("a/b/c") == "c" and name("a") == "a"
expect child("a/b", "c") == "a/b/c" and child("", "a") == "a"
expect ancestors("a/b/c") == ["a", "a/b"] and ancestors("a").is_empty()
expect is_within("a/b", Set.of(["a"])) and not is_within("ab", Set.of(["a"]))
