// A slow and plain sync, written from SPEC.md and NOTES.md, for tests to compare with. It shares no
// code with the program. It's for names that have no extension, and that clash neither by case nor
// with a folder.

// The text of each file, by its path.
pub type Files = Map<Text, Text>

// The lines of the lists that either side has. Here each is just a name.
pub fn ignored_names(local: Files, remote: Files) -> Set<Text> {
  lists = (local.entry_list() + remote.entry_list()).filter(
    file => file.key.starts_with(".foldersyncignore")
  )
  Set.of(lists.flat_map(list => list.value.lines().map(line => copy line)))
}

pub fn is_ignored(path: Str, names: Set<Text>) -> Bool {
  path.split('/').any(name => names.has(name))
}

// Returns what both sides should have after a sync, apart from what's ignored, which stays as it
// is. `once_ignored` has the files and folders that were there, ignored, at the last sync.
// `computer` is empty for a run that has no name.
pub fn outcome(
  take base: Files,
  take local: Files,
  take remote: Files,
  today: Str,
  once_ignored: [Text] = [],
  computer: Str = "",
) -> Files {
  names = ignored_names(local, remote)
  base.retain((path, _) => not is_ignored(path, names))
  local.retain((path, _) => not is_ignored(path, names))
  remote.retain((path, _) => not is_ignored(path, names))

  take_edits_along(edit base, local, edit remote, once_ignored)
  take_edits_along(edit base, remote, edit local, once_ignored)

  var merged = Files()
  for path in Set.of(local.keys() + remote.keys()) {
    mine = new_text(base, local, path)
    theirs = new_text(base, remote, path)
    if (theirs else mine) is some(text) {
      merged[path] = text
    } else if local.has(path) and remote.has(path) {
      merged[path] = base[path]
    }

    if mine is some(text) and theirs is not none and theirs != text {
      copy_path = copy_name(path, today, computer, [base, local, remote])
      merged[copy_path] = text
    }
  }

  merged
}

fn new_text(base: Files, side: Files, path: Str) -> Text? {
  if side.get(path) == base.get(path) { none } else { try side.get(path) }
}

// Any other rename has the same outcome as a deletion and an addition.
fn take_edits_along(edit base: Files, mover: Files, edit follower: Files, once_ignored: [Text]) {
  for from, text in copy base {
    missing = base.filter((path, other) => other == text and not mover.has(path)).keys()
    [to] = mover.filter((path, other) => other == text and not base.has(path)).keys() else continue
    is_in_conflict =
      to.contains("conflict") or follower.any((path, _) => path.starts_with("{to} (conflict"))
    if text == "" or missing != [from] or follower.has(to) or is_in_conflict { continue }
    if once_ignored.any(top => to == top or to.starts_with("{top}/")) { continue }
    follower[to] = follower.swap_remove(from) else continue
    base.swap_remove(from)
    base[to] = text
  }
}

fn copy_name(path: Str, today: Str, computer: Str, in_use: [Files]) -> Text {
  from = if computer.is_empty() { "" } else { " from {computer}" }
  var name = "{path} (conflict {today}{from})", number = 1
  while in_use.any(files => files.any((other, _) => other.equals_no_case_ascii(name))) {
    number += 1
    name = "{path} (conflict {today}{from} {number})"
  }

  name
}
