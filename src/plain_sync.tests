// A slow and plain sync, written from SPEC.md and NOTES.md, for tests to compare with. It shares no
// code with the program. It's for names that have no extension, and that clash neither by case nor
// with a folder.

// The text of each file, by its path.
pub type Files = Map<Text, Text>

// Returns what both sides should have after a sync.
pub fn outcome(take base: Files, take local: Files, take remote: Files, today: Str) -> Files {
  take_edits_along(edit base, local, edit remote)
  take_edits_along(edit base, remote, edit local)

  var merged = Files()
  for path in Set.of(local.keys() + remote.keys()) {
    mine = new_text(base, local, path)
    theirs = new_text(base, remote, path)
    if (theirs else mine) is some(text) {
      merged[path] = text
    } else if local.has(path) and remote.has(path) {
      merged[path] = base[path]
    }

    if mine is some(text) and theirs is not none and theirs != text {
      copy_path = copy_name(path, today, [base, local, remote])
      merged[copy_path] = text
    }
  }

  merged
}

fn new_text(base: Files, side: Files, path: Str) -> Text? {
  if side.get(path) == base.get(path) { none } else { try side.get(path) }
}

// Any other rename has the same outcome as a deletion and an addition.
fn take_edits_along(edit base: Files, mover: Files, edit follower: Files) {
  for from, text in copy base {
    missing = base.filter((path, other) => other == text and not mover.has(path)).keys()
    [to] = mover.filter((path, other) => other == text and not base.has(path)).keys() else continue
    is_in_conflict =
      to.contains("conflict") or follower.any((path, _) => path.starts_with("{to} (conflict"))
    if text == "" or missing != [from] or follower.has(to) or is_in_conflict { continue }
    follower[to] = follower.swap_remove(from) else continue
    base.swap_remove(from)
    base[to] = text
  }
}

fn copy_name(path: Str, today: Str, in_use: [Files]) -> Text {
  var name = "{path} (conflict {today})", number = 1
  while in_use.any(files => files.has(name)) {
    number += 1
    name = "{path} (conflict {today} {number})"
  }

  name
}
