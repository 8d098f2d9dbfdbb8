// Reads a run's report back, so that tests can set it against what happened.
import ./fake_store { Change }
import ./plain_paths { is_at_or_below }

// `label` is the line's first word. `change` is in the terms of the store's own log.
pub data Line { label: Text, is_here: Bool, change: Change }

// The text of each file, and none for each folder.
pub type Entries = Map<Text, Text?>

// Leaves out the lines that tell of no change.
pub fn read(output: Str) -> List<Line> {
  output.lines().filter_map(line => {
    (label, some(rest)) = line.cut(' ') else panic("a line has one word")
    is_summary = label == "Nothing" or label.to_int() is not none
    if is_summary or label == "withheld" or line.ends_with("(only to compare)") { return none }
    (subject, some(note)) = rest.trim().cut_last('(') else panic("a line has no note")
    read_line(label, subject.trim(), note.trim_suffix(")"))
  })
}

fn read_line(label: Str, subject: Str, note: Str) -> Line {
  change: Change = match (label, subject.cut_text(" -> ")) {
    ("upload" | "download", _) => if note == "edited" {
      :replaced(subject)
    } else {
      :added(subject)
    }
    ("create", _) => :added(subject)
    ("delete", _) => :deleted(subject)
    ("move" | "conflict", (from, some(to))) => :moved(from, to)
    else => panic("a line can't be read")
  }

  Line { label, is_here: is_here(label, note), change }
}

fn is_here(label: Str, note: Str) -> Bool {
  match (label, note) {
    ("upload", "added" | "edited" | "edited, which beats its deletion in the store") => false
    ("download", "added" | "edited" | "edited, which beats its deletion here") => true
    ("create" | "delete" | "move", "here" | "in the store") => note == "here"
    ("conflict", "both sides changed it, and this is the version from here") => true
    ("conflict", "the store has a folder of that name") => true
    ("conflict", "another name here differs only in case") => true
    ("conflict", "there's a folder of that name here") => false
    ("conflict", "another name in the store differs only in case") => false
    else => panic("a line's note can't be read")
  }
}

pub fn summary(lines: [Line]) -> Text {
  if lines.is_empty() { return "Nothing was changed." }
  of_files = lines.filter(line => not (line.change is :deleted(path) and path.ends_with("/")))
  [uploads, downloads, moves, deletions, copies] = [
    "upload", "download", "move", "delete", "conflict",
  ].map(label => of_files.count(line => line.label == label)) else panic("there are five")
  "{uploads} uploaded, {downloads} downloaded, {moves} moved, {deletions} deleted, "
    + "{copies} conflict {if copies == 1 { "copy" } else { "copies" }}."
}

// Makes a change that a line tells of, which has to be possible. Downloads come from `stored`.
pub fn replay(edit entries: Entries, change: Change, stored: Entries) {
  match change {
    :added(listed) => {
      path = listed.trim_suffix("/")
      expect not entries.has(path) and (stored[path] is none) == listed.ends_with("/")
      entries[path] = stored[path]
    }
    :replaced(path) => {
      expect entries[path] is not none and entries[path] != stored[path]
      entries[path] = stored[path]
    }
    :deleted(listed) => {
      path = listed.trim_suffix("/")
      expect (entries[path] is none) == listed.ends_with("/")
      entries.swap_remove(path)
    }
    :moved(from, to) => {
      expect entries.has(from) and not entries.has(to)
      entries = Map.of_pairs(entries.map((path, text) => {
        is_moved = is_at_or_below(path, from)
        (if is_moved { "{to}{path[from.size..]}" } else { copy path }, copy text)
      }))
    }
  }
}

// A run renames a folder in the store before it deletes it, and that counts as one change. Other
// steps' changes may come between the two.
pub fn without_stopovers(log: [Change]) -> List<Change> {
  var changes = List<Change>()
  for change in log {
    if change is :deleted(path)
        and path.contains("(foldersync is removing")
        and changes.find_last_where(earlier => earlier is :moved(_, to) and path == "{to}/")
          is some(at)
        and copy changes[at] is :moved(from, _) {
      changes[at] = :deleted("{from}/")
    } else {
      changes.push(change)
    }
  }

  changes
}
