// Which names count as the same, and what a second version is called.
import system
import unicode
import ./conflict_label
import ./tree { Side }

// The longest name that common file systems allow.
const max_name_bytes = 255

// Two paths have the same key if a Mac or Windows disk may take them for one: they differ only in
// case, or in how an accent is encoded.
pub fn key(path: Str) -> Text {
  if path.is_ascii() {
    path.lower_ascii()
  } else {
    unicode.nfd(unicode.fold_full(unicode.nfd(path)))
  }
}

// Two paths have the same slot if they're in one folder, and their names have the same key.
pub fn slot(path: Str) -> (Text, Text) { (tree.parent(path), key(tree.name(path))) }

// Puts a label in a name, before its extension: "a/notes.txt" becomes "a/notes (label).txt". A long
// name is shortened to make room.
pub fn labeled(path: Str, label: Str) -> Text {
  name = tree.name(path)
  room = max_name_bytes - " ({label})".size
  dot = extension_dot(name) else 0
  (stem, extension) = if dot > 0 and name.size - dot < room {
    (name[..dot], name[dot..])
  } else {
    (name, "")
  }

  tree.child(tree.parent(path), "{stem.first_bytes(room - extension.size)} ({label}){extension}")
}

// The dot in "a (conflict DATE from pc.lan)" is part of a computer's name, and starts no extension.
fn extension_dot(name: Str) -> Int? {
  dot = try name.find_last('.')
  if conflict_label.is_in_computer_name(name, dot) { none } else { dot }
}

const renaming_label = "foldersync is renaming"

// A folder that a run was cut off from removing has this in its name.
pub const removal_label = "foldersync is removing"

// The name that something has for a moment, while just its case is being changed.
pub fn stopover(path: Str, mark: Str) -> Text { labeled(path, "{renaming_label} {mark}") }

// The name that something had, before a run that was cut off left it with a temporary one.
pub fn lasting_name(name: Str) -> Text {
  var lasting = copy name
  for label in [renaming_label, removal_label] {
    opening = " ({label} "
    pieces = lasting.split_text(opening).list()
    lasting = pieces[0] + pieces[1..].map(piece => piece.cut(')').1 else "").join("")
  }

  lasting
}

pub fn is_computer_name(name: Str) -> Bool {
  1 <= name.size <= 40
    and system.raw_name_bytes(name) == name.bytes
    and not (name.has('/') or name.has('\\') or name.has_controls())
}

// What a conflict copy's name says of where it came from.
pub data Byline { today: Text, computer: Text? = none }

// Nothing says whose version the store has.
pub fn Byline.on(self, side: Side) -> Byline {
  Byline { today: @today, computer: if side is :local { @computer } else { none } }
}

// The path of the copy with this number. The first has none in its name.
pub fn numbered_copy(path: Str, byline: Byline, number: Int) -> Text {
  labeled(path, conflict_label.write(byline.today, byline.computer, number))
}

// Returns a path for a conflict copy of `path` whose key isn't in `taken`, and adds that key.
pub fn conflict_copy(path: Str, byline: Byline, edit taken: Set<Text>) -> Text {
  claim not (old taken).has(key(result))
  claim is_copy(result, path, byline)
  claim every other: Text {
    taken.has(other) == ((old taken).has(other) or other == key(result))
  }

  var candidate = numbered_copy(path, byline, 1), number = 1
  while taken.has(key(candidate)) {
    invariant number >= 1 and candidate == numbered_copy(path, byline, number)

    number += 1
    candidate = numbered_copy(path, byline, number)
  }

  taken.add(key(candidate))
  candidate
}

// What a version is made a conflict copy of, if nothing says where it came from. With no computer's
// name, all but the first are copies of the first.
pub fn unknown_original(byline: Byline, taken: Set<Text>) -> Text {
  first = numbered_copy(stand_in_name, byline, 1)
  if byline.computer is none and taken.has(key(first)) { first } else { stand_in_name }
}

const stand_in_name = "recovered"

pub spec fn is_copy(copy_path: Str, path: Str, byline: Byline) -> Bool {
  opaque
  any number in 1..=Int.max_value() { copy_path == numbered_copy(path, byline, number) }
}

expect key("Docs/README") == key("docs/ReadMe") and key("a") != key("a ")
expect key("CAF\u{c9}") == key("cafe\u{301}") and key("caf\u{e9}") != key("cafe")

expect labeled("a.d/notes.txt", "x") == "a.d/notes (x).txt"
expect labeled("a.d/notes", "x") == "a.d/notes (x)"
expect labeled(".profile", "x") == ".profile (x)"
expect labeled("é".repeat(125) + ".txt", "x") == "é".repeat(123) + " (x).txt"
expect labeled("a." + "b".repeat(253), "x").size == 255
expect labeled("a (conflict T from pc.lan)", "x") == "a (conflict T from pc.lan) (x)"
expect labeled("a (conflict T from pc.lan).txt", "x") == "a (conflict T from pc.lan) (x).txt"
expect labeled("a (conflict T).1 (b)", "x") == "a (conflict T) (x).1 (b)"

expect lasting_name(stopover(labeled("a (1).d", "{removal_label} 1"), "2")) == "a (1).d"
expect lasting_name("a (conflict today)") == "a (conflict today)"

test "a conflict copy never takes a name that's in use, in any case" {
  var taken = Set.of([key("A (Conflict today).txt")])
  byline = Byline { today: "today" }
  expect conflict_copy("a.txt", byline, edit taken) == "a (conflict today 2).txt"
  expect conflict_copy("a.txt", byline, edit taken) == "a (conflict today 3).txt"
}

test "the number comes after the computer's name, and other computers' copies don't use one up" {
  var taken = Set.of(["", " from desktop", " from pc 3"].map(rest => key("a (conflict T{rest})")))
  byline = Byline { today: "T", computer: "PC" }
  for number in ["", " 2", " 4"] {
    expect conflict_copy("a", byline, edit taken) == "a (conflict T from PC{number})"
  }
}

test "a long name makes room for the computer's name and the number" {
  byline = Byline { today: "2027-01-07", computer: "é".repeat(20) }
  var taken = Set<Text>()
  for number in ["", " 2"] {
    ending = " (conflict 2027-01-07 from {"é".repeat(20)}{number}).txt"
    expect conflict_copy("n".repeat(251) + ".txt", byline, edit taken)
      == "n".repeat(255 - ending.size) + ending
  }
}
