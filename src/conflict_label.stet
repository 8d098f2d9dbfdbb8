// The label in a conflict copy's name, as in "notes (conflict 2027-01-07 from laptop 2).txt". It's
// only written and read here.
//
// A label ends at its first closing bracket, unless it has a computer's name. That name may have
// dots, brackets and even another opening in it, so such a label could end at any later bracket.

const keyword = "conflict"

const opening = " ({keyword} "

const before_computer = " from "

// The label, without its brackets. The first copy has no number in it.
pub fn write(today: Str, computer: Str?, number: Int) -> Text {
  var label = "{keyword} {today}"
  if computer is some(name) { label += "{before_computer}{name}" }
  if number != 1 { label += " {number}" }
  label
}

// A name that's cut at each opening. Each of `pieces` is what follows one, as far as the next.
data Reading { stem: Str, pieces: List<Str> }

fn read(name: Str) -> Reading {
  var pieces = name.split_text(opening).list()
  stem = pieces.remove(0)
  Reading { stem, pieces }
}

// Whether a label has a computer's name, given what follows its opening.
fn names_computer(rest: Str) -> Bool { rest.cut(')').0.contains(before_computer) }

fn ends_at_first_bracket(rest: Str) -> Bool { rest.cut(')').1 == "" }

// Each label that the first opening in a name could be the start of, without its brackets.
pub fn possible_labels(name: Str) -> List<Text> {
  pieces = read(name).pieces
  if pieces.is_empty() { return [] }

  rest = pieces.join(opening)
  parts = rest.split(')').list()
  count = if names_computer(rest) { max(parts.size - 1, 1) } else { 1 }
  List.filled_by(count, last => "{keyword} {parts[..last + 1].join(")")}")
}

// Whether that place in a name could be in a computer's name, in a label that goes on to the end.
pub fn is_in_computer_name(name: Str, at: Size) -> Bool {
  name.ends_with(")") and read(name[..at]).pieces.any(names_computer)
}

// What comes before a name's labels. It's none if anything but labels follows the first.
pub fn without_labels(name: Str) -> Str? {
  reading = read(name)
  for piece in reading.pieces {
    // The openings took the spaces around the piece, and a " from " may share those.
    if name.ends_with(")") and names_computer(" {piece} ") { break }
    if not ends_at_first_bracket(piece) { return none }
  }

  reading.stem
}
