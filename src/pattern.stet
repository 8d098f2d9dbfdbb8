// One line of a list of what to ignore.
import glob
import unicode
import ./naming

// Anything that isn't a folder, such as a link, counts as a file.
pub type Kind = file | folder

// `any_names` is `**`. A `name` is in the terms of `glob.matches_wildcard`.
type Part = any_names | name(Text)

type Shape = at_any_depth(name: Text) | from_top(List<Part>)

pub type Pattern { shape: Shape, is_for_folders: Bool, pub readonly is_exception: Bool }

pub table Flaw | message: Str {
  no_name      | "the pattern has no name"
  double_slash | "a pattern can't have //"
  dots         | "a pattern can't have . or .. as a name"
}

pub fn parse(line: Str) -> Pattern {
  text = line.trim_prefix("!")
  if text.contains("//") { fail Flaw.double_slash }

  path = text.trim_suffix("/")
  if path.is_empty() { fail Flaw.no_name }

  names = path.trim_prefix("/").split('/').list()
  if names.any(name => name is "." | "..") { fail Flaw.dots }

  shape: Shape = if path.has('/') {
    :from_top(names.map(name => if name == "**" { Part.any_names } else { :name(wildcard(name)) }))
  } else {
    :at_any_depth(wildcard(path))
  }

  Pattern { shape, is_for_folders: text.ends_with("/"), is_exception: line.starts_with("!") }
}

fn wildcard(name: Str) -> Text { comparable(name).replace(`\`, `\\`).replace("?", `\?`) }

// A path's names, in the form that `matches` takes. What was ignored in a folder stays so if a run
// that's cut off leaves the folder with a temporary name.
pub fn names_in(path: Str) -> List<Text> {
  path.split('/').map(name => comparable(naming.lasting_name(name)))
}

// Accents are joined to their letters, so that a `*` can't come between the two.
fn comparable(name: Str) -> Text {
  key = naming.key(name)
  if key.is_ascii() { key } else { unicode.nfc(key) }
}

pub fn Pattern.matches(self, names: [Text], kind: Kind) -> Bool {
  if @is_for_folders and kind is :file { return false }
  match @shape {
    :at_any_depth(wanted) => names.last() is some(name) and glob.matches_wildcard(wanted, name)
    :from_top(parts) => matches_all(parts, names)
  }
}

// After a mismatch, only the latest `**` takes one more name. An earlier one could do no better,
// and trying them all would take exponential time.
fn matches_all(parts: [Part], names: [Text]) -> Bool {
  var part = 0, name = 0, retry: (Int, Int)? = none
  while name < names.size {
    match parts.get(part) {
      some(:any_names) => {
        retry = (part, name + 1)
        part += 1
      }
      some(:name(wanted)) if glob.matches_wildcard(wanted, names[name]) => {
        part += 1
        name += 1
      }
      else => (part, name) = retry else return false
    }
  }

  parts[part..].all(rest => rest is :any_names)
}
