// Which paths the lists leave out. Nothing here touches a file or the network.
import unicode
import ./conflict_label
import ./naming
import ./pattern { Kind, Pattern }
import ./tree { Entry }

const list_name = ".foldersyncignore"

// Whether a path is the list, a conflict copy of it, or a copy of such a copy.
pub fn is_list(path: Str) -> Bool {
  not path.has('/') and conflict_label.without_labels(naming.key(path)) == list_name
}

pub fn kind_of(entry: Entry?) -> Kind {
  if entry is some(:folder) { :folder } else { :file }
}

// The patterns of each list that a run obeys.
pub data Rules { lists: List<List<Pattern>> = [] }

pub data BadList { why: Text }

pub fn Rules.add_list(edit self, bytes: [u8]) {
  // No list can make an exception to another.
  claim every path: Text, kind: Kind {
    if (old self).ignores(path, kind) { @ignores(path, kind) }
  }

  var patterns = List<Pattern>()
  for index, raw in (bytes.strip_prefix("\u{feff}") else bytes).split('\n').list() {
    place = "line {index + 1}"
    line = unicode.trim(raw.utf8() else fail BadList { why: "{place}: it isn't UTF-8" })
    if line.is_empty() or line.starts_with("#") { continue }
    parsed = pattern.parse(line) catch flaw { fail BadList { why: "{place}: {flaw.message}" } }
    patterns.push(parsed)
  }

  @lists.push(patterns)
}

pub fn Rules.ignores(self, path: Str, kind: Kind) -> Bool {
  claim if is_list(path) or @lists.is_empty() { not result }

  // Everything in an ignored folder is ignored, despite exceptions.
  claim every folder: Text {
    if tree.is_below(path, folder) and @ignores_itself(folder, :folder) { result }
  }

  @ignores_itself(path, kind)
    or tree.ancestors(path).any(folder => @ignores_itself(folder, :folder))
}

// Leaves the folders above the path out of account, which is enough for a walk from the top.
pub fn Rules.ignores_itself(self, path: Str, kind: Kind) -> Bool {
  if @lists.is_empty() or is_list(path) { return false }
  names = pattern.names_in(path)
  @lists.any(list => {
    list.last_where(line => line.matches(names, kind)) is some(last) and not last.is_exception
  })
}
