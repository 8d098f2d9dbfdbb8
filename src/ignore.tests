fn rules_of(lists: [Str]) -> Rules {
  var rules = Rules {}
  for list in lists { rules.add_list(list) }
  rules
}

// Returns those of the paths that a list ignores. A folder's ends in a slash.
fn ignored(list: Str, paths: Str) -> Text {
  rules = rules_of([list])
  paths.words()
    .filter(path => {
      rules.ignores(path.trim_suffix("/"), if path.ends_with("/") { :folder } else { :file })
    })
    .join(" ")
}

test "a star stays within a name, and other characters are literal" {
  expect ignored("*.log", "a.log .log d/a.log a.logs a.log/") == "a.log .log d/a.log a.log/"
  expect ignored("/a*b", "ab axb a/b") == "ab axb" and ignored("/a**b", "ab axb a/b") == "ab axb"
  expect ignored("a?\n[bc]\n\{d,e\}", "a? ax [bc] b d") == "a? [bc]"
  expect ignored(`a\*`, `a* a\ a\b`) == `a\ a\b` and ignored(`a\`, `a a\`) == `a\`
}

test "two stars stand for any number of names, or none" {
  expect ignored("d/**/x", "d/x d/a/x d/a/b/x e/d/x d/ax") == "d/x d/a/x d/a/b/x"
  expect ignored("d/**", "d d/ d/a e/d") == "d d/ d/a"
  expect ignored("**", "a d/a") == "a d/a" and ignored("**/", "a d/") == "d/"
}

test "a final slash means folders only, and any other means from the top" {
  expect ignored("b/", "b b/ d/b d/b/ d/b/c") == "b/ d/b/ d/b/c"
  expect ignored("/b", "b b/ d/b") == "b b/" and ignored("d/b/", "d/b d/b/ e/d/b/") == "d/b/"
}

test "case and the encoding of accents don't matter, but accents do" {
  paths = "CAF\u{c9} cafe\u{301}"
  expect ignored(each("caf\u{e9}", "CAFE\u{301}", "*\u{e9}"), "{paths} cafe") == paths
  expect ignored("cafe*", "{paths} cafe") == "cafe"
}

test "the last matching line wins, but not in an ignored folder or over another list" {
  expect ignored("*.log\n!keep.log\nb/", "a.log keep.log b/keep.log") == "a.log b/keep.log"
  expect ignored("!keep.log\n*.log", "keep.log") == "keep.log"
  expect rules_of(each(["a", "!a"], ["!a", "a"])).ignores("a", :file)
}

test "a byte order mark, white space, blank lines and comments are dropped" {
  expect ignored("\u{feff}a\r\n\r\n # b\n#c\n\t d\u{a0}\r\ne#", "a b #c d e#") == "a d e#"
}

test "a bad line is named by its number" {
  line = each("!", "/", "!/", "//", "a//b", "a//", "//a", ".", "./a", "a/../b", "!../")
  why = {
    _ = rules_of(["# ..\n\n...\n{line}"])
    ""
  } catch bad {
    copy bad.why
  }

  expect why.starts_with("line 4: ")

  var rules = Rules {}
  expect rules.add_list(['a', '\n', '#', 0xff]) fails BadList { why: "line 2: it isn't UTF-8" }
}

test "only the lists at the top are lists, and they're never ignored" {
  rules = rules_of(["*"])
  for ending in ["", " (conflict 2027-01-06)", " (Conflict 2027-01-06 2) (conflict 2027-01-07)"] {
    expect not rules.ignores(each(".foldersyncignore", ".FolderSyncIgnore") + ending, :file)
    expect not is_list("d/.foldersyncignore{ending}")
  }

  for ending in [
    "2",
    ".bak",
    " (copy)",
    " (conflict 2027-01-06).bak",
    " (conflict 1)/a (b)",
    " from a)",
    " (conflict 1) (copy)",
    " (conflict 1) (copy from a)",
  ] {
    expect not is_list(".foldersyncignore{ending}")
  }
}

test "a copy of a list is a list, whatever the computers that made it are called" (
  names: [List<Scrap>; 4],
) {
  var path: Text = ".foldersyncignore", taken = Set<Text>()
  for scraps in names {
    name = scraps.map(scrap => scrap.text).join("").first_bytes(40)
    byline = naming.Byline { today: "2027-01-07", computer: if name == "" { none } else { name } }
    path = naming.conflict_copy(path, byline, edit taken)
    expect is_list(path) and not is_list("{path}.bak")
  }
}

table Scrap | text: Str {
  word      | "Büro PC"
  dot       | "."
  opening   | "("
  closing   | ")"
  label     | " (conflict "
  origin    | " from "
}

test "many stars don't take long" {
  expect ignored("**/a/".repeat(40) + "b", "a/".repeat(100)) == ""
  expect ignored("*a".repeat(100) + "b", "a".repeat(255)) == ""
}

// ## Against a plain reading of the rules

fn fits_name(wanted: Str, name: Str) -> Bool {
  if wanted.is_empty() { return name.is_empty() }
  if wanted[0] != '*' {
    return name.starts_with(wanted[..1]) and fits_name(wanted[1..], name[1..])
  }

  fits_name(wanted[1..], name) or (not name.is_empty() and fits_name(wanted, name[1..]))
}

fn fits_path(wanted: [Str], names: [Str]) -> Bool {
  if wanted.is_empty() { return names.is_empty() }
  if wanted[0] == "**" {
    return fits_path(wanted[1..], names) or (not names.is_empty() and fits_path(wanted, names[1..]))
  }

  not names.is_empty() and fits_name(wanted[0], names[0]) and fits_path(wanted[1..], names[1..])
}

// Every path of up to four of the names.
fn paths_of(names: [Text]) -> List<Text> {
  var paths = copy names
  for _ in 1..4 {
    paths = names + paths.flat_map(path => names.map(name => "{path}/{name}"))
  }

  paths
}

test "every short pattern matches the paths that it plainly should" {
  paths = paths_of(["a", "b", "ab"])
  for line in paths_of(["a", "*b", "*", "**"]) {
    rules = rules_of([line])
    from_top = if line.has('/') { copy line } else { "**/{line}" }
    for path in paths {
      expect rules.ignores_itself(path, :file)
        == fits_path(from_top.split('/').list(), path.split('/').list())
    }
  }
}
