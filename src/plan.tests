import ./plain_paths { is_at_or_below }
import ./plain_sync { Files }
import ./tree { Entry, Side, Tree }

const unnamed = Byline { today: "T" }

const from_pc = Byline { today: "T", computer: "pc" }

// Reads a tree such as "a=1 d/b=2 empty/ link!". The folders above an entry are implied.
fn tree_of(text: Str) -> Tree {
  var entries = Tree()
  for word in text.words() {
    (path, digest) = word.trim_suffix("/").trim_suffix("!").cut('=')
    for folder in tree.ancestors(path) { entries[folder] = :folder }
    entries[path] = if digest is some(version) {
      :file(version)
    } else if word.ends_with("/") {
      :folder
    } else {
      :skipped
    }
  }

  entries
}

fn planned(base: Str, local: Str, remote: Str, byline: Byline = unnamed) -> Text {
  steps(tree_of(base), tree_of(local), tree_of(remote), byline)
    .map(step => {
      what = match step.action {
        :move(to) => "move {step.path}>{to}"
        :set_aside(to, _) => "aside {step.path}>{to}"
        :delete(_) => "delete {step.path}"
        :remove_folder => "rmdir {step.path}"
        :make_folder => "mkdir {step.path}"
        :write(transfer) => "{if transfer.is_restore { "restore" } else { "write" }} {step.path}"
      }

      "{step.side} {what}"
    })
    .join(", ")
}

test "additions, edits and deletions go both ways" {
  expect planned("a=1", "a=1", "a=1") == ""
  expect planned("", "a=1", "d/b=2") == "local mkdir d, remote write a, local write d/b"
  expect planned("a=1 b=2", "a=3 b=2", "a=1 b=4") == "remote write a, local write b"
  expect planned("a=1 b=2", "b=2", "a=1") == "remote delete a, local delete b"
  expect planned("a=1 b=2", "a=3 c=4", "a=3 c=4") == ""
}

test "when both sides changed a file differently, both versions go to both sides" {
  expected = "local aside a>a (conflict T), local write a, remote write a (conflict T)"
  expect planned("a=1", "a=2", "a=3") == expected
  expect planned("", "a=2", "a=3") == expected
}

test "an edit beats a deletion" {
  expect planned("a=1", "a=2", "") == "remote restore a"
  expect planned("d/a=1 d/b=2", "", "d/a=3 d/b=2")
    == "remote delete d/b, local mkdir d, local restore d/a"
}

test "a deleted folder goes, unless something was added in it" {
  expect planned("d/e/a=1", "d/e/a=1", "") == "local delete d/e/a, local rmdir d/e, local rmdir d"
  expect planned("d/e/a=1", "d/e/a=1 d/b=2", "")
    == "local delete d/e/a, local rmdir d/e, remote mkdir d, remote write d/b"
  expect planned("d/", "", "d/e/") == "local mkdir d, local mkdir d/e"
}

test "a file and a folder replace each other, and are both kept if both are new" {
  expect planned("a=1", "a=1", "a/b=2") == "local delete a, local mkdir a, local write a/b"
  expect planned("a/b=2", "a=1", "a/b=2") == "remote delete a/b, remote rmdir a, remote write a"
  expect planned("a=1", "a/", "a=2")
    == "remote aside a>a (conflict T), remote mkdir a, local write a (conflict T)"
}

test "what can't be read isn't taken for deleted" {
  expect planned("a=1 d/b=2", "a! d!", "a=1 d/b=3 d/c=4") == ""
  expect planned("d/a=1", "d/a=1 d/link!", "") == "local delete d/a"
  expect planned("d/a=1", "d/a!", "") == ""
}

test "a rename is followed, and nothing is transferred or deleted" {
  expect planned("a=1", "b=1", "a=1") == "remote move a>b"
  expect planned("a=1 b=2", "c=1 b=2", "a=1 d=2") == "remote move a>c, local move b>d"
  expect planned("a=1", "b=1", "b=1") == ""
  expect planned("d/a=1 d/b=1", "d/a=1 d/b=1", "x/b=1 y/a=1")
    == "local mkdir x, local move d/b>x/b, local mkdir y, local move d/a>y/a, local rmdir d"
}

test "an edit goes along with a rename, unless that's in doubt" {
  expect planned("a=1", "b=1", "a=2") == "remote move a>b, local write b"
  expect planned("a=1", "b=1 c=1", "a=2") == "local restore a, remote write b, remote write c"

  empty = tree.empty_digest
  expect planned("a={empty}", "b={empty}", "a=2") == "local restore a, remote write b"
}

test "an edit doesn't go along to either version of a conflict" {
  var copied = Tree()
  copied["a (conflict S)"] = :file("1")
  plan = steps(tree_of("b=1"), copied, tree_of("b=2"), unnamed)
  expect plan.map(step => copy step.path) == ["a (conflict S)", "b"]

  copied["b"] = :file("2")
  later = steps(tree_of("b=0"), copied, tree_of("a=0"), unnamed)
  expect later.map(step => copy step.path) == ["a", "a (conflict S)", "b"]
  expect (plan + later).all(step => step.action is :write(Transfer { replaces: none, .. }))
}

test "a conflict copy only holds an edit back if it's on the side with the edit" {
  var renamed = tree_of("a=1"), edited = tree_of("b=2")
  is_with_edit = each(true, false)
  edit holder = if is_with_edit { edited } else { renamed }
  origin = each("", " from pc.lan", " from Mac (2) 2", " from :-)", " from b) (conflict c")
  holder["a (conflict S{origin})"] = :file("3")

  (local, remote) = each((renamed, edited), (edited, renamed))
  plan = steps(tree_of("b=1"), local, remote, unnamed)
  expect plan.any(step => step.action == :move("a")) == not is_with_edit
}

expect labels_of("d (conflict today)/a.txt").is_empty()

expect labels_of("d/a (conflict today).txt") == ["conflict today"]

test "a rename beats a deletion, and two renames keep both names" {
  expect planned("a=1", "b=1", "") == "remote write b"
  expect planned("a=1", "b=1", "c=1") == "remote write b, local write c"
}

test "a rename never lands on another file" {
  expect planned("a=1", "b=1", "a=1 b=2")
    == "local aside b>b (conflict T), remote delete a, local write b, remote write b (conflict T)"
}

test "a change of case is a rename, even of a folder with an edit in it" {
  expect planned("a=1", "A=1", "a=1") == "remote move a>A"
  expect planned("a=1", "A=1", "A=2") == "local write A"
  expect planned("d/a=1", "d/a=2", "D/A=1")
    == "local move d>D, local move D/a>D/A, remote write D/A"
}

test "names that differ only in case never meet in one folder" {
  expect planned("a=1", "a=1 A=2", "a=1")
    == "local aside A>A (conflict T), remote write A (conflict T)"
  expect planned("", "A=1", "a=1") == "local move A>a"
  expect planned("", "A=1", "a=2")
    == "local move A>a, local aside a>a (conflict T), local write a, remote write a (conflict T)"
  expect planned("", "D/a=1", "d/b=2") == "local move D>d, remote write d/a, local write d/b"
  expect planned("", "a!", "A=1") == ""
}

test "each kind of conflict copy has the computer's name, unless it's made in the store" {
  for (local, remote) in [("a=1", "a=2"), ("a=1", "a/"), ("A=2 a=1", "A=2"), ("A/ a/b=1", "A/")] {
    expect planned("", local, remote, from_pc).starts_with("local aside a>a (conflict T from pc),")
  }

  for (local, remote) in [("a/", "a=1"), ("A=2", "A=2 a=1"), ("A/", "A/ a/b=1")] {
    expect planned("", local, remote, from_pc).starts_with("remote aside a>a (conflict T),")
  }
}

// ## Any three trees

table Place    | path: Str {
  a            | "a"
  b            | "b"
  a_a          | "a/a"
  a_b          | "a/b"
  b_a          | "b/a"
  a_a_a        | "a/a/a"
  upper_a      | "A"
  upper_a_a    | "A/a"
  a_upper_a    | "a/A"
  copy_of_a    | "a (conflict T)"
  copy_from_pc | "A (conflict T from PC)"
}

type Version = one | two | three | four

type Change =
  | put(Place, Version)
  | make(Place)
  | remove(Place)
  | link(Place)
  | copy_over(from: u8, to: Place)  // `from` chooses one of the files that there are.
  | move_over(from: u8, to: Place)

fn changed(original: Tree, changes: [Change]) -> Tree {
  var entries = copy original
  for change in changes {
    (place, entry): (Place, Entry?) = match change {
      :put(place, version) => (place, some(:file(version.name)))
      :make(place) => (place, some(:folder))
      :link(place) => (place, some(:skipped))
      :remove(place) => (place, none)
      :copy_over(from, place) | :move_over(from, place) => {
        files = entries.filter((_, entry) => entry is :file(_)).entry_list()
        if files.is_empty() { continue }
        source = files[Int(from) % files.size]
        if change is :move_over(_, _) { entries.swap_remove(source.key) }
        (place, some(source.value))
      }
    }

    entries.retain((path, _) => not is_at_or_below(path, place.path))
    if entry is some(added) {
      for folder in tree.ancestors(place.path) { entries[folder] = :folder }
      entries[place.path] = added
    }
  }

  entries
}

// A side as strict as any disk or store: a new name has to be free in every case, and in a folder.
fn add(edit entries: Tree, path: Str, entry: Entry) {
  expect not entries.any((other, _) => other.lower_ascii() == path.lower_ascii())
  expect not path.has('/') or entries.get(tree.parent(path)) == some(:folder)
  entries[path] = entry
}

fn rename(edit entries: Tree, from: Str, to: Str) {
  entry = entries.swap_remove(from) else panic("there's nothing to rename")
  add(edit entries, to, entry)
  for path in entries.keys() {
    if path.starts_with("{from}/") { tree.move(edit entries, path, "{to}{path[from.size..]}") }
  }
}

fn take_step(edit entries: Tree, other: Tree, step: Step) {
  match step.action {
    :move(to) | :set_aside(to, _) => rename(edit entries, step.path, to)
    :delete(digest) => expect entries.swap_remove(step.path) == some(:file(digest))
    :remove_folder => {
      expect entries.swap_remove(step.path) == some(:folder)
      expect not entries.any((path, _) => is_at_or_below(path, step.path))
    }
    :make_folder => add(edit entries, step.path, :folder)
    :write(transfer) => {
      expect other.get(step.path) == some(:file(transfer.digest))
      if transfer.replaces is some(digest) {
        expect entries.swap_remove(step.path) == some(:file(digest))
      }

      add(edit entries, step.path, :file(transfer.digest))
    }
  }
}

// One side's file, which is followed through the plan's renames.
data File { side: Side, path: Text, entry: Entry }

// A file may only go if it's a recorded one, where it was or renamed to a new path, and the other
// side has changed that one. Having the bytes of some other recorded file is no reason.
fn files_to_keep(side: Side, base: Tree, own: Tree, other: Tree) -> List<File> {
  own.filter_map((path, entry) => {
    may_go = base.any((recorded, version) => {
      is_renamed = base.get(path) is not some(:file(_)) and own.get(recorded) is not some(:file(_))
      version == entry and (recorded == path or is_renamed) and other.get(recorded) != some(entry)
    })

    if entry is :file(_) and not may_go { File { side, path, entry } } else { none }
  })
}

fn File.follow(edit self, step: Step) {
  (:move(to) | :set_aside(to, _)) = step.action else return
  if step.side == @side and is_at_or_below(@path, step.path) {
    @path = "{to}{@path[step.path.size..]}"
  }
}

// Also leaves out the folders above what's skipped, which one side may have deleted.
fn without_skipped(entries: Tree, skipped: [Text]) -> Tree {
  entries.filter((path, _) => not skipped.any(top => {
    is_at_or_below(path.lower_ascii(), top) or is_at_or_below(top, path.lower_ascii())
  }))
}

fn has_twins(entries: Tree) -> Bool {
  entries.size != Set.of(entries.keys().map(path => path.lower_ascii())).size
}

fn count_still_there(base: Tree, local: Tree, remote: Tree) -> Size {
  base.count((path, entry) => {
    entry is :file(_) and (has_file_like(local, path) or has_file_like(remote, path))
  })
}

fn has_file_like(entries: Tree, path: Str) -> Bool {
  entries.any((other, entry) => entry is :file(_) and other.equals_no_case_ascii(path))
}

// Returns what's here once the plan has been carried out.
fn check_plan(
  base: Tree,
  first_local: Tree,
  first_remote: Tree,
  byline: Byline = unnamed,
) -> ignorable Tree {
  var local = copy first_local, remote = copy first_remote
  var kept =
    files_to_keep(:local, base, local, remote) + files_to_keep(:remote, base, remote, local)
  plan = steps(base, local, remote, byline)

  // So `--max-delete 100` never stops a run.
  expect plan.count(step => step.action is :delete(_)) <= count_still_there(base, local, remote)

  for step in plan {
    match step.side {
      :local => take_step(edit local, remote, step)
      :remote => take_step(edit remote, local, step)
    }

    // This holds after each step, since a run may be cut off at any.
    for edit file in kept {
      file.follow(step)
      expect (if file.side is :local { local } else { remote }).get(file.path) == some(file.entry)
    }
  }

  skipped = (local.entry_list() + remote.entry_list())
    .filter(entry => entry.value is :skipped)
    .map(entry => entry.key.lower_ascii())
  expect without_skipped(local, skipped) == without_skipped(remote, skipped)

  // If only one side changed, the other simply follows it.
  if first_remote == base and skipped.is_empty() and not has_twins(first_local) {
    expect remote == first_local
  }

  local
}

// A record has no links, and `Record.update` keeps twins out of it.
fn synced_tree(changes: [Change]) -> Tree {
  var entries = Tree()
  for change in changes {
    next = changed(entries, [change])
    if change is not :link(_) and not has_twins(next) { entries = next }
  }

  entries
}

test "any plan can be carried out, loses no new file, and leaves both sides the same" (
  history: List<Change>,
  here: List<Change>,
  there: List<Change>,
) {
  base = synced_tree(history)
  check_plan(base, changed(base, here.first_items(4)), changed(base, there.first_items(4)))
  check_plan(base, changed(base, here), changed(base, there))
  check_plan(base, changed(base, here), changed(base, there), from_pc)
  check_plan(base, changed(base, here), base)
}

// Every tree that has no file, "one" or "two" at each of the places.
fn small_trees(places: [Place]) -> List<Tree> {
  var trees: List<Tree> = [Tree()]
  for place in places {
    trees += trees.flat_map(entries => {
      [Version.one, :two].map(version => changed(entries, [:put(place, version)]))
    })
  }

  trees
}

test "every plan for three names and two versions can be carried out, and loses no new file" {
  set_time_limit(120s)
  places: [Place; 3] = each([:a, :b, :copy_of_a], [:a, :upper_a, :b], [:a_a, :upper_a_a, :a])
  trees = small_trees(places)
  for base in trees.filter(entries => not has_twins(entries)) {
    for local in trees {
      for remote in trees { check_plan(base, local, remote) }
    }
  }
}

// ## Against a plain sync

fn files_of(entries: Tree) -> Files {
  Map.of_pairs(entries.filter_map((path, entry) => {
    :file(digest) = entry else return none
    (copy path, if digest == tree.empty_digest { "" } else { copy digest })
  }))
}

fn check_against_plain_sync(base: Tree, local: Tree, remote: Tree) {
  expected = plain_sync.outcome(files_of(base), files_of(local), files_of(remote), "T")
  expect files_of(check_plan(base, local, remote)) == expected

  // That can't tell a rename from a deletion and an addition, so look for such a pair.
  plan = steps(base, local, remote, unnamed)
  deleted = plan.filter_map(step => {
    if step.action is :delete(digest) { (step.side, copy digest) } else { none }
  })

  for step in plan {
    :write(Transfer { digest, replaces: none, .. }) = step.action else continue
    is_new_name = not base.has(step.path) and local.has(step.path) != remote.has(step.path)
    if is_new_name { expect not deleted.has((step.side, digest)) }
  }
}

test "every plan for three names and two versions ends as a plain sync would" {
  set_time_limit(120s)
  first = each("1", tree.empty_digest)
  versions = [first, "2"]
  var listings: List<Text> = [""]
  for path in ["a", "b", "d/a"] {
    listings += listings.flat_map(listing => versions.map(version => "{listing} {path}={version}"))
  }

  trees = listings.map(listing => tree_of(listing))
  for base in trees {
    for local in trees {
      for remote in trees { check_against_plain_sync(base, local, remote) }
    }
  }
}

// Which version is at each of five paths, if any.
type Row = [Version?; 5]

fn tree_in(row: Row) -> Tree {
  var listing = ""
  for index, path in ["a", "b", "c", "d/a", "d/b"] {
    if row[index] is some(version) { listing += " {path}={version.name}" }
  }

  tree_of(listing)
}

test "any plan for five names and four versions ends as a plain sync would" (
  base: Row,
  local: Row,
  remote: Row,
) {
  check_against_plain_sync(tree_in(base), tree_in(local), tree_in(remote))
}
