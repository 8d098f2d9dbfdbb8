// Names that differ only in case are one name, since some disks and stores can't hold both. This
// leaves each with a single spelling, so that the rest of the plan can compare paths exactly.
part of plan

// The ways that one name in one folder is spelled, as whole paths.
data Spellings { base: List<Text> = [], local: List<Text> = [], remote: List<Text> = [] }

// Goes down a level at a time, since renaming a folder changes the paths below it.
fn Draft.settle_names(edit self) {
  claim if not (old self).trees().has_twins() { has_only_skipped(old self, self) }

  spec start = self
  spec is_plain = not start.trees().has_twins()
  var depth = 0
  loop {
    invariant if is_plain { has_only_skipped(start, self) }

    names = @names_at(depth)
    if names.is_empty() { return }

    var taken = Set.of(
      names.flat_map(name => name.base + name.local + name.remote).map(path => naming.key(path))
    )

    for name in names {
      invariant if is_plain { has_only_skipped(start, self) }

      @settle_name(name, edit taken)
    }

    depth += 1
  }
}

fn Draft.names_at(self, depth: Int) -> List<Spellings> {
  claim if not @trees().has_twins() {
    every name in result { name.is_single() }
  }

  var names = Map<(Text, Text), Spellings>()
  for path in @paths_at(@base, depth) {
    invariant are_grouped(names, @trees())

    names.get_or_insert(naming.slot(path), Spellings {}).base.push(path)
  }

  for path in @paths_at(@local, depth) {
    invariant are_grouped(names, @trees())

    names.get_or_insert(naming.slot(path), Spellings {}).local.push(path)
  }

  for path in @paths_at(@remote, depth) {
    invariant are_grouped(names, @trees())

    names.get_or_insert(naming.slot(path), Spellings {}).remote.push(path)
  }

  names.values()
}

fn Draft.paths_at(self, entries: Tree, depth: Int) -> List<Text> {
  claim every path in result { entries.has(path) }

  var paths = List<Text>()
  for path, _ in entries {
    if path.count("/") == depth and not tree.is_within(path, @skipped) { paths.push(path) }
  }

  paths.sort()
  paths
}

fn Draft.settle_name(edit self, name: Spellings, edit taken: Set<Text>) {
  claim if name.is_single() { has_only_skipped(old self, self) }

  is_skipped = name.local.any(path => @local[path] is :skipped)
    or name.remote.any(path => @remote[path] is :skipped)
  if is_skipped { return @skipped.extend(name.base + name.local + name.remote) }

  kept_here = @keep_one(:local, name.local, name.base + name.remote, edit taken)
  kept_there = @keep_one(:remote, name.remote, name.base + name.local, edit taken)
  (some(here), some(there)) = (kept_here, kept_there) else return

  // The side that changed the spelling wins. If both did, the store does.
  winner = if name.base.has(there) { here } else { there }
  if here != winner { @respell(:local, here, winner) }
  if there != winner { @respell(:remote, there, winner) }
  if name.base.first() is some(recorded) and not name.base.has(winner) {
    move_with_contents(edit @base, recorded, winner)
  }
}

// Sets aside all of a side's spellings but one, and returns that one. It's the first of `preferred`
// that the side has.
fn Draft.keep_one(
  edit self,
  side: Side,
  spellings: [Text],
  preferred: [Text],
  edit taken: Set<Text>,
) -> Text? {
  claim if result is some(kept) { spellings.has(kept) }
  claim if spellings.all(path => path == spellings[0]) { identical(self, old self) }

  kept = preferred.first_where(path => spellings.has(path)) else try spellings.first()
  for path in spellings {
    if path != kept { @set_aside(side, path, :same_name, edit taken) }
  }

  kept
}

fn Draft.respell(edit self, side: Side, from: Str, to: Str) {
  move_with_contents(edit @tree(side), from, to)
  @steps.push(Step { side, path: from, action: :move(to) })
}

fn move_with_contents(edit entries: Tree, from: Str, to: Str) {
  claim every _, entry in entries { holds(old entries, entry) }
  claim has_file_moved(old entries, entries, from, to)

  if tree.has_folder(entries, from) { tree.move_contents(edit entries, from, to) }
  tree.move(edit entries, from, to)
}
