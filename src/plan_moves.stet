// Recognizes a rename by its contents: a file is gone from one path, and the same bytes are at a
// new one. The other side then renames its file too, and nothing is transferred or deleted.
part of plan

data Candidate { path: Text, digest: Digest }

fn Draft.follow_moves(edit self, mover: Side, start: ProofOnly<Draft>) {
  proved require has_followed(start, self)
  claim has_followed(start, self)

  pairs = @find_renames(mover)
  for at, (from, to) in pairs {
    invariant every index in at..pairs.size {
      is_rename(mover.other(), @versions(pairs[index].0), @versions(pairs[index].1))
        and not start.skips(pairs[index].0)
        and not start.skips(pairs[index].1)
    }

    @follow(mover.other(), from, to, start)
  }
}

fn Draft.follow(edit self, follower: Side, from: Str, to: Str, start: ProofOnly<Draft>) {
  proved require has_followed(start, self) and not start.skips(from) and not start.skips(to)
  proved require is_rename(follower, @versions(from), @versions(to))
  claim has_followed(start, self)
  claim every path: Text {
    path == from or path == to or @versions(path) == (old self).versions(path)
  }

  spec before = self
  prove not is_moved(@steps, from) and not is_moved(@steps, to)
  prove @versions(from) == start.versions(from) and @versions(to) == start.versions(to)
  @make_folders_above(follower, to)
  tree.move(edit @tree(follower), from, to)
  tree.move(edit @base, from, to)
  @steps.push(Step { side: follower, path: from, action: :move(to) })
  prove identical(@tree(follower.other()), before.tree(follower.other()))
    and before.tree(follower.other()).has(to)
  prove every path, entry in @tree(follower) {
    before.tree(follower).get(path) == some(entry)
      or tree.is_below(to, path)
      or (path == to and entry is :file(_))
  }

  proof same_folders(before.trees(), @trees(), to)
  prove every path: Text {
    path == from or path == to or @versions(path) == before.versions(path)
  }

  prove is_followed(@steps[@steps.size - 1], start, self)
  prove every step in before.steps {
    step.action is :make_folder or is_followed(step, start, self)
  }

  prove every step in @steps {
    step.action is :make_folder or is_followed(step, start, self)
  }

  prove every path: Text {
    if is_moved(before.steps, path) or path == from or path == to { is_moved(@steps, path) }
  }
}

// Returns the old path and the new one of each of a side's renames that the other should follow.
fn Draft.find_renames(self, mover: Side) -> List<(Text, Text)> {
  claim every (from, to) in result {
    is_rename(mover.other(), @versions(from), @versions(to)) and not @skips(from) and not @skips(to)
  }

  claim are_distinct(result)

  gone = @files_only_in(@base, @tree(mover))
  arrived = @files_only_in(@tree(mover), @base)
  follower = mover.other()

  var sharers = Map<Digest, Int>()
  for candidate in gone + arrived { sharers.increment(candidate.digest) }

  targets = Map.of(arrived, target => (copy target.digest, copy target.path))
  labels = Set.of(@tree(follower).map((path, _) => labels_of(path)).flat_map(found => copy found))

  var sources = List<Candidate>()
  for at, source in gone {
    invariant every kept in sources {
      gone[..at].has(kept) and file_at(@tree(follower), kept.path) is not none
    }

    invariant sources.all_distinct(kept => kept.path)

    // If the follower deleted the file, the rename beats that, and the new path is an addition.
    current = tree.digest_at(@tree(follower), source.path) else continue

    // An edit only goes along with a rename that can't be a coincidence.
    if current != source.digest {
      target = targets.get(source.digest) else continue
      is_certain = sharers[source.digest] == 2 and source.digest != tree.empty_digest
      if not is_certain or is_in_conflict(target, @tree(follower), labels) { continue }

      // A file at a forgotten path only looks new, and may have been there all along.
      if tree.is_within(naming.key(target), @forgotten) { continue }
    }

    sources.push(source)
  }

  free = arrived.filter(target => @has_room(follower, target.path))
  prove every target in free { file_at(@tree(follower), target.path) is none }
  pair_up(sources, free)
}

// Whether a path is a conflict copy, or has one among `entries`, whose copies have these `labels`.
// A run that's cut off can leave either version of a conflict looking like a renamed file, and an
// edit that went along would overwrite it.
fn is_in_conflict(path: Str, entries: Tree, labels: Set<Text>) -> Bool {
  not labels_of(path).is_empty() or labels.any(label => entries.has(naming.labeled(path, label)))
}

// What may be the label of a conflict copy, and nothing for any other path.
fn labels_of(path: Str) -> List<Text> { conflict_label.possible_labels(tree.name(path)) }

// The files of `entries` at whose paths `other` has no file, sorted by path.
fn Draft.files_only_in(self, entries: Tree, other: Tree) -> List<Candidate> {
  claim every file in result {
    file_at(entries, file.path) == file.digest
      and file_at(other, file.path) is none
      and not @skips(file.path)
  }

  claim result.all_distinct(file => file.path)

  var files = List<Candidate>()
  for path, entry in entries {
    :file(digest) = entry else continue
    if tree.digest_at(other, path) is none and not tree.is_within(path, @skipped) {
      files.push(Candidate { path, digest })
    }
  }

  files.sort_by(file => file.path[..])
  files
}

// Whether the path is free, with no file in place of a folder above it.
fn Draft.has_room(self, side: Side, path: Str) -> Bool {
  not @tree(side).has(path)
    and tree.ancestors(path).all(folder => tree.digest_at(@tree(side), folder) is none)
}

fn Draft.make_folders_above(edit self, side: Side, path: Str) {
  claim every other: Text { @versions(other) == (old self).versions(other) }
  claim identical(@skipped, old @skipped)
  claim identical(@tree(side.other()), (old self).tree(side.other()))
  claim every other, entry in @tree(side) {
    (old self).tree(side).get(other) == some(entry) or tree.is_below(path, other)
  }

  claim every step in @steps { (old @steps).has(step) or step.action is :make_folder }
  claim every step in old @steps { @steps.has(step) }

  for folder in tree.ancestors(path) {
    if @tree(side).has(folder) { continue }
    @tree(side)[folder] = :folder
    @steps.push(Step { side, path: folder, action: :make_folder })
  }
}

// Matches sources to targets that have the same contents. Those that also have the same name go
// first, so that the identical files in a renamed folder each keep theirs.
fn pair_up(sources: [Candidate], targets: [Candidate]) -> List<(Text, Text)> {
  proved require sources.all_distinct(source => source.path)
  proved require every source in sources {
    every target in targets { source.path != target.path }
  }

  claim every (from, to) in result { are_alike(sources, from, targets, to) }
  claim are_distinct(result)

  var pairs = List<(Text, Text)>(), paired = Set<Text>()
  for by_name in [true, false] {
    invariant every (from, to) in pairs {
      are_alike(sources, from, targets, to) and paired.has(from) and paired.has(to)
    }

    invariant are_distinct(pairs)

    var waiting = Map<(Text, Text), List<Text>>()
    for at, source in reverse sources {
      invariant are_waiting(waiting, sources[at..], paired, by_name)

      if paired.has(source.path) { continue }
      waiting.get_or_insert(source.likeness(by_name), []).push(source.path)
    }

    for target in targets {
      invariant every (from, to) in pairs {
        are_alike(sources, from, targets, to) and paired.has(from) and paired.has(to)
      }

      invariant are_distinct(pairs)
      invariant are_waiting(waiting, sources, paired, by_name)

      if paired.has(target.path) { continue }
      edit alike = waiting.get(target.likeness(by_name)) else continue
      from = alike.pop() else continue
      paired.extend([from, target.path])
      pairs.push((from, target.path))
    }
  }

  pairs
}

fn Candidate.likeness(self, by_name: Bool) -> (Text, Text) {
  (@digest, if by_name { tree.name(@path) } else { "" })
}
