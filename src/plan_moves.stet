// Recognizes a rename by its contents: a file is gone from one path, and the same bytes are at a
// new one. The other side then renames its file too, and nothing is transferred or deleted.
part of plan

data Candidate { path: Text, digest: Digest }

fn Draft.follow_moves(edit self, mover: Side) {
  gone = @files_only_in(@base, @tree(mover))
  arrived = @files_only_in(@tree(mover), @base)
  follower = mover.other()

  var sharers = Map<Digest, Int>()
  for candidate in gone + arrived { sharers.increment(candidate.digest) }

  targets = Map.of(arrived, target => (copy target.digest, copy target.path))
  labels = Set.of(@tree(follower).filter_map((path, _) => naming.conflict_label(path)))

  var sources = List<Candidate>()
  for source in gone {
    // If the follower deleted the file, the rename beats that, and the new path is an addition.
    current = tree.digest_at(@tree(follower), source.path) else continue

    // An edit only goes along with a rename that can't be a coincidence.
    if current != source.digest {
      target = targets.get(source.digest) else continue
      is_certain = sharers[source.digest] == 2 and source.digest != tree.empty_digest
      if not is_certain or is_in_conflict(target, @tree(follower), labels) { continue }
    }

    sources.push(source)
  }

  for (from, to) in pair_up(sources, arrived.filter(target => @has_room(follower, target.path))) {
    @make_folders_above(follower, to)
    tree.move(edit @tree(follower), from, to)
    tree.move(edit @base, from, to)
    @steps.push(Step { side: follower, path: from, action: :move(to) })
  }
}

// Whether a path is a conflict copy, or has one among `entries`, whose copies have these `labels`.
// A run that's cut off can leave either version of a conflict looking like a renamed file, and an
// edit that went along would overwrite it.
fn is_in_conflict(path: Str, entries: Tree, labels: Set<Text>) -> Bool {
  naming.conflict_label(path) is not none
    or labels.any(label => entries.has(naming.labeled(path, label)))
}

// The files of `entries` at whose paths `other` has no file, sorted by path.
fn Draft.files_only_in(self, entries: Tree, other: Tree) -> List<Candidate> {
  var files = List<Candidate>()
  for path, entry in entries {
    :file(digest) = entry else continue
    if tree.digest_at(other, path) is none and not tree.is_within(path, @skipped) {
      files.push(Candidate { path, digest })
    }
  }

  files.sort_by(file => file.path[..])
  files
}

// Whether the path is free, with no file in place of a folder above it.
fn Draft.has_room(self, side: Side, path: Str) -> Bool {
  not @tree(side).has(path)
    and tree.ancestors(path).all(folder => tree.digest_at(@tree(side), folder) is none)
}

fn Draft.make_folders_above(edit self, side: Side, path: Str) {
  for folder in tree.ancestors(path) {
    if @tree(side).has(folder) { continue }
    @tree(side)[folder] = :folder
    @steps.push(Step { side, path: folder, action: :make_folder })
  }
}

// Matches sources to targets that have the same contents. Those that also have the same name go
// first, so that the identical files in a renamed folder each keep theirs.
fn pair_up(sources: [Candidate], targets: [Candidate]) -> List<(Text, Text)> {
  var pairs = List<(Text, Text)>(), paired = Set<Text>()
  for by_name in [true, false] {
    var waiting = Map<(Text, Text), List<Text>>()
    for source in sources.reversed() {
      if paired.has(source.path) { continue }
      waiting.get_or_insert(source.likeness(by_name), []).push(source.path)
    }

    for target in targets {
      if paired.has(target.path) { continue }
      edit alike = waiting.get(target.likeness(by_name)) else continue
      from = alike.pop() else continue
      paired.extend([from, target.path])
      pairs.push((from, target.path))
    }
  }

  pairs
}

fn Candidate.likeness(self, by_name: Bool) -> (Text, Text) {
  (@digest, if by_name { tree.name(@path) } else { "" })
}
