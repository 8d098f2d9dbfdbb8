// Where two things want one path, a file is renamed to a conflict copy, so that both are kept.
part of plan

// Renames one of each two things that want the same path, and returns the new paths. Each copy is
// then like any new file.
fn Draft.set_conflicts_aside(edit self, paths: [Text], folders: Set<Text>) -> List<Text> {
  proved require @steps.is_empty()
  proved require paths.all_distinct(path => path)
  proved require every path in paths { @local.has(path) or @remote.has(path) }
  claim are_conflicts_aside(paths, result, old self, self)
  claim every step in @steps {
    step.action is :set_aside(_, clash) and (clash is :both_changed or folders.has(step.path))
  }

  spec start = self
  var taken = Set.of((@base.keys() + @local.keys() + @remote.keys()).map(path => naming.key(path)))
  prove every path: Text {
    if @trees().has(path) { taken.has(naming.key(path)) }
  }

  var copies = List<Text>()
  for at, path in paths {
    invariant every step in @steps {
      step.action is :set_aside(_, clash) and (clash is :both_changed or folders.has(step.path))
    }

    invariant every other: Text {
      if start.trees().has(other) or copies.has(other) { taken.has(naming.key(other)) }
    }

    invariant every step in @steps {
      is_set_aside(step, start, self)
        and paths[..at].has(step.path)
        and step.action is :set_aside(to, _)
        and copies.has(to)
    }

    invariant every to in copies {
      not paths.has(to)
        and any step in @steps { step.action is :set_aside(named, _) and named == to }
    }

    invariant every other: Text {
      @versions(other) == start.versions(other) or any step in @steps { names(step, other) }
    }

    invariant every other in paths[..at] {
      if start.versions(other).verdict() is :keep_both {
        any step in @steps { step.path == other }
      }
    }

    spec before = self
    prove every step in @steps { not names(step, path) }
    if @part_conflict(path, folders.has(path), edit taken) is some(to) {
      prove not start.trees().has(to) and not copies.has(to)
      prove every step in before.steps { not names(step, to) }
      prove before.versions(to) == start.versions(to)
      prove every step in before.steps { is_set_aside(step, start, self) }
      prove is_set_aside(@steps[@steps.size - 1], start, self)
      copies.push(to)
    }
  }

  copies
}

// Sets a file aside if both sides changed it, or a folder wants its path. Returns where it went.
fn Draft.part_conflict(edit self, path: Str, is_folder: Bool, edit taken: Set<Text>) -> Text? {
  claim every key in old taken { taken.has(key) }
  claim if result is not none and not is_folder {
    @steps[old @steps.size].action is :set_aside(_, :both_changed)
  }

  claim if result is some(to) {
    not (old taken).has(naming.key(to))
      and taken.has(naming.key(to))
      and @steps.size == old @steps.size + 1
      and @steps[..old @steps.size] == old @steps
      and @steps[old @steps.size].path == path
      and @steps[old @steps.size].action is :set_aside(named, _)
      and named == to
  }

  claim if result is some(to) and (old self).versions(to) == no_files() {
    is_set_aside(@steps[old @steps.size], old self, self)
  }

  claim if result is none {
    identical(self, old self) and (old self).versions(path).verdict() is not :keep_both
  }

  claim every other: Text {
    other == path or result == other or @versions(other) == (old self).versions(other)
  }

  match @verdict(path) {
    :keep_both => {
      @base.swap_remove(path)  // The store's version arrives as a new file.
      @set_aside(:local, path, :both_changed, edit taken)
    }
    :copy_to(side) if is_folder and tree.digest_at(@tree(side), path) is none =>
      @set_aside(side.other(), path, :file_and_folder, edit taken)
    else => none
  }
}

// Returns the conflict copy's path.
fn Draft.set_aside(
  edit self,
  side: Side,
  path: Str,
  clash: Clash,
  edit taken: Set<Text>,
) -> ignorable Text {
  claim not (old taken).has(naming.key(result)) and taken.has(naming.key(result))
  claim every key in old taken { taken.has(key) }
  claim @steps == old @steps + [Step { side, path, action: :set_aside(result, clash) }]
  claim identical(@base, old @base)
    and identical(@tree(side.other()), (old self).tree(side.other()))
  claim has_file_moved((old self).tree(side), @tree(side), path, result)

  to = naming.conflict_copy(path, @byline.on(side), edit taken)
  move_with_contents(edit @tree(side), path, to)
  @steps.push(Step { side, path, action: :set_aside(to, clash) })
  to
}
