// What each stage of a plan leaves for the next, and why together they follow the rule.
part of plan

// ## Conflicts, deletions and transfers

spec fn is_file_step(step: Step, files: Versions) -> Bool {
  is_due(step, files) and match files.verdict() {
    :delete_from(side) => step.side == side and step.action is :delete(_)
    :copy_to(side) => step.side == side and step.action is :write(_)
    :in_sync | :keep_both => false
  }
}

// If `before` has a file at `from`, whether `after` differs by just its move to `to`.
spec fn has_file_moved(before: Tree, after: Tree, from: Str, to: Str) -> Bool {
  if file_at(before, from) is none or from == to { return true }
  file_at(after, to) == file_at(before, from)
    and file_at(after, from) is none
    and every path: Text {
      path == from or path == to or file_at(after, path) == file_at(before, path)
    }
}

// Whether `step` has set a file aside, which took the draft from `before` to `after`.
spec fn is_set_aside(step: Step, before: Draft, after: Draft) -> Bool {
  :set_aside(to, _) = step.action else return false
  is_parted(
    step,
    before.versions(step.path),
    before.versions(to),
    after.versions(step.path),
    after.versions(to),
  )
}

// `files` and `free` were at its old and new paths before, and `left` and `copied` are there after.
spec fn is_parted(
  step: Step,
  files: Versions,
  free: Versions,
  left: Versions,
  copied: Versions,
) -> Bool {
  opaque
  :set_aside(_, clash) = step.action else return false
  is_due(step, files)
    and free.local is none
    and free.remote is none
    and copied.base is none
    and copied.on(step.side) == files.on(step.side)
    and copied.on(step.side.other()) is none
    and left.on(step.side) is none
    and left.on(step.side.other()) == files.on(step.side.other())
    and (clash is not :both_changed or left.base is none)
}

spec fn names(step: Step, path: Str) -> Bool {
  step.action is :move(to) | :set_aside(to, _) and (path == step.path or path == to)
}

spec fn are_file_steps(file_steps: [Step], paths: [Text], draft: Draft) -> Bool {
  opaque
  every step in file_steps { is_file_step(step, draft.versions(step.path)) }
    and every path in paths {
      draft.versions(path).verdict() is :in_sync or any step in file_steps { step.path == path }
    }
}

spec fn are_conflicts_aside(paths: [Text], copies: [Text], before: Draft, after: Draft) -> Bool {
  opaque
  every step in after.steps {
    is_set_aside(step, before, after)
      and paths.has(step.path)
      and step.action is :set_aside(to, _)
      and copies.has(to)
  }
    and every path: Text {
      after.versions(path) == before.versions(path) or any step in after.steps { names(step, path) }
    }
    and every path in paths {
      if before.versions(path).verdict() is :keep_both {
        any step in after.steps { step.path == path }
      }
    }
}

// A path is either untouched by the conflicts, or one end of a file that was set aside.
proof fn obeys_at(
  path: Text,
  plan: [Step],
  file_steps: [Step],
  first_paths: [Text],
  copies: [Text],
  paths: [Text],
  before: Draft,
  after: Draft,
) {
  require are_conflicts_aside(first_paths, copies, before, after)
  require are_file_steps(file_steps, paths, after)
  require first_paths.has(path) or not (before.local.has(path) or before.remote.has(path))
  require every other in first_paths { paths.has(other) }
  require every other in copies { paths.has(other) }
  require every step in after.steps { plan.has(step) }
  require every step in file_steps { plan.has(step) }
  require every step in plan {
    after.steps.has(step) or file_steps.has(step) or step.action is :make_folder | :remove_folder
  }

  claim obeys(plan, path, before.versions(path))

  prove every step in after.steps { is_due(step, before.versions(step.path)) }
  prove every other in paths { has_file_step(plan, other, after.versions(other)) }

  if after.steps.first_where(step => names(step, path)) is some(aside) {
    prove is_set_aside(aside, before, after) and plan.has(aside)
    if aside.action is :set_aside(to, clash) {
      prove has_file_step(plan, to, after.versions(to))
      prove has_file_step(plan, aside.path, after.versions(aside.path))
      parted(
        aside,
        plan,
        before.versions(aside.path),
        before.versions(to),
        after.versions(aside.path),
        after.versions(to),
      )
    }
  }
}

spec fn has_file_step(plan: [Step], path: Str, files: Versions) -> Bool {
  match files.verdict() {
    :delete_from(_) => has_what_is_due(plan, path, files)
    :copy_to(side) => writes(plan, side, path, files.on(side.other()))
    :in_sync | :keep_both => true
  }
}

// Once a file is set aside, the plain steps for its two paths are those that the conflict calls
// for.
proof fn parted(
  aside: Step,
  plan: [Step],
  files: Versions,
  free: Versions,
  left: Versions,
  copied: Versions,
) {
  require is_parted(aside, files, free, left, copied), plan.has(aside)
  require has_file_step(plan, aside.path, left)
  require aside.action is :set_aside(to, _) and has_file_step(plan, to, copied)
  claim has_what_is_due(plan, aside.path, files)
  claim free.verdict() is :in_sync
  claim every step: Step {
    if is_file_step(step, left) { is_due(step, files) }
  }

  claim every step: Step {
    if is_file_step(step, copied) { is_due(step, free) }
  }
}

// ## Renames

// Whether `draft` differs from `start` by just the renames among its steps.
spec fn has_followed(start: Draft, draft: Draft) -> Bool {
  identical(draft.skipped, start.skipped)
    and adds_no_folder(start.trees(), draft.trees())
    and every step in draft.steps {
      step.action is :make_folder or is_followed(step, start, draft)
    }
    and every path: Text {
      is_moved(draft.steps, path) or draft.versions(path) == start.versions(path)
    }
}

spec fn adds_no_folder(before: Trees, after: Trees) -> Bool {
  every path: Text {
    if after.has_folder(path) { before.has_folder(path) }
  }
}

spec fn Draft.needs_folder(self, path: Str) -> Bool {
  @trees().has_folder(path) or any top in @skipped { tree.is_below(top, path) }
}

spec fn is_followed(step: Step, start: Draft, draft: Draft) -> Bool {
  :move(to) = step.action else return false
  is_rename(step.side, start.versions(step.path), start.versions(to))
    and draft.versions(to) == moved(step.side, start.versions(step.path), start.versions(to))
    and draft.versions(step.path) == no_files()
    and not start.skips(step.path)
    and not start.skips(to)
}

proof fn obeys_after(moves: [Step], rest: [Step], path: Text, files: Versions) {
  require every step in moves { step.action is :move(_) | :make_folder }
  require obeys(rest, path, files)
  claim obeys(moves + rest, path, files)
}

// Filling in the folders above a file that one side has makes no new folder.
proof fn same_folders(before: Trees, after: Trees, file: Text) {
  require before.local.has(file) or before.remote.has(file)
  require every path, entry in after.local {
    before.local.get(path) == some(entry)
      or tree.is_below(file, path)
      or (path == file and entry is :file(_))
  }

  require every path, entry in after.remote {
    before.remote.get(path) == some(entry)
      or tree.is_below(file, path)
      or (path == file and entry is :file(_))
  }

  claim adds_no_folder(before, after)
}

spec fn are_alike(sources: [Candidate], from: Str, targets: [Candidate], to: Str) -> Bool {
  any source in sources {
    source.path == from
      and any target in targets { target.path == to and target.digest == source.digest }
  }
}

// Whether no path is in two pairs.
spec fn are_distinct(pairs: [(Text, Text)]) -> Bool {
  every later in 0..pairs.size {
    every earlier in 0..later {
      pairs[earlier].0 != pairs[later].0
        and pairs[earlier].0 != pairs[later].1
        and pairs[earlier].1 != pairs[later].0
        and pairs[earlier].1 != pairs[later].1
    }
  }
}

// Whether each list has unpaired sources with its likeness, once each.
spec fn are_waiting(
  waiting: Map<(Text, Text), List<Text>>,
  sources: [Candidate],
  paired: Set<Text>,
  by_name: Bool,
) -> Bool {
  every likeness, paths in waiting {
    paths.all_distinct(path => path) and every path in paths {
      not paired.has(path) and any source in sources {
        source.path == path
          and source.digest == likeness.0
          and likeness.1 == if by_name { tree.name(path) } else { "" }
      }
    }
  }
}

// ## Names

// Whether all that has happened to a draft is that some paths were found to be skipped.
spec fn has_only_skipped(before: Draft, after: Draft) -> Bool {
  identical(after.trees(), before.trees())
    and after.steps == before.steps
    and every top in after.skipped {
      before.skipped.has(top)
        or before.local.get(top) == some(:skipped)
        or before.remote.get(top) == some(:skipped)
    }
}

spec fn Spellings.has(self, path: Str) -> Bool {
  @base.has(path) or @local.has(path) or @remote.has(path)
}

spec fn Spellings.is_single(self) -> Bool {
  every first: Text, second: Text {
    if @has(first) and @has(second) { first == second }
  }
}

spec fn are_grouped(names: Map<(Text, Text), Spellings>, trees: Trees) -> Bool {
  every slot, name in names {
    every path: Text {
      if name.has(path) { trees.has(path) and naming.slot(path) == slot }
    }
  }
}
