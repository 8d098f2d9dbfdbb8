// The terms of the claims that tie a plan to `verdict.decide`, the rule for one path.
part of plan

// What the record has, and what the two sides have now.
data Trees { base: Tree, local: Tree, remote: Tree }

// Whether a plan does just what the rule says for every path that isn't in what's `skipped`. A move
// has to follow a real rename, and the rule then applies to the files that meet at the new path. A
// file only makes way for a folder if there is one.
spec fn follows_rule(plan: [Step], trees: Trees, skipped: [Text]) -> Bool {
  every path: Text {
    is_in(path, skipped) or is_moved(plan, path) or obeys(plan, path, trees.versions(path))
  }
    and every step in plan {
      if step.action is :move(to) {
        is_rename(step.side, trees.versions(step.path), trees.versions(to))
          and obeys(plan, to, moved(step.side, trees.versions(step.path), trees.versions(to)))
          and obeys(plan, step.path, no_files())
      }
    }
    and every step in plan {
      if step.action is :set_aside(_, :file_and_folder) {
        trees.has_folder(step.path) or any top in skipped { tree.is_below(top, step.path) }
      }
    }
}

// Whether a side has a folder at a path, or anything below it.
spec fn Trees.has_folder(self, path: Str) -> Bool {
  @local.get(path) == some(:folder) or @remote.get(path) == some(:folder) or any inner: Text {
    tree.is_below(inner, path) and (@local.has(inner) or @remote.has(inner))
  }
}

spec fn is_in(path: Str, tops: [Text]) -> Bool {
  any top in tops { tree.is_at_or_below(path, top) }
}

spec fn Trees.has(self, path: Str) -> Bool {
  @base.has(path) or @local.has(path) or @remote.has(path)
}

// Whether any two names in one folder differ only in case.
spec fn Trees.has_twins(self) -> Bool {
  any first: Text, second: Text {
    @has(first) and @has(second) and first != second and naming.slot(first) == naming.slot(second)
  }
}

spec fn Trees.skipped(self) -> [Text] { skipped_in(@local) + skipped_in(@remote) }

spec fn skipped_in(entries: Tree) -> [Text] {
  claim every path, entry in entries {
    if entry is :skipped { result.has(path) }
  }

  entries.entry_list().filter(entry => entry.value is :skipped).map(entry => entry.key)
}

spec fn Draft.trees(self) -> Trees { Trees { base: @base, local: @local, remote: @remote } }

// The files that meet at one path. None means that there's no file.
data Versions { base: Digest?, local: Digest?, remote: Digest? }

spec fn Versions.on(self, side: Side) -> Digest? {
  if side is :local { @local } else { @remote }
}

spec fn Versions.verdict(self) -> Verdict { verdict.decide(@base, @local, @remote) }

spec fn file_at(entries: Tree, path: Str) -> Digest? {
  if entries.get(path) is some(:file(digest)) { digest } else { none }
}

spec fn Trees.versions(self, path: Str) -> Versions {
  Versions {
    base: file_at(@base, path),
    local: file_at(@local, path),
    remote: file_at(@remote, path),
  }
}

spec fn Draft.versions(self, path: Str) -> Versions { @trees().versions(path) }

// Whether a plan does all that the rule says for the files at a path, and nothing else there.
spec fn obeys(plan: [Step], path: Str, files: Versions) -> Bool {
  has_what_is_due(plan, path, files) and every step in plan {
    if step.path == path { is_due(step, files) }
  }
}

spec fn has_what_is_due(plan: [Step], path: Str, files: Versions) -> Bool {
  match files.verdict() {
    :in_sync => true
    :delete_from(side) => any step in plan {
      step.side == side and step.path == path and step.action is :delete(_)
    }
    :copy_to(side) => writes(plan, side, path, files.on(side.other()))
      or keeps_copy(plan, side.other(), path, files.on(side.other()), :file_and_folder)
    :keep_both => writes(plan, :local, path, files.remote)
      and keeps_copy(plan, :local, path, files.local, :both_changed)
  }
}

spec fn writes(plan: [Step], side: Side, path: Str, version: Digest?) -> Bool {
  any step in plan {
    step.side == side
      and step.path == path
      and step.action is :write(transfer)
      and version == transfer.digest
  }
}

// Whether a side's file is renamed to a conflict copy, which then goes to the other side too.
spec fn keeps_copy(plan: [Step], side: Side, path: Str, version: Digest?, why: Clash) -> Bool {
  any step in plan {
    step.side == side
      and step.path == path
      and step.action is :set_aside(to, clash)
      and clash == why
      and writes(plan, side.other(), to, version)
  }
}

// Whether the rule calls for a step, given the files at its path.
spec fn is_due(step: Step, files: Versions) -> Bool {
  (own, other) = (files.on(step.side), files.on(step.side.other()))
  is_conflict = files.verdict() is :keep_both and step.side is :local
  match step.action {
    :delete(digest) => files.verdict() == :delete_from(step.side) and own == digest
    :write(transfer) => if files.verdict() == :copy_to(step.side) {
      other == transfer.digest and transfer.replaces == own
    } else {
      // Its own file has been set aside, or this is the name of a conflict copy.
      transfer.replaces is none
        and ((is_conflict and other == transfer.digest) or (own is none and other is none))
    }
    :set_aside(_, :both_changed) => is_conflict
    :set_aside(_, :file_and_folder) =>
      files.verdict() == :copy_to(step.side.other()) and other is none
    :set_aside(_, :same_name) => false
    :move(_) | :remove_folder | :make_folder => true
  }
}

spec fn Draft.skips(self, path: Str) -> Bool {
  any top in @skipped { tree.is_at_or_below(path, top) }
}

// Whether a move in the plan starts or ends at a path.
spec fn is_moved(plan: [Step], path: Str) -> Bool {
  any step in plan {
    step.action is :move(to) and (path == step.path or path == to)
  }
}

// Whether the other side has the recorded bytes at a new path and no file at the old one, while the
// follower has a file at the old path and none at the new.
spec fn is_rename(follower: Side, from: Versions, to: Versions) -> Bool {
  mover = follower.other()
  from.base is not none
    and from.on(mover) is none
    and from.on(follower) is not none
    and to.base is none
    and to.on(mover) == from.base
    and to.on(follower) is none
}

// The files that meet at the new path, once the follower's file and its record have moved there.
spec fn moved(follower: Side, from: Versions, to: Versions) -> Versions {
  Versions {
    base: from.base,
    local: if follower is :local { from.local } else { to.local },
    remote: if follower is :remote { from.remote } else { to.remote },
  }
}

spec fn no_files() -> Versions { Versions { base: none, local: none, remote: none } }

// Whether any conflict copy that a step makes has the computer's name just if it's made here.
pub spec fn is_named_for_its_side(step: Step, byline: Byline) -> Bool {
  :set_aside(to, _) = step.action else return true
  match step.side {
    :local => naming.is_copy(to, step.path, byline)
    :remote => naming.is_copy(to, step.path, Byline { today: byline.today })
  }
}
