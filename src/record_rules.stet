// The terms of the claims on what becomes of a change that was under way.
part of record

// Whether a change was settled by what was `found` on its side, or else left for a later run.
spec fn is_settled_by(found: Survey, change: Change, before: Record, after: Record) -> Bool {
  opaque
  if is_hidden_from(found, change) { return is_left(change, before, after) }
  not after.under_way.has(change.path) and is_settled(change, change.fate(found), before, after)
}

spec fn is_hidden_from(found: Survey, change: Change) -> Bool {
  found.hides(change.path) and if change.effect is :move(to, _) { found.hides(to) }
}

spec fn is_left(change: Change, before: Record, after: Record) -> Bool {
  after.under_way.get(change.path) == before.under_way.get(change.path)
    and agree_on(change, before, after)
}

spec fn Record.is_in_doubt(self, path: Str) -> Bool {
  any _, change in @under_way { change.covers(path) }
}

// Whether `after` has what it should for the paths that a change covers, given its fate.
spec fn is_settled(change: Change, fate: Fate, before: Record, after: Record) -> Bool {
  match fate {
    :made => is_taken_in(change, before, after)
    :not_made => agree_on(change, before, after)
    :unknown => every path: Text {
      if change.covers(path) { not after.paths.has(path) }
    }
  }
}

spec fn agree_on(change: Change, first: Record, second: Record) -> Bool {
  every path: Text {
    if change.covers(path) { first.paths.get(path) == second.paths.get(path) }
  }
}

spec fn is_taken_in(change: Change, before: Record, after: Record) -> Bool {
  match change.effect {
    :put(entry) => entry is :skipped or after.entry(change.path) == some(entry)
    :remove => not after.paths.has(change.path)
    :move(to, is_agreed) => if tree.are_apart(change.path, to) {
      is_moved(change, to, is_agreed, before, after)
    }
  }
}

// The new path gets the old one's record, so an edit that went along isn't taken for synced. Only
// if the other side has the same contents there are those recorded instead.
spec fn is_moved(change: Change, to: Str, is_agreed: Bool, before: Record, after: Record) -> Bool {
  from = change.path
  expected = if is_agreed and change.before is some(:file(_) | :folder) {
    change.before
  } else {
    before.entry(from) else before.entry(to)
  }

  has_contents = every source, synced in before.paths {
    every target: Text {
      if tree.corresponds(source, from, target, to) {
        not after.paths.has(source) and after.paths.get(target) == without_etag(synced)
      }
    }
  }

  not after.paths.has(from)
    and after.entry(to) == expected
    and (change.before is not some(:folder) or has_contents)
}

spec fn without_etag(synced: Synced?) -> Synced? { Synced { ..try synced, etag: none } }

spec fn overlap(first: Change, second: Change) -> Bool {
  any path: Text { first.covers(path) and second.covers(path) }
}

// Whether no other change that's under way has to do with the same paths.
spec fn Record.is_alone(self, change: Change) -> Bool {
  every key, other in @under_way {
    (key == change.path and other == change) or not overlap(change, other)
  }
}

// Whether a change that's under way, other than this one, overlaps it and covers the path.
spec fn Record.is_entangled(self, change: Change, path: Str) -> Bool {
  any key, other in @under_way {
    key != change.path and overlap(change, other) and other.covers(path)
  }
}

// Settling other changes, before this one or after it, makes no difference to it.
proof fn settled_between(
  found: Survey,
  change: Change,
  start: Record,
  before: Record,
  after: Record,
  end: Record,
) {
  require is_left(change, start, before), is_left(change, after, end)
  require is_settled_by(found, change, before, after)
  claim is_settled_by(found, change, start, end)
}
