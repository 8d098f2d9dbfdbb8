// The record of the last sync: for each path, what both sides had when they last agreed on it.
part record_rules

import json { Json }
import ./change { Change, Event, Fate }
import ./ignore { Rules }
import ./naming
import ./survey { Survey }
import ./tree { Digest, Entry, Side, Tree }

// A folder has no digest. A side whose file still has this `stamp` or `etag` needn't be read again.
pub data Synced { digest: Digest? = none, stamp: Text? = none, etag: Text? = none }

// `store` is the store's URL. `under_way` has the changes that may or may not have been made, by
// their paths. `journal` is the id of the journal that has what happened after this was saved.
// `forgotten` has the keys of paths that left the record in doubt, or were ignored, and haven't
// been synced since.
pub data Record {
  store: Text,
  paths: Map<Text, Synced> = Map(),
  under_way: Map<Text, Change> = Map(),
  journal: Text? = none,
  forgotten: Set<Text> = Set(),
}

pub Record is Json { is_saved = true }

pub fn Record.tree(self) -> Tree {
  var entries = Tree()
  for path, synced in @paths { entries[path] = synced.entry() }
  entries
}

pub fn Record.entry(self, path: Str) -> Entry? { @paths.get(path)?.entry() }

fn Synced.entry(self) -> Entry {
  if @digest is some(digest) { :file(digest) } else { :folder }
}

// The recorded files that a side still has, or may have. A run may delete a share of these.
pub fn Record.files_still_there(self, local: Survey, remote: Survey) -> Set<Text> {
  claim every path: Text {
    result.has(path)
      == (@entry(path) is some(:file(_))
        and (local.may_have_file(path) or remote.may_have_file(path)))
  }

  files = Set.of(@paths.filter((_, synced) => synced.digest is not none).keys())
  local.possible_files(files).union(remote.possible_files(files))
}

pub fn Record.digest_by_stamp(self, path: Str, stamp: Str) -> Digest? {
  synced = try @paths.get(path)
  if synced.stamp == stamp { synced.digest } else { none }
}

pub fn Record.digest_by_etag(self, path: Str, etag: Str) -> Digest? {
  synced = try @paths.get(path)
  if synced.etag == etag { synced.digest } else { none }
}

// Takes in each path that the two sides now agree on. Where they don't, as after a failed transfer,
// the old entry stays, so that the next run sees the same change.
pub fn Record.update(edit self, local: Survey, remote: Survey) {
  // What only one side has is never taken for synced.
  claim every path, synced in @paths {
    (old @paths).get(path) == some(synced)
      or (local.entry(path) == @entry(path) and remote.entry(path) == @entry(path))
  }

  // Nothing is forgotten that a side still has, or that couldn't be looked at.
  claim every path, _ in old @paths {
    if local.items.has(path) or remote.items.has(path) or local.hides(path) or remote.hides(path) {
      @paths.has(path)
    }
  }

  @drop_gone(local, remote)
  twins = @new_twins(local).union(@new_twins(remote))
  for path, here in local.items {
    invariant every other, synced in @paths {
      (old @paths).get(other) == some(synced)
        or (local.entry(other) == some(synced.entry())
          and remote.entry(other) == some(synced.entry()))
    }

    there = remote.items.get(path) else continue
    if here.entry != there.entry or tree.is_within(path, twins) { continue }
    @put(path, here.entry, stamp: here.stamp(), etag: there.etag())
  }

  @forgotten = @still_forgotten(local).union(@still_forgotten(remote))
}

// The keys of the forgotten paths that aren't recorded yet, and that a side has or may have.
fn Record.still_forgotten(self, found: Survey) -> Set<Text> {
  if @forgotten.is_empty() { return Set() }

  skipped = found.skipped_keys()
  var keys = @forgotten.filter(key => tree.is_within(key, skipped))
  for path, _ in found.items {
    key = naming.key(path)
    if not @paths.has(path) and tree.is_within(key, @forgotten) { keys.add(key) }
  }

  keys
}

// The unrecorded paths whose name a side also has in another case. They have to wait until a run
// has parted them, since a plan takes the two for one name, and could judge one by the other's
// record.
fn Record.new_twins(self, found: Survey) -> Set<Text> {
  unrecorded = found.items.filter_map((path, _) => if @paths.has(path) { none } else { copy path })
  if unrecorded.is_empty() { return Set() }

  twins_in(found.items).intersection(Set.of(unrecorded))
}

// An earlier version could record two spellings of a name. Both go, with all that's in them.
pub fn Record.forget_twins(edit self) {
  twins = twins_in(@paths)
  @paths.retain((path, _) => not tree.is_within(path, twins))
  for path in twins { @forgotten.add(naming.key(path)) }
}

// What's ignored leaves the record, so it doesn't count toward the limit, and it's new once it's no
// longer ignored. `found` has the keys of what's ignored on either side now, and of what that holds
// up. All that's there leaves too, or removing a pattern could delete or overwrite it.
pub fn Record.forget_ignored(edit self, rules: Rules, found: Set<Text>) {
  claim @has_nothing_ignored_by(rules)

  // The other records stay as they were, unless a change that was under way covers them.
  claim every path, synced in old @paths {
    is_left_out(path, synced.entry(), rules, found)
      or (old self).is_in_doubt(path)
      or @paths.get(path) == some(synced)
  }

  for change in @under_way.values() {
    invariant every path: Text {
      (old self).is_in_doubt(path) or @paths.get(path) == (old @paths).get(path)
    }

    subject = if change.effect is :put(entry) { some(copy entry) } else { copy change.before }
    if change.paths().any(path => is_left_out(path, subject, rules, found)) {
      @under_way.swap_remove(change.path)
      @forget(change)
    }
  }

  @paths.retain((path, synced) => not is_left_out(path, synced.entry(), rules, found))

  // So no edit follows a rename onto a file that only looks new because a pattern was removed.
  @forgotten.add_all(found)
}

pub spec fn Record.has_nothing_ignored_by(self, rules: Rules) -> Bool {
  every path, synced in @paths {
    not rules.ignores(path, if synced.digest is none { :folder } else { :file })
  }
}

fn is_left_out(path: Str, entry: Entry?, rules: Rules, found: Set<Text>) -> Bool {
  rules.ignores(path, ignore.kind_of(entry))
    or (not found.is_empty() and tree.is_within(naming.key(path), found))
}

fn twins_in<V>(entries: Map<Text, V>) -> Set<Text> {
  var spellings = Map<(Text, Text), Int>()
  for path, _ in entries { spellings.increment(naming.slot(path)) }
  Set.of(entries.keys().filter(path => spellings[naming.slot(path)] > 1))
}

// Drops the paths that neither side has. One stays if a side still has each name in it, under a
// folder whose case differs, since the move that respells the folder takes it along.
fn Record.drop_gone(edit self, local: Survey, remote: Survey) {
  claim every path, synced in @paths { (old @paths).get(path) == some(synced) }
  claim every path, _ in old @paths {
    if local.items.has(path) or remote.items.has(path) or local.hides(path) or remote.hides(path) {
      @paths.has(path)
    }
  }

  skipped = local.skipped_paths().union(remote.skipped_paths())
  missing = @paths.filter_map((path, _) => {
    is_found = local.items.has(path) or remote.items.has(path) or tree.is_within(path, skipped)
    if is_found { none } else { some(copy path) }
  })

  prove every path in missing {
    not (local.items.has(path) or remote.items.has(path) or local.hides(path) or remote.hides(path))
  }

  if missing.is_empty() { return }

  names = Set.of((local.items.keys() + remote.items.keys()).map(path => name_in_folder(path)))
  for path in missing {
    if (tree.ancestors(path) + [path]).any(part => not names.has(name_in_folder(part))) {
      @paths.swap_remove(path)
    }
  }
}

// The exact name, in a folder of any case.
fn name_in_folder(path: Str) -> Text { tree.child(naming.key(tree.parent(path)), tree.name(path)) }

fn Record.put(edit self, path: Str, entry: Entry, stamp: Text? = none, etag: Text? = none) {
  match entry {
    :file(digest) => @paths[path] = Synced { digest, stamp, etag }
    :folder => @paths[path] = Synced {}
    :skipped => {}
  }
}

pub fn Record.note(edit self, event: Event) {
  // Only a change that was made is recorded.
  claim if event is not :made(_, _) { @paths == old @paths }
  claim if event is :begun(change) { @under_way.get(change.path) == some(change) }
  claim if event is :made(path, _) | :refused(path) { not @under_way.has(path) }
  claim if event is :made(path, _) and (old @under_way).get(path) is some(change) {
    if change.path == path and (old self).is_alone(change) {
      is_taken_in(change, old self, self) and every other: Text {
        change.covers(other) or @paths.get(other) == (old @paths).get(other)
      }
    }
  }

  match event {
    :begun(change) => @under_way[change.path] = change
    :made(path, etag) => if @under_way.swap_remove(path) is some(change) { @take_in(change, etag) }
    :refused(path) => @under_way.swap_remove(path)
  }
}

// Settles the changes that earlier runs left under way. One that can't be looked at yet stays so,
// and no plan touches it meanwhile.
pub fn Record.settle(edit self, local: Survey, remote: Survey) {
  // Each is settled by the side that it was to change.
  claim every key, change in old @under_way {
    if key == change.path and (old self).is_alone(change) {
      is_settled_by(if change.side is :local { local } else { remote }, change, old self, self)
    }
  }

  claim every path: Text {
    (old self).is_in_doubt(path) or @paths.get(path) == (old @paths).get(path)
  }

  if @under_way.is_empty() { return }
  spec start = self
  @settle_side(:local, local)
  spec middle = self
  @settle_side(:remote, remote)
  prove every key, change in start.under_way {
    if key == change.path and start.is_alone(change) {
      is_settled_by(if change.side is :local { local } else { remote }, change, start, self)
    }
  } by {
    prove middle.is_alone(change)
    if change.side is :remote { settled_between(remote, change, start, middle, self, self) }
  }
}

fn Record.settle_side(edit self, side: Side, found: Survey) {
  claim every change: Change {
    if (old self).is_alone(change) {
      if change.side == side and (old @under_way).get(change.path) == some(change) {
        is_settled_by(found, change, old self, self)
      } else {
        is_left(change, old self, self)
      }
    }
  }

  claim every path: Text {
    (old self).is_in_doubt(path) or @paths.get(path) == (old @paths).get(path)
  }

  claim every key, change in @under_way { (old @under_way).get(key) == some(change) }

  spec start = self
  skipped = found.skipped_paths()
  changes = @under_way.values()
  for at, change in changes {
    invariant every key, other in @under_way { start.under_way.get(key) == some(other) }
    invariant every path: Text {
      start.is_in_doubt(path) or @paths.get(path) == start.paths.get(path)
    }

    invariant every other: Change {
      if start.is_alone(other) {
        if other.side == side and changes[..at].has(other) {
          is_settled_by(found, other, start, self)
        } else {
          is_left(other, start, self)
        }
      }
    }

    is_hidden = change.paths().all(path => tree.is_within(path, skipped))
    prove every path: Text {
      found.hides(path) == any top in skipped { tree.is_at_or_below(path, top) }
    }

    prove is_hidden == is_hidden_from(found, change)
    spec before = self
    prove overlap(change, change) by { prove change.covers(change.path) }
    if change.side == side and not is_hidden { @settle_change(change, found) }
    prove if start.is_alone(change) and change.side == side {
      is_settled_by(found, change, start, self)
    } by {
      prove before.is_alone(change)
      prove not changes[..at].has(change)
      settled_between(found, change, start, before, self, self)
    }

    prove every other: Change {
      if start.is_alone(other) and other != change { is_left(other, before, self) }
    } by {
      prove before.is_alone(other)
      prove not overlap(other, change)
    }

    prove every other: Change {
      if start.is_alone(other) and other != change and is_settled_by(found, other, start, before) {
        is_settled_by(found, other, start, self)
      }
    } by {
      settled_between(found, other, start, start, before, self)
    }
  }
}

fn Record.settle_change(edit self, change: Change, now: Survey) {
  spec is_move = change.effect is :move(_, _)
  spec found = now.entry(change.path)

  // A plan takes a side that has what's recorded for unchanged, and leaves the other side's file
  // alone. So unless the side still has the old version, a file that was put back is safe.
  claim if not is_move and found != change.before and found != some(:skipped) {
    @entry(change.path) is none or @entry(change.path) == found
  }

  // A change that never arrived isn't taken for synced.
  claim if not is_move and found == change.before and change.effect is :put(entry) {
    found == some(entry) or @paths == old @paths
  }

  // A change that was made is recorded, one that wasn't isn't, and one in doubt leaves no record.
  claim if (old self).is_alone(change) { is_settled(change, change.fate(now), old self, self) }

  // The records of other paths are left alone.
  claim every path: Text {
    change.covers(path)
      or (old self).is_entangled(change, path)
      or @paths.get(path) == (old @paths).get(path)
  }

  claim not @under_way.has(change.path)
  claim every key, other in @under_way { (old @under_way).get(key) == some(other) }
  claim every other: Change {
    if (old self).is_alone(other) and not overlap(other, change) { is_left(other, old self, self) }
  }

  @under_way.swap_remove(change.path)
  match change.fate(now) {
    :made => @take_in(change, none)
    :not_made => {}
    :unknown => @forget(change)
  }
}

fn Record.take_in(edit self, change: Change, etag: Text?) {
  match change.effect {
    :put(entry) => @put(change.path, entry, etag: etag)
    :remove => @paths.swap_remove(change.path)
    :move(to, is_agreed) => {
      @drop_etags(change)
      tree.move(edit @paths, change.path, to)
      if change.before is some(:folder) {
        @forget_changes_in(change.path)
        tree.move_contents(edit @paths, change.path, to)
      }

      if is_agreed and change.before is some(entry) { @put(to, entry, etag: etag) }
    }
  }
}

// An ETag is for one address. At a file's new path, the same one could stand for another version.
fn Record.drop_etags(edit self, move: Change) {
  claim every path: Text {
    is_moving =
      path == move.path or (move.before is some(:folder) and tree.is_below(path, move.path))
    @paths.get(path)
      == if is_moving { without_etag((old @paths).get(path)) } else { (old @paths).get(path) }
  }

  if edit @paths.get(move.path) is some(synced) { synced.etag = none }
  if move.before is not some(:folder) { return }
  spec before = @paths
  inside = tree.contents(@paths, move.path)
  for at, path in inside {
    invariant every other: Text {
      @paths.get(other)
        == if inside[..at].has(other) { without_etag(before.get(other)) } else { before.get(other) }
    }

    @paths[path].etag = none
  }
}

// A change that's still under way in a folder that moves couldn't be found by its path any more.
fn Record.forget_changes_in(edit self, folder: Str) {
  claim every path: Text {
    @paths.get(path) == (old @paths).get(path)
      or any _, change in old @under_way { change.reaches_into(folder) and change.covers(path) }
  }

  claim every key, other in @under_way { (old @under_way).get(key) == some(other) }
  claim every key, _ in old @under_way {
    @under_way.has(key)
      or any _, change in old @under_way { change.path == key and change.reaches_into(folder) }
  }

  for change in @under_way.values() {
    if change.reaches_into(folder) {
      @under_way.swap_remove(change.path)
      @forget(change)
    }
  }
}

// With no record of a path, both sides' files there count as new, and so both are kept.
fn Record.forget(edit self, change: Change) {
  claim every path: Text {
    @paths.get(path) == if change.covers(path) { none } else { (old @paths).get(path) }
  }

  @forgotten.extend(change.paths().map(path => naming.key(path)))
  for path in change.paths() { @paths.swap_remove(path) }
  if change.before is some(:folder) and change.effect is :move(_, _) {
    tops = Set.of(change.paths().map(path => copy path))
    @paths.retain((path, _) => not tree.is_within(path, tops))
  }
}
