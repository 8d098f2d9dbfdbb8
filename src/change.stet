// What one step does to one side, in the terms that the record needs to follow it.
import json { Json }
import ./survey { Survey }
import ./tree { Entry, Side }

// `before` is what the side had at `path`. None means that there was nothing.
pub data Change { side: Side, path: Text, before: Entry?, effect: Effect }

// `is_agreed` says that the other side has the same contents at `to`. It may not, since an edit
// goes along with a rename.
pub type Effect = put(Entry) | remove | move(to: Text, is_agreed: Bool)

// A change is under way from when it's begun until it's known to have been made or refused. `etag`
// is the store's, for the file that the change leaves on both sides.
pub type Event = begun(Change) | made(path: Text, etag: Text?) | refused(path: Text)

pub Event is Json { is_saved = true }

pub type Fate = made | not_made | unknown

pub fn Change.paths(self) -> List<Str> {
  if @effect is :move(to, _) { [@path, to] } else { [@path] }
}

pub fn Change.reaches_into(self, folder: Str) -> Bool {
  claim result
    == (tree.is_below(@path, folder) or (@effect is :move(to, _) and tree.is_below(to, folder)))

  @paths().any(path => tree.ancestors(path).has(folder))
}

// The paths whose records it may change: its own, and all that's in a folder that it moves.
pub spec fn Change.covers(self, path: Str) -> Bool {
  :move(to, _) = @effect else return path == @path
  path == @path
    or path == to
    or (@before is some(:folder) and (tree.is_below(path, @path) or tree.is_below(path, to)))
}

// Tells what became of a change that was under way, by what's now on the side that it was to
// change.
pub fn Change.fate(self, now: Survey) -> Fate {
  spec found = now.entry(@path)
  spec is_as_planned = match @effect {
    :put(entry) => found == some(entry)
    :remove => found is none
    :move(to, _) => found is none and now.entry(to) == @before
  }

  spec is_as_before = found == @before and not (@effect is :move(to, _) and now.items.has(to))

  claim (result is :made) == is_as_planned
  claim (result is :not_made) == (is_as_before and not is_as_planned)

  at_path = now.entry(@path)
  (has_old, has_new) = match @effect {
    :put(entry) => (at_path == @before, at_path == some(entry))
    :remove => (at_path == @before, at_path is none)
    :move(to, _) =>
      (at_path == @before and not now.items.has(to), at_path is none and now.entry(to) == @before)
  }

  if has_new { :made } else if has_old { :not_made } else { :unknown }
}
