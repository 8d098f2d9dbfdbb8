// The old versions that steps have taken away. Each waits in `held`, where nothing can open it, and
// is only removed if it's still the one that was planned for, and no program can write to it any
// more. One that has changed has the user's work in it, and is rescued as a conflict copy.
part of disk

// A file's name here lists the digests that are safe to remove, so that a later run can finish.
const held = "{survey.own_folder}/held"

// Says where the files that wait there for a later run came from.
const home_log = "{survey.own_folder}/homes"

fn holding_path(removable: [Digest]) -> Text {
  "{held}/{removable.join("-")}-{codec.hex(Random.bytes(8))}"
}

// A held file has `changed` unless it has one of the digests in its name.
type Condition = changed | open | maybe_open | closed

fn LocalFolder.condition(self, holding: Str) -> Condition {
  if @root.stat(holding)?.kind != some(:file) { return :changed }

  // This comes first, or a program could write and close the file just after it was read.
  is_open = @root.is_open_for_writing(holding)
  if not tree.name(holding).split('-').has(@digest(holding)) { return :changed }
  match is_open {
    some(true) => :open
    some(false) => :closed
    none => :maybe_open
  }
}

// Removes a file that this run has taken from `home`, or leaves it for a later run if it may be
// open. If it has changed, this does neither, and returns false.
fn LocalFolder.release(self, holding: Str, home: Str) -> Bool {
  // The run that takes a file away only removes it if it's known that no program has it open.
  claim before io.Folder.remove(_, removed, _) {
    last io.Folder.is_open_for_writing(_, removed) returned some(false)
  }

  match @condition(holding) {
    :closed => @root.remove(holding, durable: false)
    :open | :maybe_open => @add_to_log(home_log, "{holding} {home.percent_encode()}")
    :changed => return false
  }

  true
}

// By the paths in `held`. A run that was cut off may have left a file without one.
fn LocalFolder.homes(self) -> Map<Text, Text> {
  var homes = Map<Text, Text>()
  @read_log(home_log, id: home_log, handle: line => {
    (holding, some(escaped)) = line.utf8_lossy().cut(' ') else return
    if escaped.percent_decode() is some(home) { homes[holding] = home }
  })

  homes
}

// Finishes with what earlier runs left in `held`, and returns the conflict copies of what it
// rescued. If it can't be told whether a file is open, it has waited as long as README.md says.
// `names` is only called if there's something to rescue.
pub fn LocalFolder.clear_held(self, names: fn() -> CopyNames) -> List<Text> {
  homes = @homes()
  var copies = List<Text>(), is_any_open = false
  for name in @root.list_names(held) {
    holding = "{held}/{name}"
    match @condition(holding) {
      :closed | :maybe_open => @root.remove(holding, durable: false)
      :open => is_any_open = true
      :changed => copies.push(@rescue_leftover(holding, homes.get(holding), names()))
    }
  }

  if not homes.is_empty() and not is_any_open { @root.remove(home_log, durable: false) }
  copies
}

// ## Rescues

// A held file that the user has got to, and that isn't going back to its `home`.
pub type Stranded { holding: Text, home: Text }

// How to name a conflict copy. It avoids the names on the disk, and also the paths in `reserved`.
pub data CopyNames { byline: Byline, reserved: List<Text> }

// Makes it a conflict copy of its home, and returns that copy's path.
pub fn LocalFolder.rescue(self, file: Stranded, names: CopyNames) -> Text {
  taken = @keys_in_use(tree.parent(file.home), names.reserved)
  @move_to_copy(file.holding, file.home, names.byline, taken)
}

// If its home isn't known, or that folder is gone or won't take the copy, it goes to the top.
fn LocalFolder.rescue_leftover(self, holding: Str, home: Str?, names: CopyNames) -> Text {
  if home is some(path) {
    {
      return @rescue(Stranded { holding, home: path }, names)
    } catch io.Error { reason: :missing | :not_folder | :link | :denied, .. } {}
  }

  taken = @keys_in_use("", names.reserved)
  @move_to_copy(holding, naming.unknown_original(names.byline, taken), names.byline, taken)
}

// The disk may only refuse a name that's spelled exactly like another, and can't know the store's.
fn LocalFolder.keys_in_use(self, folder: Str, reserved: [Text]) -> Set<Text> {
  here = @root.list_names(folder).map(name => tree.child(folder, name))
  Set.of((here + reserved).map(path => naming.key(path)))
}

// Moves a held file to a conflict copy of `original`, and returns its path.
fn LocalFolder.move_to_copy(
  self,
  holding: Str,
  original: Str,
  byline: Byline,
  take taken: Set<Text>,
) -> Text {
  loop {
    path = naming.conflict_copy(original, byline, edit taken)
    @root.rename_new(holding, path) catch io.Error { reason: :exists, .. } { continue }
    return path
  }
}
