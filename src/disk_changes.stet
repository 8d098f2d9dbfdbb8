// Changes to the local folder. The user may save a file at any moment, and a disk has no "replace
// if unchanged". So an old version is first moved to `held`, where nothing can open it, and is only
// removed if it's still the one that was planned for, and no program can write to it any more.
part of disk

// A file's name here lists the digests that are safe to remove, so that a later run can finish.
const held = "{survey.own_folder}/held"

// Says where the files that wait there for a later run came from.
const home_log = "{survey.own_folder}/homes"

// Call it before any other change.
pub fn LocalFolder.make_own_folders(self) {
  @root.make_folders(incoming, mode: 0o700)
  @root.make_folders(held, mode: 0o700)
}

// Puts a download where there's no file.
pub fn LocalFolder.add(self, download: Str, path: Str) {
  @root.rename_new("{incoming}/{download}", path)
}

// Puts a download whose digest is `new` in place of the version `previous`. If the user saved the
// file in the last instant, this returns the conflict copy that has their version. That avoids the
// names here, and the paths that `reserved` gives.
pub fn LocalFolder.replace(
  self,
  download: Str,
  path: Str,
  previous: Digest,
  new: Digest,
  byline: Byline,
  reserved: fn() -> List<Text>,
) -> Text? {
  @require_version(path, previous)
  staged = "{incoming}/{download}"
  if not file_details.copy_permissions(@root.open(path), @root.open(staged)) {
    fail @root.error(path, :denied)
  }

  holding = holding_path([previous, new])
  @root.rename_new(staged, holding)
  if not @root.swap(holding, path) {
    // This disk can't swap, so the path is empty for a moment. A run that's cut off here leaves a
    // deletion, which the store's edit beats.
    displaced = holding_path([previous])
    @root.rename_new(path, displaced)
    @root.rename_new(holding, path)
    return @release(displaced, path, byline, reserved)
  }

  @release(holding, path, byline, reserved)
}

// Deletes the version `previous`. If the user has opened or saved the file since it was checked,
// it's put back and this fails. If another save has taken its place, this returns its conflict
// copy.
pub fn LocalFolder.delete(
  self,
  path: Str,
  previous: Digest,
  byline: Byline,
  reserved: fn() -> List<Text>,
) -> Text? {
  @require_version(path, previous)
  holding = holding_path([previous])
  @root.rename_new(path, holding)
  is_open = @root.is_open_for_writing(holding) == some(true)
  kept_at = if is_open {
    @put_back(holding, path, byline, reserved)
  } else {
    try @release(holding, path, byline, reserved)
  }

  if kept_at == path {
    fail @root.error(path, if is_open { :busy } else { :changed })
  }

  kept_at
}

// Finishes what earlier runs left in `held`, and returns the paths of any versions that had to be
// kept. If it can't be told whether one is open, it has waited as long as README.md says.
pub fn LocalFolder.recover(self, byline: Byline, reserved: fn() -> List<Text>) -> List<Text> {
  homes = @homes()
  var copies = List<Text>(), is_any_open = false
  for name in @root.list_names(held) {
    holding = "{held}/{name}"
    match @condition(holding) {
      :closed | :maybe_open => @root.remove(holding, durable: false)
      :open => is_any_open = true
      :changed => copies.push(@keep_recovered(holding, homes.get(holding), byline, reserved()))
    }
  }

  if not homes.is_empty() and not is_any_open { @root.remove(home_log, durable: false) }
  copies
}

fn LocalFolder.note_home(self, holding: Str, home: Str) {
  @add_to_log(home_log, "{holding} {home.percent_encode()}")
}

// By the paths in `held`. A run that was cut off may have left a file without one.
fn LocalFolder.homes(self) -> Map<Text, Text> {
  var homes = Map<Text, Text>()
  @read_log(home_log, id: home_log, handle: line => {
    (holding, some(escaped)) = line.utf8_lossy().cut(' ') else return
    if escaped.percent_decode() is some(home) { homes[holding] = home }
  })

  homes
}

// Makes a conflict copy of `home`. If that isn't known, or its folder is gone or won't take the
// copy, it goes to the top.
fn LocalFolder.keep_recovered(
  self,
  holding: Str,
  home: Str?,
  byline: Byline,
  reserved: [Text],
) -> Text {
  if home is some(path) {
    {
      return @keep_copy(holding, path, byline, @keys_in_use(tree.parent(path), reserved))
    } catch io.Error { reason: :missing | :not_folder | :link | :denied, .. } {}
  }

  // Without a computer's name, a second one is named as a copy of the first.
  first = naming.numbered_copy("recovered", byline, 1)
  taken = @keys_in_use("", reserved)
  is_second = byline.computer is none and taken.has(naming.key(first))
  @keep_copy(holding, if is_second { first } else { "recovered" }, byline, taken)
}

fn holding_path(removable: [Digest]) -> Text {
  "{held}/{removable.join("-")}-{codec.hex(Random.bytes(8))}"
}

// Removes a held file, or leaves it for a later run if it may be open. But if it has changed, this
// puts it back, and returns where.
fn LocalFolder.release(
  self,
  holding: Str,
  home: Str,
  byline: Byline,
  reserved: fn() -> List<Text>,
) -> Text? {
  // The run that takes a file away only removes it if it's known that no program has it open.
  claim before io.Folder.remove(_, removed, _) {
    last io.Folder.is_open_for_writing(_, removed) returned some(false)
  }

  match @condition(holding) {
    :closed => @root.remove(holding, durable: false)
    :open | :maybe_open => @note_home(holding, home)
    :changed => return @put_back(holding, home, byline, reserved)
  }

  none
}

// Moves a held file to `home`, or to a conflict copy of that, and returns where.
fn LocalFolder.put_back(
  self,
  holding: Str,
  home: Str,
  byline: Byline,
  reserved: fn() -> List<Text>,
) -> Text {
  @root.rename_new(holding, home) catch io.Error { reason: :exists, .. } {
    return @keep_copy(holding, home, byline, @keys_in_use(tree.parent(home), reserved()))
  }

  home
}

// A held file has `changed` unless it has one of the digests in its name.
type Condition = changed | open | maybe_open | closed

fn LocalFolder.condition(self, holding: Str) -> Condition {
  if @root.stat(holding)?.kind != some(:file) { return :changed }

  // This comes first, or a program could write and close the file just after it was read.
  is_open = @root.is_open_for_writing(holding)
  if not tree.name(holding).split('-').has(@digest(holding)) { return :changed }
  match is_open {
    some(true) => :open
    some(false) => :closed
    none => :maybe_open
  }
}

// The disk may only refuse a name that's spelled exactly like another, and can't know the store's.
fn LocalFolder.keys_in_use(self, folder: Str, reserved: [Text]) -> Set<Text> {
  here = @root.list_names(folder).map(name => tree.child(folder, name))
  Set.of((here + reserved).map(path => naming.key(path)))
}

// Moves a held file to a conflict copy of `original`, and returns its path.
fn LocalFolder.keep_copy(
  self,
  holding: Str,
  original: Str,
  byline: Byline,
  take taken: Set<Text>,
) -> Text {
  loop {
    path = naming.conflict_copy(original, byline, edit taken)
    @root.rename_new(holding, path) catch io.Error { reason: :exists, .. } { continue }
    return path
  }
}

// A program that has the file open would go on writing to the old version, so that's refused too.
fn LocalFolder.require_version(self, path: Str, digest: Digest) {
  if @root.is_open_for_writing(path) == some(true) { fail @root.error(path, :busy) }
  if @digest(path) != digest { fail @root.error(path, :changed) }
}

// Renames a file or a folder, and never replaces anything.
pub fn LocalFolder.rename(self, from: Str, to: Str) {
  @root.rename_new(from, to) catch e {
    if e.reason is not :exists or naming.key(from) != naming.key(to) { fail e }

    // A disk that ignores case finds the new name taken by the old one, so go by way of a third.
    stopover = naming.stopover(from, codec.hex(Random.bytes(4)))
    @root.rename_new(from, stopover)
    @root.rename_new(stopover, to) catch failure {
      @root.rename_new(stopover, from)
      fail failure
    }
  }
}

pub fn LocalFolder.make_folder(self, path: Str) { @root.make_folders(path) }

pub fn LocalFolder.remove_empty_folder(self, path: Str) {
  if not @root.remove_folder_if_empty(path) and @root.exists(path) {
    fail @root.error(path, :changed)
  }
}
