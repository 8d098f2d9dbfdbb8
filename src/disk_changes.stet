// Changes to the local folder. The user may save a file at any moment, and a disk has no "replace
// if unchanged". So an old version is checked, moved to `held`, and then checked again there.
part of disk

// Call it before any other change.
pub fn LocalFolder.make_own_folders(self) {
  @root.make_folders(incoming, mode: 0o700)
  @root.make_folders(held, mode: 0o700)
}

// Puts a download where there's no file.
pub fn LocalFolder.add(self, download: Str, path: Str) {
  @root.rename_new("{incoming}/{download}", path)
}

// What became of the file that a replacement or a deletion took away. Unless it's `released`, the
// user got to it after it was checked.
pub type Aftermath =
  | released            // It's removed, or waits in `held` while it may be open.
  | put_back            // It's at its own path again.
  | stranded(Stranded)  // Another file has its path, so it has to be passed to `rescue`.

// Puts a download whose digest is `new` in place of the version `previous`.
pub fn LocalFolder.replace(
  self,
  download: Str,
  path: Str,
  previous: Digest,
  new: Digest,
) -> Aftermath {
  @require_version(path, previous)
  staged = "{incoming}/{download}"
  if not file_details.copy_permissions(@root.open(path), @root.open(staged)) {
    fail @root.error(path, :denied)
  }

  incomer = holding_path([previous, new])
  @root.rename_new(staged, incomer)
  holding = if @root.swap(incomer, path) { incomer } else { @swap_slowly(incomer, path, previous) }
  if @release(holding, path) { :released } else { @put_back(holding, path) }
}

// For a disk that can't swap. It returns where the old version is held. The path is empty for a
// moment, so a run that's cut off here leaves a deletion, which the store's edit beats.
fn LocalFolder.swap_slowly(self, incomer: Str, path: Str, previous: Digest) -> Text {
  holding = holding_path([previous])
  @root.rename_new(path, holding)
  @root.rename_new(incomer, path)
  holding
}

// Deletes the version `previous`. If the file is put back, nothing was deleted, so this fails.
pub fn LocalFolder.delete(self, path: Str, previous: Digest) -> Aftermath {
  @require_version(path, previous)
  holding = holding_path([previous])
  @root.rename_new(path, holding)

  // A program may have opened it while it was being checked. Unlike a replacement, a deletion can
  // still be undone, so that's asked here. `release` asks again, to know if it may remove the file.
  is_open = @root.is_open_for_writing(holding) == some(true)
  if not is_open and @release(holding, path) { return :released }

  aftermath = @put_back(holding, path)
  if aftermath is :put_back {
    fail @root.error(path, if is_open { :busy } else { :changed })
  }

  aftermath
}

fn LocalFolder.put_back(self, holding: Str, home: Str) -> Aftermath {
  @root.rename_new(holding, home) catch io.Error { reason: :exists, .. } {
    return :stranded(Stranded { holding, home })
  }

  :put_back
}

// A program that has the file open would go on writing to the old version, so that's refused too.
fn LocalFolder.require_version(self, path: Str, digest: Digest) {
  if @root.is_open_for_writing(path) == some(true) { fail @root.error(path, :busy) }
  if @digest(path) != digest { fail @root.error(path, :changed) }
}

// Renames a file or a folder, and never replaces anything.
pub fn LocalFolder.rename(self, from: Str, to: Str) {
  @root.rename_new(from, to) catch e {
    if e.reason is not :exists or naming.key(from) != naming.key(to) { fail e }

    // A disk that ignores case finds the new name taken by the old one, so go by way of a third.
    stopover = naming.stopover(from, codec.hex(Random.bytes(4)))
    @root.rename_new(from, stopover)
    @root.rename_new(stopover, to) catch failure {
      @root.rename_new(stopover, from)
      fail failure
    }
  }
}

pub fn LocalFolder.make_folder(self, path: Str) { @root.make_folders(path) }

pub fn LocalFolder.remove_empty_folder(self, path: Str) {
  if not @root.remove_folder_if_empty(path) and @root.exists(path) {
    fail @root.error(path, :changed)
  }
}
