// How much more the disk can take.
part of disk

const trial_file = "{incoming}/trial"

const trial_piece = 1 << 16

// What the disk says. That leaves out any quota, and some disks don't say.
pub fn LocalFolder.free_space(self) -> Int {
  if Disk.free_space(@root.handle) is :ok(bytes) { bytes } else { system.no_limit }
}

// Returns how many of that many bytes there really is room for, by writing them.
pub fn LocalFolder.try_room(self, wanted: Int) -> Int {
  var trial: io.File? = none, written = 0
  if not fits(() => trial = @create_afresh(trial_file)) { return 0 }

  filler = List.filled(min(wanted, trial_piece), u8(0))
  {
    while written < wanted and trial is some(file) {
      has_room = fits(() => file.add(filler.first_items(wanted - written)))
      written = file.size()
      if not has_room { break }
    }
  } catch e {
    @drop_draft(edit trial, trial_file)
    fail e
  }

  @drop_draft(edit trial, trial_file)
  written
}

pub fn LocalFolder.block_size(self) -> Int { max(file_details.metadata_of(@root).block_size, 1) }

// Returns false if the disk was too full for the write.
fn fits(write: fn() fails io.Error) -> Bool {
  write() catch io.Error { reason: :full, .. } { return false }
  true
}

pub fn LocalFolder.full(self, path: Str) -> io.Error { @root.error(path, :full) }
