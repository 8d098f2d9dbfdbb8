// Shares out the room on the disk. The record and the journal come before any download, since the
// user's own changes can't be sent without them.
import json
import ./disk { LocalFolder }
import ./downloads
import ./plan { Step }
import ./record { Record }
import ./schedule
import ./survey { Survey }

// Generous sizes for what a step adds to the record, the journal and the logs, apart from its
// paths, for a line in the log of downloads, and for a file's stamp in the record.
const step_bytes = 800

const line_bytes = 200

const stamp_bytes = 80

// Files and folders grow by a whole block at a time.
const spare_blocks = 8

// The bytes that something takes: `paperwork` for writing it down, and `contents` in the folder.
pub data Need { paperwork: Int, contents: Int }

fn paperwork(paths: [Str]) -> Int { step_bytes + 4 * paths.sum(path => path.size) }

// A download that comes before the plan is logged when it's finished, and when it's reported.
pub fn need_of_download(path: Str, size: Int) -> Need {
  Need { paperwork: paperwork([path]) + 2 * line_bytes, contents: size }
}

// A new folder takes a block, as a file of one byte does.
pub fn need_of(step: Step, download_size: Int = 0) -> Need {
  is_folder = step.side is :local and step.action is :make_folder
  contents = if is_folder { 1 } else { download_size }
  Need { paperwork: paperwork(schedule.paths_of(step)), contents }
}

// `record` is the size of the record, and `block` the unit in which the disk gives out room.
pub type Scale { record: Size, block: Int } where block > 0

pub fn scale(folder: LocalFolder, current: Record) -> Scale {
  // A later run adds the stamps that are missing.
  unstamped = current.paths.count((_, synced) => synced.stamp is none)
  Scale { record: json.encode(current).size + stamp_bytes * unstamped, block: folder.block_size() }
}

fn Scale.cost(self, wanted: Need) -> Int { wanted.paperwork + wanted.contents.round_up(@block) }

// A save writes the new record beside the old. Contents take their room for good, so they have to
// leave enough for the next run's record and journal too.
fn Scale.reserve(self, has_contents: Bool) -> Int {
  if has_contents { 2 * @record + spare_blocks * @block } else { @record }
}

// How many of the first `needs` fit in `room`, and the room that those call for.
pub fn Scale.share(self, needs: [Need], room: Int) -> (Size, Int) {
  var spent = 0, called_for = 0
  for count, wanted in needs {
    if wanted.contents > room { return (count, called_for) }  // A store may give any size.
    spent += @cost(wanted)
    total = spent + @reserve(wanted.contents > 0)
    if total > room { return (count, called_for) }
    called_for = total
  }

  (needs.size, called_for)
}

// How many of the first `needs` there's room for now. They have to be sorted by their contents.
pub fn count_fitting(folder: LocalFolder, current: Record, needs: [Need]) -> Size {
  sizes = scale(folder, current)
  (count, called_for) = sizes.share(needs, folder.free_space())
  sizes.share(needs[..count], folder.try_room(called_for)).0
}

// Returns whether there was room to spare for taking the steps. If there wasn't, it gives up
// downloads until there is: first those that no step can use, and then the largest.
pub fn make_way(folder: LocalFolder, edit remote: Survey, current: Record, steps: [Step]) -> Bool {
  sizes = scale(folder, current)
  called_for = sizes.reserve(has_contents: true)
    + steps.sum(step => sizes.cost(need_of(step)))
    + line_bytes * folder.unreported_downloads().size
  var shortfall = called_for - folder.try_room(min(called_for, folder.free_space()))
  if shortfall == 0 { return true }

  usable = downloads.usable(remote, steps)
  var dropped = Set<Text>()
  for (name, size) in folder.waiting_files()
      .sorted_by(((name, size)) => (usable.has(name), -size)) {
    if shortfall <= 0 { break }
    folder.drop_download(name)
    dropped.add(name)
    shortfall -= size
  }

  remote.give_up_downloads(name => dropped.has(name))
  if shortfall > 0 { give_up_downloads(folder, edit remote) }
  false
}

// This frees the room of their log too.
pub fn give_up_downloads(folder: LocalFolder, edit remote: Survey) {
  downloads.discard(folder)
  folder.make_own_folders()
  remote.give_up_downloads(_ => true)
}
