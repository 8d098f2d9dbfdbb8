// Estimates how much room on the disk a download or a step takes. room.stet decides who gets it.
import json
import ./disk { LocalFolder }
import ./plan { Step }
import ./record { Record }
import ./schedule

// Generous sizes for what a step adds to the record, the journal and the logs, apart from its
// paths, for a line in the log of downloads, and for a file's stamp in the record.
const step_bytes = 800

const line_bytes = 200

const stamp_bytes = 80

// Files and folders grow by a whole block at a time.
const spare_blocks = 8

// The bytes that something takes: `paperwork` for writing it down, and `contents` in the folder.
pub data Need { paperwork: Int, contents: Int }

fn paperwork(paths: [Str]) -> Int { step_bytes + 4 * paths.sum(path => path.size) }

// A download that comes before the plan is logged when it's finished, and when it's reported.
pub fn of_download(path: Str, size: Int) -> Need {
  Need { paperwork: paperwork([path]) + 2 * line_bytes, contents: size }
}

// A new folder takes a block, as a file of one byte does.
pub fn of_step(step: Step, download_size: Int = 0) -> Need {
  is_folder = step.side is :local and step.action is :make_folder
  contents = if is_folder { 1 } else { download_size }
  Need { paperwork: paperwork(schedule.paths_of(step)), contents }
}

// What turns a need into bytes on this disk: the size of the record, which has to be saved beside
// it, and the unit in which the disk gives out room.
pub type Costs { record_size: Size, block_size: Int } where block_size > 0

pub fn Costs.new(folder: LocalFolder, current: Record) -> Costs {
  // A later run adds the stamps that are missing.
  unstamped = current.paths.count((_, synced) => synced.stamp is none)
  record_size = json.encode(current).size + stamp_bytes * unstamped
  Costs { record_size, block_size: folder.block_size() }
}

fn Costs.of_need(self, need: Need) -> Int { need.paperwork + need.contents.round_up(@block_size) }

// A save writes the new record beside the old. Contents take their room for good, so they have to
// leave enough for the next run's record and journal too.
fn Costs.reserve(self, has_contents: Bool) -> Int {
  if has_contents { 2 * @record_size + spare_blocks * @block_size } else { @record_size }
}

// The room for taking the steps, apart from their downloads, and for logging that many more lines.
pub fn Costs.of_steps(self, steps: [Step], log_lines: Size) -> Int {
  @reserve(has_contents: true) + steps.sum(step => @of_need(of_step(step))) + line_bytes * log_lines
}

// How many needs fit, and the room that those take, with the reserve.
pub data Fit { count: Size, bytes: Int }

// Takes the needs in order, and stops at the first that `room` can't hold.
pub fn Costs.fit(self, needs: [Need], room: Int) -> Fit {
  var spent = 0, bytes = 0
  for count, need in needs {
    if need.contents > room { return Fit { count, bytes } }  // A store may give any size.
    spent += @of_need(need)
    total = spent + @reserve(need.contents > 0)
    if total > room { return Fit { count, bytes } }
    bytes = total
  }

  Fit { count: needs.size, bytes }
}
