// Shares out the room on the disk. The record and the journal come before any download, since the
// user's own changes can't be sent without them.
//
// A run asks in this order: which of the store's files to download and keep, whether to give some
// up so that its steps can be written down, which steps to take when, and last whether to leave its
// downloads for the next run.
import io
import ./disk { Journal, LocalFolder, Purpose }
import ./downloads { Fetched }
import ./needs { Costs, Need }
import ./plan { Step }
import ./progress { Progress }
import ./record { Record }
import ./store { File }
import ./survey { Survey }
import ./tree

// A run `is_short` from the first time that something doesn't fit, until it ends.
pub type Room { is_short: Bool }

pub fn Room.new() -> Room { Room { is_short: false } }

// ## Before the plan

// The files to download, in order, and those that there's no point in downloading.
pub data Allotment { to_fetch: List<(File, Purpose)> = [], left_out: List<File> = [] }

// Keeps the survey's downloads from filling the disk, as far as its free space tells. A file that
// won't fit is left out, unless its path is among those that `must_compare` gives.
pub fn Room.allot(
  edit self,
  folder: LocalFolder,
  last: Record,
  files: [File],
  must_compare: fn() -> Set<Text>,
) -> Allotment {
  if files.is_empty() { return Allotment {} }

  costs = Costs(folder, last)
  var space = folder.free_space() + folder.waiting_files().sum(waiting => waiting.1)
  if costs.fit(download_needs(files), space).count == files.size {
    return Allotment { to_fetch: files.map(file => (copy file, Purpose.keep)) }
  }

  @is_short = true
  compared = must_compare()
  by_size = files.sorted_by(file => file.size)

  // Plain additions go first, since the others may never be put in place.
  var allotment = Allotment {}
  for is_compared in [false, true] {
    group = by_size.filter(file => compared.has(file.path) == is_compared)
    fit = costs.fit(download_needs(group), space)
    space -= fit.bytes
    for index, file in group {
      if index < fit.count {
        allotment.to_fetch.push((file, :keep))
      } else if is_compared {
        allotment.to_fetch.push((file, :compare))
      } else {
        allotment.left_out.push(file)
      }
    }
  }

  allotment
}

fn download_needs(files: [File]) -> List<Need> {
  files.map(file => needs.of_download(file.path, file.size))
}

// Call it for each download that was allotted, since the free space may have promised too much.
pub fn Room.note_download(edit self, fetched: Fetched) {
  if fetched.state is :not_kept { @is_short = true }
}

// ## Before the steps

// If there's no room to spare for writing the steps down, this gives up downloads until there is:
// first those that no step can use, and then the largest.
pub fn Room.reserve_for(edit self, folder: LocalFolder, edit progress: Progress, steps: [Step]) {
  called_for = Costs(folder, progress.record).of_steps(steps, folder.unreported_downloads().size)
  var shortfall = called_for - folder.try_room(min(called_for, folder.free_space()))
  if shortfall == 0 { return }

  @is_short = true
  usable = downloads.usable(progress.remote, steps)
  var dropped = Set<Text>()
  for (name, size) in folder.waiting_files()
      .sorted_by(((name, size)) => (usable.has(name), -size)) {
    if shortfall <= 0 { break }
    folder.drop_download(name)
    dropped.add(name)
    shortfall -= size
  }

  progress.remote.give_up_downloads(name => dropped.has(name))
  if shortfall > 0 { give_up_all_downloads(folder, edit progress.remote) }
}

// This frees the room of their log too.
fn give_up_all_downloads(folder: LocalFolder, edit remote: Survey) {
  downloads.discard(folder)
  folder.make_own_folders()
  remote.give_up_downloads(_ => true)
}

// ## During the steps

// The folders here that something is moved into. They're never held back for lack of room, since
// the user's edits may go along with those renames.
pub fn vital_folders(steps: [Step]) -> Set<Text> {
  var folders = Set<Text>()
  for step in steps {
    (:local, :move(to)) = (step.side, step.action) else continue
    for folder in tree.ancestors(to) { folders.add(folder) }
  }

  folders
}

// Passes a batch to `take_round`, and returns the steps that never fit. If room is in doubt, that
// takes several rounds. Those that need the least go first, since each round may free some.
pub fn Room.ration<E>(
  edit self,
  folder: LocalFolder,
  edit journal: Journal,
  edit progress: Progress,
  batch: [Step],
  vital: Set<Text>,
  take_round: fn(Journal, edit Progress, [Step]) fails E,
) -> List<Step> fails E | io.Error {
  if not @is_short and batch.all(step => left_to_download(step, progress.remote) == 0) {
    take_round(journal, edit progress, batch)
    return []
  }

  steps = batch.sorted_by(step => step_need(step, progress, vital).contents)
  wanted = steps.map(step => step_need(step, progress, vital))
  first_with_contents = wanted.count(need => need.contents == 0)
  var next = 0
  while next < steps.size {
    var end = next + count_fitting(folder, progress.record, wanted[next..])
    if end < steps.size {
      @is_short = true
      if next >= first_with_contents { give_up_all_downloads(folder, edit progress.remote) }
      journal = folder.restart_journal(progress.record)
      end = next + count_fitting(folder, progress.record, wanted[next..])
    }

    // What only has to be written down is always tried, since the needs are estimates.
    end = max(end, min(next + store.max_calls, first_with_contents))
    if end == next { break }
    take_round(journal, edit progress, steps[next..end])
    next = end
  }

  steps[next..]
}

fn left_to_download(step: Step, remote: Survey) -> Int {
  if step.side is :remote or step.action is not :write(_) { return 0 }
  item = remote.items.get(step.path) else return 0
  if item.detail is :stored(file) and file.download is not :waiting(_) { file.size } else { 0 }
}

fn step_need(step: Step, progress: Progress, vital: Set<Text>) -> Need {
  if progress.holds_up(step) { return Need { paperwork: 0, contents: 0 } }
  need = needs.of_step(step, left_to_download(step, progress.remote))
  if vital.has(step.path) { Need { ..need, contents: 0 } } else { need }
}

// How many of the first of `wanted` there's room for now. They have to be sorted by their contents.
fn count_fitting(folder: LocalFolder, current: Record, wanted: [Need]) -> Size {
  costs = Costs(folder, current)

  // The free space leaves out any quota, so it only says how much room is worth trying to take.
  at_most = costs.fit(wanted, folder.free_space())
  costs.fit(wanted[..at_most.count], folder.try_room(at_most.bytes)).count
}

// ## At the end

pub type Finish =
  | orderly      // It did what it could, or chose to change nothing.
  | interrupted  // The store stopped answering, or the run couldn't write down what it did.
  | disk_full    // It couldn't write that down for lack of room.

// Downloads only stay so that the next run needn't fetch them, and never if room is short.
table keeps_downloads(finish: Finish, is_short: Bool) -> Bool {
  :interrupted | false => true
  _            | _     => false
}

pub fn Room.clear_up(self, folder: LocalFolder, finish: Finish) {
  if not keeps_downloads(finish, @is_short) { downloads.discard(folder) }
}
