// Carries out a plan's steps, and reports each one.
import io
import tasks
import ./change { Change, Effect, Event }
import ./disk { Aftermath, CopyNames, Journal, LocalFolder }
import ./downloads
import ./etags
import ./ignore { Rules }
import ./naming { Byline }
import ./plan { Step, Transfer }
import ./record { Record }
import ./report { Tally }
import ./room { Need }
import ./schedule { paths_of }
import ./store { Store }
import ./survey { Etag, Item, Stored, Survey }
import ./tree { Digest, Side }

// What the steps act on. `byline` goes in the names of conflict copies.
pub data Sides { folder: read LocalFolder, store: read Store, rules: read Rules, byline: Byline }

// The surveys and the record are kept up to date as steps succeed. `unsettled` has the paths of
// those that didn't, and `unemptied` has the folders above those.
pub data Progress {
  local: Survey,
  remote: Survey,
  record: Record,
  unsettled: Set<Text> = Set(),
  unemptied: Set<Text> = Set(),
  is_short_of_room: Bool = false,
  tally: Tally = Tally.new(),
}

type Outcome =
  | not_tried
  | done(etag: Text?)         // With the store's ETag, if a file there was written or renamed.
  | rescued(copy_path: Text)  // It was done, but met a save that's now in a conflict copy.
  | failed

data Job { step: Step, outcome: Outcome = :not_tried, events: List<Event> = [] }

// Finishes the replacements and deletions here that an earlier run was cut off in.
pub fn clear_held(sides: Sides, edit progress: Progress, steps: [Step]) {
  rescued = sides.folder.clear_held(() => {
    planned = steps.flat_map(step => paths_of(step).map(path => copy path))
    CopyNames { byline: sides.byline, reserved: progress.stored_paths() + planned }
  })

  for path in rescued {
    Console.print(report.rescued(path))
    progress.tally.add_rescue()
    progress.leave_unsettled(path)
  }
}

// Why a run can't go on: the store has stopped answering, or what's done can't be written down.
pub type Breakdown = outage(store.Failure) | unwritable(io.Error)

// A step that fails holds up only those that depend on it. But at a breakdown this fails, and
// `progress` has what was done until then.
pub fn take_steps(sides: Sides, take journal: Journal, edit progress: Progress, steps: [Step]) {
  destinations = destinations_here(steps)
  for batch in schedule.batches(steps) {
    if progress.is_short_of_room or batch.any(step => progress.download_size(step) > 0) {
      take_what_fits(
        sides,
        edit journal,
        edit progress,
        batch,
        destinations,
      ) catch io.Error(error) {
        fail Breakdown.unwritable(error)
      }
    } else {
      take_together(sides, journal, edit progress, batch)
    }
  }
}

// The folders here that something is moved into.
fn destinations_here(steps: [Step]) -> Set<Text> {
  var folders = Set<Text>()
  for step in steps {
    (:local, :move(to)) = (step.side, step.action) else continue
    for folder in tree.ancestors(to) { folders.add(folder) }
  }

  folders
}

fn take_together(sides: Sides, journal: Journal, edit progress: Progress, steps: [Step]) {
  var jobs = steps.map(step => Job { step }), breakdown: Breakdown? = none
  tasks.each(
    edit jobs,
    max_tasks: store.max_calls,
    (_, job) => run(sides, journal, progress, edit job),
  ) catch failure {
    breakdown = failure
  }

  for job in jobs { progress.note(job, sides.rules) }
  if breakdown is some(failure) { fail failure }
}

// Takes a batch in rounds, starting with the steps that need the least room, since each round may
// free some for the next. The steps that never fit fail.
fn take_what_fits(
  sides: Sides,
  edit journal: Journal,
  edit progress: Progress,
  batch: [Step],
  destinations: Set<Text>,
) {
  folder = sides.folder
  steps = batch.sorted_by(step => progress.need_of(step, destinations).contents)
  needs = steps.map(step => progress.need_of(step, destinations))
  weightless = needs.count(need => need.contents == 0)
  var next = 0
  while next < steps.size {
    var end = next + room.count_fitting(folder, progress.record, needs[next..])
    if end < steps.size {
      progress.is_short_of_room = true
      if next >= weightless { room.give_up_downloads(folder, edit progress.remote) }
      journal = folder.restart_journal(progress.record)
      end = next + room.count_fitting(folder, progress.record, needs[next..])
    }

    // What only has to be written down is always tried, since the needs are estimates.
    end = max(end, min(next + store.max_calls, weightless))
    if end == next { break }
    take_together(sides, journal, edit progress, steps[next..end])
    next = end
  }

  for step in steps[next..] {
    io.print_error(report.failed(step, disk.reason(folder.full(step.path))))
    progress.leave_unsettled(step.path)
  }
}

// A change is in the journal before it's made, and is only reported once the journal has it as
// made.
fn run(sides: Sides, journal: Journal, progress: Progress, edit job: Job) fails Breakdown {
  step = job.step
  if progress.holds_up(step) { return }

  job.outcome = :failed
  if not progress.makes_way_for_ignored(step) {
    job.log(journal, :begun(progress.change_for(step)))
  }

  var download: Text? = none
  job.outcome = match step.side {
    :local => change_here(sides, progress, step, edit download)
    :remote => change_store(sides, progress, step)
  } catch e {
    (why, is_refused) = match e {
      io.Error(error) =>
        (disk.reason(error), step.side is :local and error.reason is :changed | :exists)
      store.Failure(failure) => (failure.message(), failure.is_refusal())
    }

    io.print_error(report.failed(step, why))

    // Any other failure may have come after the change was made, so that stays under way.
    if is_refused { job.log(journal, :refused(step.path)) }
    if e is store.Failure(failure) and sides.store.is_down(failure) {
      fail Breakdown.outage(failure)
    }

    return
  }

  job.log(journal, :made(step.path, progress.etag_after(step, job.outcome))) catch breakdown {
    io.print_error(report.unrecorded(step))
    job.report_rescue()
    fail breakdown
  }

  report.print(report.done(step))
  job.report_rescue()
  if download is some(name) {
    downloads.mark_placed(sides.folder, name) catch error { fail Breakdown.unwritable(error) }
  }
}

fn Job.report_rescue(self) {
  if @outcome is :rescued(path) { report.print(report.rescued(path)) }
}

fn Job.log(edit self, journal: Journal, event: Event) {
  @events.push(event)
  journal.add(event) catch error { fail Breakdown.unwritable(error) }
}

// Sets `used` to the name of the download that it puts in place, if there is one.
fn change_here(sides: Sides, progress: Progress, step: Step, edit used: Text?) -> Outcome {
  folder = sides.folder
  path = step.path
  var aftermath = Aftermath.released
  match step.action {
    :move(to) | :set_aside(to, _) => folder.rename(path, to)
    :delete(digest) => aftermath = folder.delete(path, digest)
    :remove_folder => folder.remove_empty_folder(path)
    :make_folder => folder.make_folder(path)
    :write(transfer) => {
      download = download_for(sides, progress.remote, path, transfer.digest)
      used = download
      if transfer.replaces is some(previous) {
        aftermath = folder.replace(download, path, previous, transfer.digest)
      } else {
        folder.add(download, path)
      }
    }
  }

  match aftermath {
    :released => :done(none)
    :put_back => :rescued(path)
    :stranded(file) => {
      names = CopyNames { byline: sides.byline, reserved: progress.stored_paths() }
      :rescued(folder.rescue(file, names))
    }
  }
}

// Returns the name of a download of the store's file. The survey has made most of them already.
fn download_for(sides: Sides, remote: Survey, path: Str, digest: Digest) -> Text {
  if remote.items.get(path)?.waiting_download() is some(name) { return name }
  request = etags.request_for(sides.store, remote, path, digest, :keep)
  :waiting(name) =
    downloads.fetch(sides.store, sides.folder, request).state else fail sides.folder.full(path)
  name
}

fn change_store(sides: Sides, progress: Progress, step: Step) -> Outcome {
  path = step.path
  match step.action {
    :move(to) | :set_aside(to, _) => {
      item = progress.remote.items[path]
      if item.entry is :file(digest) {
        etag = etags.confirm(sides.store, sides.folder, progress.remote, path, digest)
        return :done(etags.rename_file(sides.store, path, to, etag))
      }

      sides.store.rename_folder(path, to)
    }
    :delete(digest) => sides.store.delete(
      path,
      etags.confirm(sides.store, sides.folder, progress.remote, path, digest),
    )
    :remove_folder => sides.store.remove_empty_folder(path)
    :make_folder => sides.store.make_folder(path)
    :write(transfer) => return :done(upload(sides, progress.remote, path, transfer))
  }

  :done(none)
}

fn upload(sides: Sides, remote: Survey, path: Str, transfer: Transfer) -> Text? {
  replacing = transfer.replaces.map(
    previous => etags.confirm(sides.store, sides.folder, remote, path, previous)
  )
  var source = sides.folder.source(path, transfer.digest)
  size = source.size
  sides.store.upload(path, replacing, size, (edit offset) => source.next(edit offset))
}

fn Progress.survey(self, side: Side) -> edit Survey {
  match side {
    :local => @local
    :remote => @remote
  }
}

fn Progress.stored_paths(self) -> List<Text> { @remote.items.keys() }

fn Progress.leave_unsettled(edit self, path: Str) {
  @unsettled.add(path)
  for folder in tree.ancestors(path) { @unemptied.add(folder) }
}

// Whether a step depends on one that didn't succeed.
fn Progress.holds_up(self, step: Step) -> Bool {
  paths_of(step).any(path => tree.is_within(path, @unsettled))
    or (step.action is :remove_folder and @unemptied.has(step.path))
}

// How much a step has yet to download.
fn Progress.download_size(self, step: Step) -> Int {
  if step.side is :remote or step.action is not :write(_) { return 0 }
  item = @remote.items.get(step.path) else return 0
  if item.detail is :stored(file) and file.download is not :waiting(_) { file.size } else { 0 }
}

// The folders among `destinations` aren't held back, since the user's edits may go along with the
// renames that need them.
fn Progress.need_of(self, step: Step, destinations: Set<Text>) -> Need {
  if @holds_up(step) { return Need { paperwork: 0, contents: 0 } }
  need = room.need_of(step, @download_size(step))
  if destinations.has(step.path) { Need { ..need, contents: 0 } } else { need }
}

// Whether a step sets aside a file that took the place of a recorded folder, in which the other
// side has something ignored. That's no change to the record: if the folder left it, it would look
// new, and be made again on the side that deleted it.
fn Progress.makes_way_for_ignored(self, step: Step) -> Bool {
  step.action is :set_aside(_, :file_and_folder)
    and @record.entry(step.path) is some(:folder)
    and @survey(step.side.other()).items.any((path, item) => {
      item.ignored is not none and path.starts_with("{step.path}/")
    })
}

fn Progress.change_for(self, step: Step) -> Change {
  before = @survey(step.side).entry(step.path)
  effect: Effect = match step.action {
    :move(to) => :move(to, is_agreed: @survey(step.side.other()).entry(to) == before)
    // A conflict copy is a new file, which has yet to reach the other side.
    :set_aside(_, _) | :delete(_) | :remove_folder => :remove
    :make_folder => :put(:folder)
    :write(transfer) => :put(:file(transfer.digest))
  }

  Change { side: step.side, path: step.path, before, effect }
}

// The store's ETag for the path at which a step that's done has left its file.
fn Progress.etag_after(self, step: Step, outcome: Outcome) -> Text? {
  if step.side is :remote and outcome is :done(etag) { return etag }
  @remote.items.get(if step.action is :move(to) { to } else { step.path })?.etag()
}

fn Progress.note(edit self, job: Job, rules: Rules) {
  for event in job.events { @record.note(event) }

  step = job.step
  match job.outcome {
    :not_tried | :failed => for path in paths_of(step) { @leave_unsettled(path) }
    :done(etag) => {
      @note_done(step, Etag.of(etag))
      if step.action is :set_aside(to, :both_changed | :file_and_folder)
          and rules.ignores(to, :file) {
        @survey(step.side).ignore(to, :file)
      }
    }
    :rescued(copy_path) => {
      @note_done(step, :unknown)
      @tally.add_rescue()
      @leave_unsettled(copy_path)
    }
  }
}

fn Progress.note_done(edit self, step: Step, etag: Etag) {
  @tally.add(step)
  path = step.path
  edit items = @survey(step.side).items
  match step.action {
    :move(to) | :set_aside(to, _) => {
      is_folder = items[path].entry is :folder
      items[path].detail = match items[path].detail {
        :stored(file) => :stored(Stored { ..file, etag })
        :stamp(_) | :nothing => :nothing  // A rename changes a stamp.
      }

      tree.move(edit items, path, to)
      if is_folder { tree.move_contents(edit items, path, to) }
      if is_folder and step.side is :remote { etags.note_folder_rename(edit items, to) }
    }
    :delete(_) | :remove_folder => items.swap_remove(path)
    :make_folder => items[path] = Item { entry: :folder }
    :write(transfer) => items[path] = match step.side {
      :local => Item { entry: :file(transfer.digest) }
      :remote => survey.stored_file(transfer.digest, Stored { etag })
    }
  }
}
