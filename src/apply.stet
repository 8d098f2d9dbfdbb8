// Carries out a plan's steps, a batch at a time.
import io
import tasks
import ./actions { Sides }
import ./disk { CopyNames, Journal }
import ./job { Breakdown, Job }
import ./needs { Need }
import ./plan { Step }
import ./progress { Progress }
import ./report
import ./room
import ./schedule { paths_of }
import ./store
import ./tree

// Finishes the replacements and deletions here that an earlier run was cut off in.
pub fn clear_held(sides: Sides, edit progress: Progress, steps: [Step]) {
  rescued = sides.folder.clear_held(() => {
    planned = steps.flat_map(step => paths_of(step).map(path => copy path))
    CopyNames { byline: sides.byline, reserved: progress.stored_paths() + planned }
  })

  for path in rescued {
    Console.print(report.rescued(path))
    progress.note_rescue(path)
  }
}

// A step that fails holds up only those that depend on it. But at a breakdown this fails, and
// `progress` has what was done until then.
pub fn take_steps(sides: Sides, take journal: Journal, edit progress: Progress, steps: [Step]) {
  destinations = destinations_here(steps)
  for batch in schedule.batches(steps) {
    if progress.is_short_of_room or batch.any(step => download_size(progress, step) > 0) {
      take_what_fits(
        sides,
        edit journal,
        edit progress,
        batch,
        destinations,
      ) catch io.Error(error) {
        fail Breakdown.unwritable(error)
      }
    } else {
      take_together(sides, journal, edit progress, batch)
    }
  }
}

// The folders here that something is moved into.
fn destinations_here(steps: [Step]) -> Set<Text> {
  var folders = Set<Text>()
  for step in steps {
    (:local, :move(to)) = (step.side, step.action) else continue
    for folder in tree.ancestors(to) { folders.add(folder) }
  }

  folders
}

fn take_together(sides: Sides, journal: Journal, edit progress: Progress, steps: [Step]) {
  var jobs = steps.map(step => Job { step }), breakdown: Breakdown? = none
  tasks.each(
    edit jobs,
    max_tasks: store.max_calls,
    (_, job) => job.run(sides, journal, progress),
  ) catch failure {
    breakdown = failure
  }

  for job in jobs {
    progress.note(job.step, job.outcome, job.events, sides.rules)
  }

  if breakdown is some(failure) { fail failure }
}

// Takes a batch in rounds, starting with the steps that need the least room, since each round may
// free some for the next. The steps that never fit fail.
fn take_what_fits(
  sides: Sides,
  edit journal: Journal,
  edit progress: Progress,
  batch: [Step],
  destinations: Set<Text>,
) {
  folder = sides.folder
  steps = batch.sorted_by(step => need_of(progress, step, destinations).contents)
  wanted = steps.map(step => need_of(progress, step, destinations))
  weightless = wanted.count(need => need.contents == 0)
  var next = 0
  while next < steps.size {
    var end = next + room.count_fitting(folder, progress.record, wanted[next..])
    if end < steps.size {
      progress.is_short_of_room = true
      if next >= weightless { room.give_up_downloads(folder, edit progress.remote) }
      journal = folder.restart_journal(progress.record)
      end = next + room.count_fitting(folder, progress.record, wanted[next..])
    }

    // What only has to be written down is always tried, since the needs are estimates.
    end = max(end, min(next + store.max_calls, weightless))
    if end == next { break }
    take_together(sides, journal, edit progress, steps[next..end])
    next = end
  }

  for step in steps[next..] {
    io.print_error(report.failed(step, disk.reason(folder.full(step.path))))
    progress.leave_unsettled(step.path)
  }
}

// How much a step has yet to download.
fn download_size(progress: Progress, step: Step) -> Int {
  if step.side is :remote or step.action is not :write(_) { return 0 }
  item = progress.remote.items.get(step.path) else return 0
  if item.detail is :stored(file) and file.download is not :waiting(_) { file.size } else { 0 }
}

// The folders among `destinations` aren't held back, since the user's edits may go along with the
// renames that need them.
fn need_of(progress: Progress, step: Step, destinations: Set<Text>) -> Need {
  if progress.holds_up(step) { return Need { paperwork: 0, contents: 0 } }
  need = needs.of_step(step, download_size(progress, step))
  if destinations.has(step.path) { Need { ..need, contents: 0 } } else { need }
}
