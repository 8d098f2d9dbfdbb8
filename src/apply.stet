// Carries out a plan's steps, a batch at a time.
import io
import tasks
import ./actions { Sides }
import ./disk { CopyNames, Journal }
import ./job { Breakdown, Job }
import ./plan { Step }
import ./progress { Progress }
import ./report
import ./room { Room, vital_folders }
import ./schedule { paths_of }
import ./store

// Finishes the replacements and deletions here that an earlier run was cut off in.
pub fn clear_held(sides: Sides, edit progress: Progress, steps: [Step]) {
  rescued = sides.folder.clear_held(() => {
    planned = steps.flat_map(step => paths_of(step).map(path => copy path))
    CopyNames { byline: sides.byline, reserved: progress.stored_paths() + planned }
  })

  for path in rescued {
    Console.print(report.rescued(path))
    progress.note_rescue(path)
  }
}

// A step that fails holds up only those that depend on it. But at a breakdown this fails, and
// `progress` has what was done until then.
pub fn take_steps(
  sides: Sides,
  take journal: Journal,
  edit room: Room,
  edit progress: Progress,
  steps: [Step],
) {
  folder = sides.folder
  vital = vital_folders(steps)
  for batch in schedule.batches(steps) {
    unfitting = room.ration(
      folder,
      edit journal,
      edit progress,
      batch,
      vital,
      (log, edit so_far, round) => take_together(sides, log, edit so_far, round),
    ) catch io.Error(error) {
      fail Breakdown.unwritable(error)
    }

    for step in unfitting {
      io.print_error(report.failed(step, disk.reason(folder.full(step.path))))
      progress.leave_unsettled(step.path)
    }
  }
}

fn take_together(sides: Sides, journal: Journal, edit progress: Progress, steps: [Step]) {
  var jobs = steps.map(step => Job { step }), breakdown: Breakdown? = none
  tasks.each(
    edit jobs,
    max_tasks: store.max_calls,
    (_, job) => job.run(sides, journal, progress),
  ) catch failure {
    breakdown = failure
  }

  for job in jobs {
    progress.note(job.step, job.outcome, job.events, sides.rules)
  }

  if breakdown is some(failure) { fail failure }
}
