// Takes one step: writes it in the journal, makes its change, and reports it.
import io
import ./actions { Sides }
import ./change { Event }
import ./disk { Journal }
import ./downloads
import ./plan { Step }
import ./progress { Outcome, Progress }
import ./report
import ./store

// Jobs run side by side, so each keeps its `outcome` and `events` for `Progress.note` to take in.
pub data Job { step: Step, outcome: Outcome = :not_tried, events: List<Event> = [] }

// Why a run can't go on: the store has stopped answering, or what's done can't be written down.
pub type Breakdown = outage(store.Failure) | unwritable(io.Error)

// A change is in the journal before it's made, and is only reported once the journal has it as
// made.
pub fn Job.run(edit self, sides: Sides, journal: Journal, progress: Progress) fails Breakdown {
  step = @step
  if progress.holds_up(step) { return }

  @outcome = :failed
  if not progress.makes_way_for_ignored(step) { @log(journal, :begun(progress.change_for(step))) }

  var download: Text? = none
  @outcome = actions.perform(sides, progress, step, edit download) catch e {
    (why, is_refused) = match e {
      io.Error(error) =>
        (disk.reason(error), step.side is :local and error.reason is :changed | :exists)
      store.Failure(failure) => (failure.message(), failure.is_refusal())
    }

    io.print_error(report.failed(step, why))

    // Any other failure may have come after the change was made, so that stays under way.
    if is_refused { @log(journal, :refused(step.path)) }
    if e is store.Failure(failure) and sides.store.is_down(failure) {
      fail Breakdown.outage(failure)
    }

    return
  }

  @log(journal, :made(step.path, progress.etag_after(step, @outcome))) catch breakdown {
    io.print_error(report.unrecorded(step))
    @report_rescue()
    fail breakdown
  }

  report.print(report.done(step))
  @report_rescue()
  if download is some(name) {
    downloads.mark_placed(sides.folder, name) catch error { fail Breakdown.unwritable(error) }
  }
}

fn Job.report_rescue(self) {
  if @outcome is :rescued(path) { report.print(report.rescued(path)) }
}

fn Job.log(edit self, journal: Journal, event: Event) {
  @events.push(event)
  journal.add(event) catch error { fail Breakdown.unwritable(error) }
}
