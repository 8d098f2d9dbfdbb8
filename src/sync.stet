// One run: look at both sides, plan, carry the plan out, and record what now agrees.
import io
import time
import ./actions { Sides }
import ./apply
import ./disk { LocalFolder }
import ./downloads
import ./ignore { Rules }
import ./ignored_copies
import ./job { Breakdown }
import ./lists
import ./naming { Byline }
import ./plan { Step }
import ./progress { Progress }
import ./record { Record }
import ./report
import ./room { Finish, Room }
import ./store { Store }
import ./store_survey
import ./survey { Survey }
import ./tree { Side, Tree }
import ./verdict { Percent }

pub type Ending = in_sync | unfinished | stopped(deletions: Size, files: Size)

// `last` is the record of the last sync, and `max_delete` the share of its remaining files that may
// be deleted. `computer` goes in the names of conflict copies of what's here.
pub fn run(
  folder: LocalFolder,
  remote_store: Store,
  last: Record,
  max_delete: Percent,
  show_ignored: Bool,
  computer: Text?,
) -> Ending {
  // Nothing is changed unless the plan's deletions are within the chosen share of the recorded
  // files that are still there.
  claim before carry_out(_, start, planned, _, _) {
    100 * planned.count(step => step.action is :delete(_))
      <= max_delete * start.record.files_still_there(start.local, start.remote).size
  }

  // Nothing that's ignored is among those files, or is uploaded, downloaded or overwritten.
  claim before carry_out(sides, start, planned, _, _) {
    start.record.has_nothing_ignored_by(sides.rules)
      and every step in planned { not ignored_copies.transfers_ignored(step, sides.rules) }
  }

  // The computer's name goes on the plan's conflict copies here, and on none in the store.
  claim before carry_out(sides, _, planned, _, _) {
    sides.byline.computer == computer
      and every step in planned { plan.is_named_for_its_side(step, sides.byline) }
  }

  claim if succeeds and result is :stopped(_, _) { carry_out never called }

  // It only stops for a count of deletions that's over the share.
  claim if succeeds and result is :stopped(deletions, files) {
    100 * deletions > max_delete * files
  }

  claim if succeeds and result is not :stopped(_, _) { carry_out called }

  var obeyed = lists.read_local(folder), room = Room()
  folder.make_own_folders()
  top = remote_store.list("")
  obeyed.add_stored(remote_store, folder, last, top) catch unusable {
    room.clear_up(folder, if unusable.is_outage { :interrupted } else { :orderly })
    fail unusable
  }

  rules = obeyed.rules
  var local = folder.survey(rules, (path, stamp) => last.digest_by_stamp(path, stamp))
  var remote = store_survey.take_survey(
    remote_store,
    folder,
    edit room,
    last,
    top,
    rules,
    local,
  ) catch store.Failure(failure) {
    room.clear_up(folder, :interrupted)
    fail failure
  }

  ignored = local.ignored_keys().union(remote.ignored_keys())
  skip_on_both(edit local, edit remote, ignored, "it shares its path with something that's ignored")
  skipped = local.skipped_paths().union(remote.skipped_paths())
  local.skip_twins(skipped)
  remote.skip_twins(skipped)

  var record = Record { ..last, journal: none }
  record.settle(local, remote)
  record.forget_twins()
  byline = Byline { today: "{time.date(Clock.now())}", computer }
  steps = plan_run(edit record, edit local, edit remote, rules, ignored, byline)
  report_skips(local, :local)
  report_skips(remote, :remote)

  deletions = steps.filter(step => step.action is :delete(_))
  files = record.files_still_there(local, remote).size
  if verdict.deletes_too_much(deletions.size, files, max_delete) {
    room.clear_up(folder, :orderly)
    for step in deletions { Console.print(report.withheld(step)) }
    return :stopped(deletions.size, files)
  }

  sides = Sides { folder, store: remote_store, rules, byline }
  carry_out(sides, Progress { local, remote, record }, steps, last, show_ignored, edit room)
}

// `left_out` has the keys of what's ignored. If the plan would set aside something that has to
// stay, that's left out too, and it's made again.
fn plan_run(
  edit record: Record,
  edit local: Survey,
  edit remote: Survey,
  rules: Rules,
  take left_out: Set<Text>,
  byline: Byline,
) -> List<Step> {
  claim record.has_nothing_ignored_by(rules)
  claim every step in result { not ignored_copies.transfers_ignored(step, rules) }
  claim every step in result { plan.is_named_for_its_side(step, byline) }

  loop {
    record.forget_ignored(rules, left_out)
    steps =
      plan.steps(base_tree(record, remote), local.tree(), remote.tree(), byline, record.forgotten)
    stuck = ignored_copies.stuck_keys(steps, :local, local, rules)
      .union(ignored_copies.stuck_keys(steps, :remote, remote, rules))
    if stuck.is_empty() { return ignored_copies.without_transfers(steps, rules) }

    why = "it needs a conflict copy, which would be or hold something ignored"
    skip_on_both(edit local, edit remote, stuck, why)
    left_out.add_all(stuck)
  }
}

fn skip_on_both(edit local: Survey, edit remote: Survey, keys: Set<Text>, why: Str) {
  local.skip_keys(keys, why)
  remote.skip_keys(keys, why)
}

// Every change to the user's files, the store and the record is made from here.
fn carry_out(
  sides: Sides,
  take progress: Progress,
  steps: [Step],
  last: Record,
  show_ignored: Bool,
  edit room: Room,
) -> Ending {
  apply.clear_held(sides, edit progress, steps)

  var breakdown: Breakdown? = none
  if not steps.is_empty() {
    progress.record.update(progress.local, progress.remote)
    room.reserve_for(sides.folder, edit progress, steps)
    downloads.report_comparisons(sides.folder, progress.remote, steps)
    journal =
      sides.folder.begin_journal(progress.record, previous: last, local: progress.local.tree())
    apply.take_steps(sides, journal, edit room, edit progress, steps) catch failure {
      breakdown = failure
    }
  }

  room.clear_up(sides.folder, finish_after(breakdown))
  progress.record.update(progress.local, progress.remote)
  if not steps.is_empty() or progress.record != last {
    sides.folder.save_record(progress.record, previous: last)
  }

  match breakdown {
    some(:outage(failure)) => fail failure
    some(:unwritable(error)) => fail error
    none => {}
  }

  report_ignored(progress.local, progress.remote, show_ignored)
  Console.print(progress.tally.summary())

  has_failed_skip = (progress.local.skips + progress.remote.skips).any(skip => skip.is_failure)
  if has_failed_skip or not progress.unsettled.is_empty() { :unfinished } else { :in_sync }
}

fn finish_after(breakdown: Breakdown?) -> Finish {
  match breakdown {
    none => :orderly
    some(:unwritable(io.Error { reason: :full, .. })) => :disk_full
    some(:unwritable(_) | :outage(_)) => :interrupted
  }
}

// A folder that some run was cut off from removing counts as deleted here. So it goes, unless a
// file has slipped into it.
fn base_tree(last: Record, remote: Survey) -> Tree {
  var base = last.tree()
  for path, item in remote.items {
    if item.entry is :folder and tree.name(path).contains(naming.removal_label) {
      base[path] = :folder
    }
  }

  base
}

fn report_skips(found: Survey, side: Side) {
  for skip in found.skips { io.print_error(report.skipped(skip, side)) }
}

fn report_ignored(local: Survey, remote: Survey, show_each: Bool) {
  (here, there) = (local.ignored(), remote.ignored())
  if here.is_empty() and there.is_empty() { return }

  if show_each {
    for (path, kind) in here { Console.print(report.ignored(path, kind, :local)) }
    for (path, kind) in there { Console.print(report.ignored(path, kind, :remote)) }
  }

  Console.print(report.ignored_counts(here.size, there.size))
}
