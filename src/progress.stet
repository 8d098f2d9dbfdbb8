// What a run knows of both sides as it takes its steps. Nothing here touches a file or the network.
import ./change { Change, Effect, Event }
import ./etags
import ./ignore { Rules }
import ./plan { Step }
import ./record { Record }
import ./report { Tally }
import ./schedule { paths_of }
import ./survey { Etag, Item, Stored, Survey }
import ./tree { Side }

// The surveys and the record are kept up to date as steps succeed. `unsettled` has the paths of
// those that didn't, and `unemptied` has the folders above those.
pub data Progress {
  local: Survey,
  remote: Survey,
  record: Record,
  unsettled: Set<Text> = Set(),
  unemptied: Set<Text> = Set(),
  tally: Tally = Tally.new(),
}

pub type Outcome =
  | not_tried
  | done(etag: Text?)         // With the store's ETag, if a file there was written or renamed.
  | rescued(copy_path: Text)  // It was done, but met a save that's now in a conflict copy.
  | failed

fn Progress.survey(self, side: Side) -> edit Survey {
  match side {
    :local => @local
    :remote => @remote
  }
}

pub fn Progress.stored_paths(self) -> List<Text> { @remote.items.keys() }

pub fn Progress.leave_unsettled(edit self, path: Str) {
  @unsettled.add(path)
  for folder in tree.ancestors(path) { @unemptied.add(folder) }
}

// Whether a step depends on one that didn't succeed.
pub fn Progress.holds_up(self, step: Step) -> Bool {
  paths_of(step).any(path => tree.is_within(path, @unsettled))
    or (step.action is :remove_folder and @unemptied.has(step.path))
}

// Whether a step sets aside a file that took the place of a recorded folder, in which the other
// side has something ignored. That's no change to the record: if the folder left it, it would look
// new, and be made again on the side that deleted it.
pub fn Progress.makes_way_for_ignored(self, step: Step) -> Bool {
  step.action is :set_aside(_, :file_and_folder)
    and @record.entry(step.path) is some(:folder)
    and @survey(step.side.other()).items.any((path, item) => {
      item.ignored is not none and path.starts_with("{step.path}/")
    })
}

pub fn Progress.change_for(self, step: Step) -> Change {
  before = @survey(step.side).entry(step.path)
  effect: Effect = match step.action {
    :move(to) => :move(to, is_agreed: @survey(step.side.other()).entry(to) == before)
    // A conflict copy is a new file, which has yet to reach the other side.
    :set_aside(_, _) | :delete(_) | :remove_folder => :remove
    :make_folder => :put(:folder)
    :write(transfer) => :put(:file(transfer.digest))
  }

  Change { side: step.side, path: step.path, before, effect }
}

// The store's ETag for the path at which a step that's done has left its file.
pub fn Progress.etag_after(self, step: Step, outcome: Outcome) -> Text? {
  if step.side is :remote and outcome is :done(etag) { return etag }
  @remote.items.get(if step.action is :move(to) { to } else { step.path })?.etag()
}

// `events` are those that the step added to the journal.
pub fn Progress.note(edit self, step: Step, outcome: Outcome, events: [Event], rules: Rules) {
  for event in events { @record.note(event) }

  match outcome {
    :not_tried | :failed => for path in paths_of(step) { @leave_unsettled(path) }
    :done(etag) => {
      @note_done(step, Etag.of(etag))
      if step.action is :set_aside(to, :both_changed | :file_and_folder)
          and rules.ignores(to, :file) {
        @survey(step.side).ignore(to, :file)
      }
    }
    :rescued(copy_path) => {
      @note_done(step, :unknown)
      @note_rescue(copy_path)
    }
  }
}

// Its conflict copy is left for the next run to upload.
pub fn Progress.note_rescue(edit self, copy_path: Str) {
  @tally.add_rescue()
  @leave_unsettled(copy_path)
}

fn Progress.note_done(edit self, step: Step, etag: Etag) {
  @tally.add(step)
  path = step.path
  edit items = @survey(step.side).items
  match step.action {
    :move(to) | :set_aside(to, _) => {
      is_folder = items[path].entry is :folder
      items[path].detail = match items[path].detail {
        :stored(file) => :stored(Stored { ..file, etag })
        :stamp(_) | :nothing => :nothing  // A rename changes a stamp.
      }

      tree.move(edit items, path, to)
      if is_folder { tree.move_contents(edit items, path, to) }
      if is_folder and step.side is :remote { etags.note_folder_rename(edit items, to) }
    }
    :delete(_) | :remove_folder => items.swap_remove(path)
    :make_folder => items[path] = Item { entry: :folder }
    :write(transfer) => items[path] = match step.side {
      :local => Item { entry: :file(transfer.digest) }
      :remote => survey.stored_file(transfer.digest, Stored { etag })
    }
  }
}
