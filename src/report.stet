// What the user is told. Names come from other computers, so each line is made safe to show.
import printf
import system { Stdout }
import ./pattern { Kind }
import ./plan { Clash, Step }
import ./survey { Skip }
import ./tree { Side }

// Prints a line at once, so that a kill can't lose it.
pub fn print(text: Str) {
  Console.print(text)
  _ = Stdout.flush()  // If output was lost, the exit code says so.
}

pub fn done(step: Step) -> Text {
  path = step.path
  place = place_of(step.side)
  match step.action {
    :move(to) => line("move", "{path} -> {to} ({place})")
    :set_aside(to, clash) => line("conflict", "{path} -> {to} ({explain(clash, step.side)})")
    :delete(_) => line("delete", "{path} ({place})")
    :remove_folder => line("delete", "{path}/ ({place})")
    :make_folder => line("create", "{path}/ ({place})")
    :write(transfer) => {
      change = if transfer.is_restore {
        "edited, which beats its deletion {place}"
      } else if transfer.replaces is none {
        "added"
      } else {
        "edited"
      }

      line(verb(step), "{path} ({change})")
    }
  }
}

pub fn failed(step: Step, why: Str) -> Text { line("failed", "{verb(step)} {step.path}: {why}") }

pub fn unrecorded(step: Step) -> Text { failed(step, "it was done, but couldn't be recorded") }

pub fn withheld(step: Step) -> Text {
  line("withheld", "{verb(step)} {step.path} ({place_of(step.side)})")
}

pub fn skipped(skip: Skip, side: Side) -> Text {
  line("skipped", "{skip.path} ({place_of(side)}): {skip.why}")
}

pub fn ignored(path: Str, kind: Kind, side: Side) -> Text {
  line("ignored", "{path}{if kind is :folder { "/" } else { "" }} ({place_of(side)})")
}

pub fn ignored_counts(here: Size, there: Size) -> Text {
  line("ignored", "{here} here, {there} in the store")
}

pub fn rescued(path: Str) -> Text {
  line("conflict", "{path} (a version that was saved during a run)")
}

pub fn compared(path: Str) -> Text { line("download", "{path} (only to compare)") }

// Unlike `with_noun`, this puts no commas in the number.
pub fn counted(count: Int, one: Str, several: Str) -> Text {
  "{count} {if count == 1 { one } else { several }}"
}

fn line(label: Str, text: Str) -> Text { "{label.pad_end(9)} {printf.replace_control_chars(text)}" }

pub table place_of(side: Side) -> Str {
  :local  => "here"
  :remote => "in the store"
}

table explain(clash: Clash, side: Side) -> Str {
  :both_changed    | _       => "both sides changed it, and this is the version from here"
  :file_and_folder | :local  => "the store has a folder of that name"
  :file_and_folder | :remote => "there's a folder of that name here"
  :same_name       | :local  => "another name here differs only in case"
  :same_name       | :remote => "another name in the store differs only in case"
}

fn verb(step: Step) -> Str {
  match step.action {
    :move(_) | :set_aside(_, _) => "move"
    :delete(_) | :remove_folder => "delete"
    :make_folder => "create"
    :write(_) => if step.side is :local { "download" } else { "upload" }
  }
}

// Counts the files that a run changed. Folders are only counted in `steps`.
pub type Tally {
  steps: Int = 0,
  uploads: Int = 0,
  downloads: Int = 0,
  moves: Int = 0,
  deletions: Int = 0,
  conflict_copies: Int = 0,
}

pub fn Tally.new() -> Tally { Tally {} }

pub fn Tally.add(edit self, step: Step) {
  @steps += 1
  match step.action {
    :move(_) => @moves += 1
    :set_aside(_, _) => @conflict_copies += 1
    :delete(_) => @deletions += 1
    :remove_folder | :make_folder => {}
    :write(_) => if step.side is :local { @downloads += 1 } else { @uploads += 1 }
  }
}

pub fn Tally.add_rescue(edit self) { @conflict_copies += 1 }

pub fn Tally.summary(self) -> Text {
  if @steps == 0 and @conflict_copies == 0 { return "Nothing was changed." }
  "{@uploads} uploaded, {@downloads} downloaded, {@moves} moved, {@deletions} deleted, "
    + "{counted(@conflict_copies, "conflict copy", "conflict copies")}."
}

test "a name can't add a line or move the cursor" {
  step = Step { side: :remote, path: "a\n\u{1b}[2J", action: :delete("digest") }
  expect done(step) == "delete    a\u{fffd}\u{fffd}[2J (in the store)"
}

test "the summary counts each kind of change" {
  var tally = Tally.new()
  expect tally.summary() == "Nothing was changed."

  tally.add(Step { side: :local, path: "a", action: :move("b") })
  tally.add_rescue()
  expect tally.summary() == "0 uploaded, 0 downloaded, 1 moved, 0 deleted, 1 conflict copy."
}

test "the summary has no commas in its numbers" {
  expect Tally { uploads: 1200, conflict_copies: 1200 }.summary()
    == "1200 uploaded, 0 downloaded, 0 moved, 0 deleted, 1200 conflict copies."
}
