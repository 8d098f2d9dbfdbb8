// Changes to one file each, which a user can make and then undo.
import server/scenarios { remove_file, write_file }
import ./helpers { Computer }

pub type Kind = added | edited | deleted | renamed

// What a user does to a file of their own, on the computer `origin`.
pub data Mistake { file: Text, kind: Kind, origin: Computer }

pub type Slips = List<(Kind, Computer)> where it.size <= 6

// The file's name and text, before the mistake or after it.
pub fn Mistake.state(self, is_made: Bool) -> (Text, Text)? {
  match (@kind, is_made) {
    (:added, false) | (:deleted, true) => none
    (:edited, true) => (@file, "spoiled-{@file}")
    (:renamed, true) => ("{@file}-renamed", @file)
    else => (@file, @file)
  }
}

pub fn Mistake.enact(self, computer: Computer, is_made: Bool) {
  if @state(not is_made) is some((path, _)) { remove_file("{computer.name}/{path}") }
  if @state(is_made) is some((path, text)) { write_file("{computer.name}/{path}", text) }
}
