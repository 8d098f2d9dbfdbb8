// The format of a file that's added to as a run goes. A full disk may cut a line short, and a power
// cut may leave zeros or an older file's bytes where nothing was synced. So each line has a
// checksum, which also covers the `id` of the log that it belongs to.
import codec
import sha256

// It begins with a line break too, in case the line before was cut short. `text` has none.
pub fn seal(id: Str, text: Str) -> Text { "\n{checksum(id, text)} {text}\n" }

// Returns none unless the line is a whole one of this log.
pub fn unseal(id: Str, line: [u8]) -> [u8]? {
  (mark, some(text)) = line.cut(' ') else return none
  if mark == checksum(id, text).bytes { text } else { none }
}

fn checksum(id: Str, text: [u8]) -> Text { codec.hex(sha256.sha256(concat([id, " ", text]))[..8]) }

test "only the whole lines of this log are read" {
  damaged = seal("id", "damaged")
  damage = each(damaged[..each(0..damaged.size - 1)], seal("older", "stale"), "\0\0\0")
  log = "{seal("id", "a b")}{damage}{seal("id", "c")}"
  expect log.lines().filter_map(line => unseal("id", line)?.utf8()) == ["a b", "c"]
}
