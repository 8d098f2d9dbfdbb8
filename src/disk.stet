// The local folder. Every access goes through an `io.Folder`, which follows no link and can't leave
// the folder, whatever names the store sends.
part disk_changes, disk_downloads, disk_held, disk_record, disk_room

import codec
import file_changes
import file_details
import io
import json { Json }
import sha256 { Sha256 }
import system { Disk }
import ./change { Event }
import ./ignore { Rules }
import ./log_lines
import ./naming { Byline }
import ./pattern { Kind }
import ./record { Record }
import ./survey { Item, Survey }
import ./tree { Digest, Tree }

// A file's times may not move if it's written again within one tick of the disk's clock, which is
// this long on FAT.
const longest_tick = 2s

pub type LocalFolder { root: io.Folder, lock: io.Lock }

// Fails with `busy` if another run has the folder.
pub fn open(path: Path) -> LocalFolder {
  root = io.Folder.open_to_edit(path)
  lock = root.lock(wait: 0s)
  LocalFolder { root, lock }
}

// Passes on the whole lines of the log `id`, if there's a file at `path`.
fn LocalFolder.read_log<E>(self, path: Str, id: Str, handle: fn([u8]) fails E) fails E | io.Error {
  file = @root.open(path) catch io.Error { reason: :missing, .. } { return }
  file.each_line(line => if log_lines.unseal(id, line) is some(text) { handle(text) })
}

// Adds to a log whose id is its path. A line that doesn't fit is taken back, since it would count
// even without its last byte.
fn LocalFolder.add_to_log(self, path: Str, text: Str) {
  log = @root.open_to_write(path, durable: false)
  size = log.size()
  log.add(log_lines.seal(path, text)) catch e {
    if e.reason is :full { log.resize(size) }
    fail e
  }
}

pub fn LocalFolder.top_names(self) -> List<Text> { @root.list_names("") }

// Fails for anything but a regular file.
pub fn LocalFolder.read(self, path: Str) -> List<u8> { @root.read(path) }

// A file is only read if `known` has no digest for its path and stamp.
pub fn LocalFolder.survey(self, rules: Rules, known: fn(Str, Str) -> Digest?) -> Survey {
  var found = Survey {}, unread = List<Unread>()
  entries = @root.walk(
    "",
    path => survey.can_sync_name(path) and not rules.ignores_itself(path, :folder),
    on_failure: (path, e) => {
      if path.is_empty() { fail e }
      found.skip(path, reason(e))
    },
  )

  for entry in entries {
    path = entry.name
    kind: Kind = if entry.stat.kind is :folder { :folder } else { :file }
    if found.items.has(path) or found.skip_by_name(path, kind, rules) { continue }
    match entry.stat.kind {
      :folder => found.items[path] = Item { entry: :folder }
      :file => {
        sighting = @glance(path, known) catch e {
          found.skip(path, reason(e))
          continue
        }

        match take sighting {
          :known(item) => found.items[path] = item
          :unread(file) => unread.push(file)
        }
      }
      else => found.skip(path, "it isn't a regular file or a folder", is_failure: false)
    }
  }

  @write_back(unread.filter(file => file.may_be_mapped).map(file => copy file.path))
  for file in unread {
    item = @examine(file) catch e {
      found.skip(file.path, reason(e))
      continue
    }

    found.items[file.path] = item
  }

  found
}

// A file that has to be read. `stamp` is none if the file could be edited without changing that.
data Unread { path: Text, stamp: Text?, may_be_mapped: Bool }

type Sighting = known(Item) | unread(Unread)

// Only the first store to a page of a memory map changes a file's stamp. So one only counts if no
// program has the file open, or if the pages are then written back, which makes the next store a
// first one again.
fn LocalFolder.glance(self, path: Str, known: fn(Str, Str) -> Digest?) -> Sighting {
  (stamp, is_settled) = @stamp(path)
  if known(path, stamp) is some(digest) {
    return :known(Item { entry: :file(digest), detail: :stamp(stamp) })
  }

  if not is_settled {
    return :unread(Unread { path, stamp: none, may_be_mapped: false })
  }

  is_open = @root.is_open_for_writing(path)
  :unread(Unread {
    path,
    stamp: if is_open == some(true) { none } else { stamp },
    may_be_mapped: is_open is none,
  })
}

// It changes no file's bytes.
pub fn LocalFolder.write_back(self, paths: [Text]) {
  if not paths.is_empty() { file_changes.sync_reachable(@root, paths) }
}

fn LocalFolder.examine(self, file: Unread) -> Item {
  stamp = @stamp(file.path).0
  digest = @digest(file.path)
  if @stamp(file.path).0 != stamp { fail @root.error(file.path, :changed) }
  Item { entry: :file(digest), detail: if file.stamp == stamp { :stamp(stamp) } else { :nothing } }
}

// Also returns whether the file is old enough that any further write is sure to change its stamp.
// The stamp has the time of the last change, which a program can't put back as it can `modified`.
// Its "v2" retires the stamps of earlier versions, which may have missed an edit through a map.
fn LocalFolder.stamp(self, path: Str) -> (Text, Bool) {
  file = file_details.metadata_in(@root, path) else fail @root.error(path, :missing)
  stamp = "v2 {file.size} {file.modified} {file.changed} {file.inode}"
  (stamp, file.changed.moment() + longest_tick < Clock.now())
}

fn LocalFolder.digest(self, path: Str, look: fn([u8]) = look_away) -> Digest {
  var hash = Sha256.new()
  @root.open(path).read_with(piece => {
    hash.add(piece)
    look(piece)
  })

  codec.hex(hash.digest())
}

// For a caller that has no use for a file's bytes.
pub fn look_away(_piece: [u8]) {}

pub fn reason(e: io.Error) -> Text {
  if e.reason is :changed { "it changed here during the run" } else { "{e.reason}" }
}

// A file that's being read for an upload.
pub type Source { file: io.File, pub readonly size: Int, digest: Digest, hash: Sha256 }

pub fn LocalFolder.source(self, path: Str, digest: Digest) -> Source {
  file = @root.open(path)
  Source { size: file.size(), file, digest, hash: Sha256.new() }
}

// Fails in place of giving the last piece, unless the bytes are the version that was planned. So
// the store never gets a mix of two versions.
pub fn Source.next(edit self, edit at: Size) -> List<u8>? {
  piece = @file.next_at(edit at)
  if piece is some(bytes) { @hash.add(bytes) }

  is_last = piece is none or at >= @size
  if is_last and codec.hex(@hash.digest()) != @digest { fail @file.error(:changed) }
  piece
}
