// Downloads wait in `incoming` until a step puts them in place. Each has to be reported once, even
// if it's a later run that uses or discards it, so a log beside them says which have been.
part of disk

const incoming = "{survey.own_folder}/incoming"

const download_log = "{incoming}/log"

// `name` is its file in `incoming`, and `path` is where the store had it.
pub data Download { name: Text, path: Text }

type DownloadEvent = finished(Download) | reported(name: Text)

DownloadEvent is Json { is_saved = true }

// A download that's only to compare is read for its digest, and takes no room.
pub type Purpose = keep | compare

// `is_kept` says that it's waiting in `incoming`, and `is_logged` that the log has it.
pub data Received { digest: Digest, is_kept: Bool, is_logged: Bool }

// Takes in the bytes that `fill` adds, unless they're already here, whole. They're saved if that's
// the purpose and they fit. Either way their digest is known, and `look` has seen them.
pub fn LocalFolder.receive<E>(
  self,
  download: Download,
  purpose: Purpose,
  fill: fn(fn([u8]) fails io.Error) fails E | io.Error,
  look: fn([u8]) = look_away,
) -> Received fails E | io.Error {
  file = "{incoming}/{download.name}"
  if @root.exists(file) {
    return Received { digest: @digest(file, look), is_kept: true, is_logged: true }
  }

  part = "{file}.part"
  var draft: io.File? = none, hash = Sha256.new(), is_logged = false
  {
    if purpose is :keep { _ = fits(() => draft = @create_afresh(part)) }
    fill(piece => {
      hash.add(piece)
      look(piece)
      if draft is some(open) and not fits(() => open.add(piece)) { @drop_draft(edit draft, part) }
    })

    // It was a transfer, even if it's never saved.
    is_logged = fits(() => @log_download(:finished(download)))
    is_kept = is_logged and draft is some(whole) and fits(() => {
      whole.sync()
      @root.rename(part, file, durable: false)
    })

    if not is_kept { @drop_draft(edit draft, part) }
    Received { digest: codec.hex(hash.digest()), is_kept, is_logged }
  } catch e {
    @drop_draft(edit draft, part)
    fail e
  }
}

// A run that was cut off may have left a file there.
fn LocalFolder.create_afresh(self, path: Str) -> io.File {
  @root.create_new(path, replacing: none) catch io.Error { reason: :exists, .. } {
    @root.remove(path, durable: false)
    @root.create_new(path, replacing: none)
  }
}

// Its room is only given back once it's closed too.
fn LocalFolder.drop_draft(self, edit draft: io.File?, path: Str) {
  if draft is none { return }
  draft = none
  @root.remove(path, durable: false)
}

pub fn LocalFolder.has_download(self, name: Str) -> Bool { @root.exists("{incoming}/{name}") }

// The name and size of each download, and of any part of one that a run left behind.
pub fn LocalFolder.waiting_files(self) -> List<(Text, Int)> {
  files = @root.list(incoming).filter(entry => entry.name != tree.name(download_log))
  files.map(entry => (copy entry.name, entry.stat.size))
}

// It still gets its line.
pub fn LocalFolder.drop_download(self, name: Str) {
  @root.remove("{incoming}/{name}", durable: false)
}

pub fn LocalFolder.mark_reported(self, name: Str) { @log_download(:reported(name)) }

// A file that was fetched twice is listed twice.
pub fn LocalFolder.unreported_downloads(self) -> List<Download> {
  var waiting = Map<Text, List<Download>>()
  @read_log(download_log, id: download_log, handle: text => {
    // Only another version could have written a whole line that this one can't read.
    event = json.decode_saved<DownloadEvent>(text) catch _ { return }
    match event {
      :finished(download) => waiting.get_or_insert(download.name, []).push(download)
      :reported(name) => _ = waiting.get_or_insert(name, []).pop()
    }
  })

  waiting.values().flat_map(downloads => copy downloads).sorted_by(download => download.path[..])
}

// They all have to have been reported. The log goes first, since the rest may take a while.
pub fn LocalFolder.discard_downloads(self) {
  @root.remove(download_log, durable: false)
  @root.remove_tree(incoming)
}

fn LocalFolder.log_download(self, event: DownloadEvent) {
  @add_to_log(download_log, json.encode(event))
}
