// Downloads wait in `incoming` until a step puts them in place. Each has to be reported once, even
// if it's a later run that uses or discards it, so a log beside them says which have been.
part of disk

const incoming = "{survey.own_folder}/incoming"

const download_log = "{incoming}/log"

// `name` is its file in `incoming`, and `path` is where the store had it.
pub data Download { name: Text, path: Text }

type DownloadEvent = finished(Download) | reported(name: Text)

DownloadEvent is Json { is_saved = true }

// Saves a download from the bytes that `fill` adds, unless an earlier run left it whole.
pub fn LocalFolder.receive<E>(
  self,
  download: Download,
  fill: fn(fn([u8]) fails io.Error) fails E | io.Error,
) -> Digest fails E | io.Error {
  file = "{incoming}/{download.name}"
  if not @root.exists(file) {
    @root.save_with(file, fill: add => {
      fill(add)
      @log_download(:finished(download))  // It was a transfer, even if it's never saved.
    })
  }

  @digest(file)
}

pub fn LocalFolder.has_download(self, name: Str) -> Bool { @root.exists("{incoming}/{name}") }

pub fn LocalFolder.read_download(self, name: Str) -> List<u8> { @root.read("{incoming}/{name}") }

pub fn LocalFolder.mark_reported(self, name: Str) { @log_download(:reported(name)) }

// A file that was fetched twice is listed twice.
pub fn LocalFolder.unreported_downloads(self) -> List<Download> {
  var waiting = Map<Text, List<Download>>()
  @read_log(download_log, id: download_log, handle: text => {
    // Only another version could have written a whole line that this one can't read.
    event = json.decode_saved<DownloadEvent>(text) catch _ { return }
    match event {
      :finished(download) => waiting.get_or_insert(download.name, []).push(download)
      :reported(name) => _ = waiting.get_or_insert(name, []).pop()
    }
  })

  waiting.values().flat_map(downloads => copy downloads).sorted_by(download => download.path[..])
}

// They all have to have been reported. The log goes first, since the rest may take a while.
pub fn LocalFolder.discard_downloads(self) {
  @root.remove(download_log, durable: false)
  @root.remove_tree(incoming)
}

fn LocalFolder.log_download(self, event: DownloadEvent) {
  @add_to_log(download_log, json.encode(event))
}
