// A download, from asking the store for it to its line in the report.
//
// `fetch` makes every download, and notes it in a log on the disk. One that's kept then waits
// there, if need be for a later run. Each gets one line, from the first of these to apply:
// - `fetch`, at once, if there's no room to note it down
// - `report_comparisons`, before a plan's steps, if none of them can use it
// - the step that puts it in place, which then calls `mark_placed`
// - `discard`, when the run is done with its downloads
import codec
import io
import sha256
import ./disk { Download, LocalFolder, Purpose }
import ./plan { Step }
import ./report
import ./store { Store }
import ./survey { DownloadState, Survey }
import ./tree { Digest }

// Asks for one version of a file in the store. `may_reuse` says that an earlier download of this
// path and ETag is of the same version.
pub data Request {
  path: Text,
  etag: Text,
  expected: Expected,
  purpose: Purpose,
  may_reuse: Bool = true,
}

// A listing tells a file's size, and a plan its digest.
pub type Expected = size(Int) | digest(Digest)

pub data Fetched { digest: Digest, state: DownloadState }

// Fails unless the store has what's expected under that ETag. `look` sees all of the bytes, whether
// they come from the store or from a download that's waiting.
pub fn fetch(
  remote: Store,
  folder: LocalFolder,
  request: Request,
  look: fn([u8]) = disk.look_away,
) -> Fetched {
  path = request.path
  var name = name_of(remote, path, request.etag)
  while not request.may_reuse and folder.has_download(name) { name += "+" }

  received = folder.receive(
    Download { name, path },
    request.purpose,
    add => transfer(remote, request, add),
    look,
  )

  if not received.is_logged { report.print(report.compared(path)) }
  if request.expected is :digest(digest) and received.digest != digest {
    fail store.Failure.changed
  }

  Fetched {
    digest: received.digest,
    state: if received.is_kept { :waiting(name) } else { :not_kept },
  }
}

// A file of the wrong size fails here, so it's never kept, and doesn't count as a download.
fn transfer(remote: Store, request: Request, add: fn([u8]) fails io.Error) {
  var size = 0
  remote.download(request.path, request.etag, piece => {
    size += piece.size
    if request.expected is :size(listed) and size > listed {
      fail store.Failure.bad_reply("the file is longer than was listed")
    }

    add(piece)
  })

  if request.expected is :size(listed) and size < listed {
    fail store.Failure.bad_reply("the file was cut short")
  }
}

pub type Attempt = fetched(Fetched) | unfetched(why: Text)

// Like `fetch`, but it only fails if the store has stopped answering.
pub fn attempt(
  remote: Store,
  folder: LocalFolder,
  request: Request,
  look: fn([u8]) = disk.look_away,
) -> Attempt {
  fetched = fetch(remote, folder, request, look) catch e {
    if e is store.Failure(failure) and remote.is_down(failure) { fail failure }
    return :unfetched(match e {
      io.Error(error) => disk.reason(error)
      store.Failure(failure) => failure.message()
    })
  }

  :fetched(fetched)
}

pub fn is_waiting(remote: Store, folder: LocalFolder, path: Str, etag: Str) -> Bool {
  folder.has_download(name_of(remote, path, etag))
}

fn name_of(remote: Store, path: Str, etag: Str) -> Text {
  codec.hex(sha256.sha256("{remote.url}\0{path}\0{etag}"))
}

// The names of those that a step may put in place.
pub fn usable(remote: Survey, steps: [Step]) -> Set<Text> {
  wanted = Set.of(steps.filter_map(step => match (step.side, step.action) {
    (:local, :write(transfer)) => some(copy transfer.digest)
    else => none
  }))

  Set.of(remote.items.filter_map((_, item) => {
    if item.entry is :file(digest) and wanted.has(digest) { item.waiting_download() } else { none }
  }))
}

// Reports the downloads that no step can use, without waiting for an end that may not come.
pub fn report_comparisons(folder: LocalFolder, remote: Survey, steps: [Step]) {
  waiting = usable(remote, steps)
  for download in folder.unreported_downloads() {
    if waiting.has(download.name) { continue }
    report.print(report.compared(download.path))
    folder.mark_reported(download.name)
  }
}

// Call it once the step that used the download has printed its line, which stands for both.
pub fn mark_placed(folder: LocalFolder, name: Str) { folder.mark_reported(name) }

// A download that no step used was a transfer too. This needs no room on the disk.
pub fn discard(folder: LocalFolder) {
  for download in folder.unreported_downloads() { report.print(report.compared(download.path)) }
  folder.discard_downloads()
}
