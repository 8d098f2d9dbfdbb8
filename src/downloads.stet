// Gives each download its line, even if no step puts it in place.
import io
import ./disk { Download, LocalFolder, Received }
import ./plan { Step }
import ./report
import ./survey { Survey }

// Like the folder's own, but a download that there's no room to note down is reported at once.
pub fn receive<E>(
  folder: LocalFolder,
  download: Download,
  keep: Bool,
  fill: fn(fn([u8]) fails io.Error) fails E | io.Error,
) -> Received fails E | io.Error {
  received = folder.receive(download, keep, fill)
  if not received.is_logged { report.print(report.compared(download.path)) }
  received
}

// The names of those that a step may put in place.
pub fn usable(remote: Survey, steps: [Step]) -> Set<Text> {
  wanted = Set.of(steps.filter_map(step => match (step.side, step.action) {
    (:local, :write(transfer)) => some(copy transfer.digest)
    else => none
  }))

  Set.of(remote.items.filter_map((_, item) => {
    if item.entry is :file(digest) and wanted.has(digest) { item.waiting_download() } else { none }
  }))
}

// Reports the downloads that no step can use, without waiting for an end that may not come.
pub fn report_comparisons(folder: LocalFolder, remote: Survey, steps: [Step]) {
  waiting = usable(remote, steps)
  for download in folder.unreported_downloads() {
    if waiting.has(download.name) { continue }
    report.print(report.compared(download.path))
    folder.mark_reported(download.name)
  }
}

// A download that no step used was a transfer too. This needs no room on the disk.
pub fn discard(folder: LocalFolder) {
  for download in folder.unreported_downloads() { report.print(report.compared(download.path)) }
  folder.discard_downloads()
}
