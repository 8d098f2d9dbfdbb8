// Makes the change that a step calls for, here or in the store.
import ./disk { Aftermath, CopyNames, LocalFolder }
import ./downloads
import ./etags
import ./ignore { Rules }
import ./naming { Byline }
import ./plan { Step, Transfer }
import ./progress { Outcome, Progress }
import ./store { Store }
import ./survey { Survey }
import ./tree { Digest }

// What the steps act on. `byline` goes in the names of conflict copies.
pub data Sides { folder: read LocalFolder, store: read Store, rules: read Rules, byline: Byline }

// Sets `used` to the name of the download that it puts in place, if there is one.
pub fn perform(sides: Sides, progress: Progress, step: Step, edit used: Text?) -> Outcome {
  match step.side {
    :local => change_here(sides, progress, step, edit used)
    :remote => change_store(sides, progress.remote, step)
  }
}

fn change_here(sides: Sides, progress: Progress, step: Step, edit used: Text?) -> Outcome {
  folder = sides.folder
  path = step.path
  var aftermath = Aftermath.released
  match step.action {
    :move(to) | :set_aside(to, _) => folder.rename(path, to)
    :delete(digest) => aftermath = folder.delete(path, digest)
    :remove_folder => folder.remove_empty_folder(path)
    :make_folder => folder.make_folder(path)
    :write(transfer) => {
      download = download_for(sides, progress.remote, path, transfer.digest)
      used = download
      if transfer.replaces is some(previous) {
        aftermath = folder.replace(download, path, previous, transfer.digest)
      } else {
        folder.add(download, path)
      }
    }
  }

  match aftermath {
    :released => :done(none)
    :put_back => :rescued(path)
    :stranded(file) => {
      names = CopyNames { byline: sides.byline, reserved: progress.stored_paths() }
      :rescued(folder.rescue(file, names))
    }
  }
}

// Returns the name of a download of the store's file. The survey has made most of them already.
fn download_for(sides: Sides, remote: Survey, path: Str, digest: Digest) -> Text {
  if remote.items.get(path)?.waiting_download() is some(name) { return name }
  request = etags.request_for(sides.store, remote, path, digest, :keep)
  :waiting(name) =
    downloads.fetch(sides.store, sides.folder, request).state else fail sides.folder.full(path)
  name
}

fn change_store(sides: Sides, remote: Survey, step: Step) -> Outcome {
  path = step.path
  match step.action {
    :move(to) | :set_aside(to, _) => {
      item = remote.items[path]
      if item.entry is :file(digest) {
        etag = confirmed_etag(sides, remote, path, digest)
        return :done(etags.rename_file(sides.store, path, to, etag))
      }

      sides.store.rename_folder(path, to)
    }
    :delete(digest) => sides.store.delete(path, confirmed_etag(sides, remote, path, digest))
    :remove_folder => sides.store.remove_empty_folder(path)
    :make_folder => sides.store.make_folder(path)
    :write(transfer) => return :done(upload(sides, remote, path, transfer))
  }

  :done(none)
}

fn upload(sides: Sides, remote: Survey, path: Str, transfer: Transfer) -> Text? {
  replacing = transfer.replaces.map(previous => confirmed_etag(sides, remote, path, previous))
  var source = sides.folder.source(path, transfer.digest)
  size = source.size
  sides.store.upload(path, replacing, size, (edit offset) => source.next(edit offset))
}

fn confirmed_etag(sides: Sides, remote: Survey, path: Str, digest: Digest) -> Text {
  etags.confirm(sides.store, sides.folder, remote, path, digest)
}
