// Finds out what's in the store. An ETag only says whether a file has changed, so one that the
// record doesn't account for is downloaded, to learn its digest. The plan will usually want that
// copy.
import tasks
import ./disk { LocalFolder, Purpose }
import ./downloads { Attempt, Request }
import ./etags
import ./ignore { Rules }
import ./multistatus { Member }
import ./naming
import ./pattern { Kind }
import ./record { Record }
import ./room { Room }
import ./store { File, Store }
import ./survey { DownloadState, Item, Stored, Survey }
import ./tree { Digest }

type Listing = listed(List<Member>) | unlisted(why: Text)

// `top` is the listing of the top folder. It fails if the store stops answering. Anything else that
// can't be read is skipped, and so is what's at the paths that `local` skips.
pub fn take_survey(
  remote: Store,
  folder: LocalFolder,
  edit room: Room,
  last: Record,
  top: [Member],
  rules: Rules,
  local: Survey,
) -> Survey {
  var found = Survey {}, unknown = List<File>()
  files = list_files(remote, top, rules, local.skipped_paths(), edit found)
  renamed = renamed_digests(files, last, rules)
  for file in files {
    // A list may have been downloaded to be obeyed. Fetching it just finds that copy.
    is_here =
      ignore.is_list(file.path) and downloads.is_waiting(remote, folder, file.path, file.etag)
    known = last.digest_by_etag(file.path, file.etag) else renamed.get(file.etag)
    if known is some(digest) and not is_here {
      found.items[file.path] = item_for(file, digest, :not_fetched)
    } else {
      unknown.push(file)
    }
  }

  allotment = room.allot(folder, last, unknown, () => must_compare(unknown, last, local, files))
  for file in allotment.left_out { found.skip(file.path, disk.reason(folder.full(file.path))) }
  fetch_all(remote, folder, allotment.to_fetch, edit room, edit found)
  found
}

fn item_for(file: File, digest: Digest, download: DownloadState) -> Item {
  survey.stored_file(digest, Stored { etag: :current(file.etag), size: file.size, download })
}

// The paths of the unknown files whose bytes a change here could depend on.
fn must_compare(unknown: [File], last: Record, local: Survey, listed: [File]) -> Set<Text> {
  is_unsettled = has_left_store(last, listed) or not last.under_way.is_empty()
  keys = Set.of((last.paths.keys() + local.items.keys()).map(path => naming.key(path)))
  Set.of(unknown.map(file => copy file.path))
    .filter(path => is_unsettled or keys.has(naming.key(path)))
}

// Whether a recorded file is gone from the store. Any new one could then be its rename.
fn has_left_store(last: Record, listed: [File]) -> Bool {
  paths = Set.of(listed.map(file => copy file.path))
  last.paths.any((path, synced) => synced.digest is not none and not paths.has(path))
}

// At an outage this fails, but first takes in the downloads that were made.
fn fetch_all(
  remote: Store,
  folder: LocalFolder,
  wanted: [(File, Purpose)],
  edit room: Room,
  edit found: Survey,
) {
  var attempts: List<Attempt?> = List.filled(wanted.size, none), outage: store.Failure? = none
  tasks.each(edit attempts, max_tasks: store.max_calls, (index, attempt) => {
    (File { path, etag, size }, purpose) = wanted[index]
    attempt =
      downloads.attempt(remote, folder, Request { path, etag, expected: :size(size), purpose })
  }) catch failure {
    outage = failure
  }

  for index, (file, _) in wanted {
    match attempts[index] {
      some(:fetched(fetched)) => {
        found.items[file.path] = item_for(file, fetched.digest, fetched.state)
        room.note_download(fetched)
      }
      some(:unfetched(why)) => found.skip(file.path, why)
      none => {}
    }
  }

  if outage is some(failure) { fail failure }
}

// Goes down a level at a time, since many stores refuse to list a whole tree. It adds everything
// but the files that it returns to `found`.
fn list_files(
  remote: Store,
  top: [Member],
  rules: Rules,
  left_out: Set<Text>,
  edit found: Survey,
) -> List<File> {
  var files = List<File>(), folders: List<Text> = [""]
  while not folders.is_empty() {
    level = replace(edit folders, [])
    listings = tasks.map(level, max_tasks: store.max_calls, folder => {
      if folder.is_empty() { Listing.listed(top) } else { list(remote, folder) }
    })

    for index, folder in level {
      members = match listings[index] {
        :listed(members) => members
        :unlisted(why) => {
          found.skip(folder, why)
          continue
        }
      }

      for member in members {
        path = tree.child(folder, member.name)
        kind: Kind = if member.kind is :folder { :folder } else { :file }
        if found.skip_by_name(path, kind, rules) { continue }
        if left_out.has(path) {
          found.items[path] = Item { entry: :skipped }
        } else if member.kind is :folder {
          found.items[path] = Item { entry: :folder }
          folders.push(path)
        } else if (member.kind, member.etag, member.size) is (:file, some(etag), some(size)) {
          files.push(File { path, etag, size: max(size, 0) })  // A store may give less than 0.
        } else {
          found.skip(path, "the store gives no size or no strong ETag for it")
        }
      }
    }
  }

  files
}

fn list(remote: Store, folder: Str) -> Listing {
  members = remote.list(folder) catch failure {
    if remote.is_down(failure) { fail failure }
    return :unlisted(failure.message())
  }

  :listed(members)
}

// Finds the files that were renamed in the store, by their ETags, which saves downloading them.
// Unrelated files may share a short ETag, such as a counter or a size and a time. So one only
// counts if it looks like a hash, and has left its one old path for one new one.
fn renamed_digests(files: [File], last: Record, rules: Rules) -> Map<Text, Digest> {
  var holders = Map<Text, Int>(), digests = Map<Text, Digest>()
  for file in files { holders.increment(file.etag) }

  listed = Set.of(files.map(file => copy file.path))
  for path, synced in last.paths {
    (some(etag), some(digest)) = (synced.etag, synced.digest) else continue
    holders.increment(etag)
    has_left = not listed.has(path) and not rules.ignores(path, :file)
    if etags.looks_like_hash(etag) and has_left { digests[etag] = digest }
  }

  digests.filter((etag, _) => holders[etag] == 2)
}
