// Which ETags outlast a rename in the store, and what a run does without one.
//
// An ETag only tells the versions of one path apart. So after a rename, a short one could come to
// stand for another computer's edit, and only one that looks like a hash is kept. Any other ETag
// that the store gives for the new path is only relied on once a download has shown its bytes.
import ./disk { LocalFolder, Purpose }
import ./downloads { Request }
import ./store { Store }
import ./survey { Item, Stored, Survey }
import ./tree { Digest }

// Whether an ETag would stand for the same bytes at any path.
pub fn looks_like_hash(etag: Str) -> Bool {
  digits = etag.trim_chars("\"")
  digits.size >= 32 and digits.bytes.all(byte => byte.to_digit(16) is not none)
}

// Renames the version `etag` of a file. Returns that ETag if it outlasts the rename.
pub fn rename_file(remote: Store, from: Str, to: Str, etag: Str) -> Text? {
  claim if succeeds and result is some(kept) { kept == etag and looks_like_hash(etag) }

  remote.rename_file(from, to, etag)
  if looks_like_hash(etag) and remote.head_etag(to) == etag { etag } else { none }
}

// Call it once a folder has been renamed to `folder`. The store isn't asked about a file in it
// until a step needs that one.
pub fn note_folder_rename(edit items: Map<Text, Item>, folder: Str) {
  for path in tree.contents(items, folder) {
    :stored(file) = edit items[path].detail else continue
    etag = file.etag.value() else continue
    file.etag = if looks_like_hash(etag) { :inherited(etag) } else { :unknown }
  }
}

// The ETag that a change to a file can rely on. It fails if the file no longer has those bytes.
pub fn confirm(
  remote: Store,
  folder: LocalFolder,
  found: Survey,
  path: Str,
  digest: Digest,
) -> Text {
  request = request_for(remote, found, path, digest, :compare)
  if found.items[path].etag() != request.etag { _ = downloads.fetch(remote, folder, request) }
  request.etag
}

// Asks for the file that `found` has at a path, by the ETag that it has now.
pub fn request_for(
  remote: Store,
  found: Survey,
  path: Str,
  digest: Digest,
  purpose: Purpose,
) -> Request {
  item = found.items.get(path) else fail store.Failure.changed
  if item.entry != :file(digest) { fail store.Failure.changed }
  etag = latest(remote, path, item) else fail store.Failure.changed

  // A download under any other ETag is from before the rename, and of whichever file had the path.
  Request { path, etag, expected: :digest(digest), purpose, may_reuse: item.etag() == etag }
}

fn latest(remote: Store, path: Str, item: Item) -> Text? {
  if item.detail is :stored(Stored { etag: :current(etag), .. }) { return etag }
  remote.current_etag(path) else item.etag()
}
