// The record of the last sync: for each path, what both sides had when they last agreed on it.
import json { Json }
import ./survey { Survey }
import ./tree { Digest, Tree }

// A folder has no digest. A side whose file still has this `stamp` or `etag` needn't be read again.
pub data Synced { digest: Digest? = none, stamp: Text? = none, etag: Text? = none }

// `store` is the store's URL.
pub data Record { store: Text, paths: Map<Text, Synced> = Map() }

pub Record is Json { is_saved = true }

pub fn Record.tree(self) -> Tree {
  var entries = Tree()
  for path, synced in @paths {
    entries[path] = if synced.digest is some(digest) { :file(digest) } else { :folder }
  }

  entries
}

pub fn Record.file_count(self) -> Size { @paths.count((_, synced) => synced.digest is not none) }

pub fn Record.digest_by_stamp(self, path: Str, stamp: Str) -> Digest? {
  synced = try @paths.get(path)
  if synced.stamp == stamp { synced.digest } else { none }
}

pub fn Record.digest_by_etag(self, path: Str, etag: Str) -> Digest? {
  synced = try @paths.get(path)
  if synced.etag == etag { synced.digest } else { none }
}

// Takes in each path that the two sides now agree on. Where they don't, as after a failed transfer,
// the old entry stays, so that the next run sees the same change.
pub fn Record.update(edit self, local: Survey, remote: Survey) {
  skipped = local.skipped_paths().union(remote.skipped_paths())
  @paths.retain((path, _) => {
    local.items.has(path) or remote.items.has(path) or tree.is_within(path, skipped)
  })

  for path, here in local.items {
    there = remote.items.get(path) else continue
    if here.entry != there.entry { continue }
    match here.entry {
      :file(digest) => @paths[path] = Synced { digest, stamp: here.version, etag: there.version }
      :folder => @paths[path] = Synced {}
      :skipped => {}
    }
  }
}
