// Gathers the lists that a run obeys: all that either side has at its start.
import codec
import sha256
import ./disk { LocalFolder }
import ./downloads { Request }
import ./ignore { Rules }
import ./multistatus { Member }
import ./record { Record }
import ./store { Store }
import ./tree { Digest, Side }

// `is_outage` says that the store has stopped answering altogether.
pub data Unusable { side: Side, path: Text, why: Text, is_outage: Bool = false }

// `digests` has those of the files that `rules` was read from.
pub type Lists { pub readonly rules: Rules = Rules {}, digests: Set<Digest> = Set() }

pub fn read_local(folder: LocalFolder) -> Lists {
  var lists = Lists {}
  for path in folder.top_names().filter(name => ignore.is_list(name)) {
    bytes = folder.read(path) catch e { fail Unusable { side: :local, path, why: disk.reason(e) } }
    lists.add(:local, path, bytes)
  }

  lists
}

// `top` is the listing of the store's top folder. A list that's known to have the same bytes as
// another isn't downloaded.
pub fn Lists.add_stored(
  edit self,
  remote: Store,
  folder: LocalFolder,
  last: Record,
  top: [Member],
) {
  for member in top.filter(member => ignore.is_list(member.name)) {
    path = member.name
    (:file, some(etag), some(size)) = (member.kind, member.etag, member.size) else fail Unusable {
      side: :remote,
      path,
      why: "it isn't a file with a size and a strong ETag",
    }

    if last.digest_by_etag(path, etag) is some(digest) and @digests.has(digest) { continue }

    // The download stays, for the survey to find. A list is obeyed even if there's no room for
    // that.
    request = Request { path, etag, expected: :size(size), purpose: :keep }
    @add(:remote, path, read_stored(remote, folder, request))
  }
}

fn Lists.add(edit self, side: Side, path: Str, bytes: [u8]) {
  @rules.add_list(bytes) catch bad { fail Unusable { side, path, why: bad.why } }
  @digests.add(codec.hex(sha256.sha256(bytes)))
}

fn read_stored(remote: Store, folder: LocalFolder, request: Request) -> List<u8> {
  path = request.path
  var bytes = List<u8>()
  attempt = downloads.attempt(remote, folder, request, piece => bytes.extend(piece)) catch failure {
    fail Unusable { side: :remote, path, why: failure.message(), is_outage: true }
  }

  if attempt is :unfetched(why) { fail Unusable { side: :remote, path, why } }
  bytes
}
