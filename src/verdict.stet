// The spec's rules for one file, and for how much a run may delete.
import ./tree { Digest, Side }

// `copy_to` and `delete_from` name the side that changes.
pub type Verdict = in_sync | copy_to(Side) | delete_from(Side) | keep_both

// Decides what happens to a path, from the file that the last sync left there and the ones that are
// there now. None means that there's no file.
pub fn decide(base: Digest?, local: Digest?, remote: Digest?) -> Verdict {
  spec is_new_here = local is not none and local != base
  spec is_new_there = remote is not none and remote != base

  // Both versions are kept exactly when both sides changed the file differently.
  claim (result is :keep_both) == (is_new_here and is_new_there and local != remote)

  // An edit beats a deletion.
  claim if is_new_here and remote is none { result == :copy_to(:remote) }
  claim if is_new_there and local is none { result == :copy_to(:local) }

  // The harm to rule out: bytes that were written since the last sync are deleted or overwritten.
  claim if is_new_here {
    result != :copy_to(:local) and result != :delete_from(:local)
  }

  claim if is_new_there {
    result != :copy_to(:remote) and result != :delete_from(:remote)
  }

  // A difference is never left, and a file is only deleted if the other side deleted it.
  claim (result is :in_sync) == (local == remote)
  claim (result == :delete_from(:local)) == (base is not none and local == base and remote is none)
  claim (result == :delete_from(:remote)) == (base is not none and remote == base and local is none)

  if local == remote { return :in_sync }
  if local == base {
    return if remote is none { :delete_from(:local) } else { :copy_to(:local) }
  }

  if remote == base {
    return if local is none { :delete_from(:remote) } else { :copy_to(:remote) }
  }

  if local is none { return :copy_to(:local) }
  if remote is none { return :copy_to(:remote) }
  :keep_both
}

pub type Percent = Int where 0 <= it <= 100

pub fn deletes_too_much(deletions: Size, files: Size, limit: Percent) -> Bool {
  claim result == (deletions * 100 > files * limit)
  claim if limit == 0 and deletions > 0 { result }
  claim if limit < 100 and deletions == files and files > 0 { result }

  deletions > files * limit / 100
}

expect decide("old", "new", "old") == :copy_to(:remote)
expect decide("old", none, "old") == :delete_from(:remote)
expect decide("old", none, "new") == :copy_to(:local)
expect decide(none, "mine", "theirs") == :keep_both
expect decide("old", "new", "new") == :in_sync

expect not deletes_too_much(5, 10, 50) and deletes_too_much(6, 10, 50)
expect deletes_too_much(1, 3, 33) and not deletes_too_much(1, 3, 34)
expect not deletes_too_much(0, 0, 0) and not deletes_too_much(10, 10, 100)
