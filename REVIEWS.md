# Reviews

## 2027-01-07, of d8b781b
All of this used the built program and `test/dav_server.py`, changed where it says so.

**Tried, and found right**
- About 3,400 random histories of two or three computers, with renames, clashes of case and of files
  with folders, lists, refusals, lost replies, kills, saves during a run and runs at the same time.
  None lost a version, panicked or left the sides different.
- Odd and longest names for files and computers, a URL with escapes, 300 levels of folders, links, a
  pipe, one synced folder inside another, a store that serves the folder itself, a file that's emptied
  just before its upload, and transfers that take over a minute.
- 20,000 files renamed, deleted, or in folders whose case changed, and 4,000 conflicts among long
  names. The slowest run took 66 s on a busy machine.

Not tried: another WebDAV server, https, a disk that ignores case, and a user who isn't root.

### Bugs, worst first
1. **With long ETags that aren't unique across paths, a file gets another's bytes, and is then lost.**
   - Input: a store whose ETag is the MD5 of a version count that it keeps for each path. It never
     reuses one at a path, so it has all that README.md asks. A and B are in sync, with a few files
     that were uploaded once, and `a`, which was uploaded twice and holds `old 2`. A deletes `a`, adds
     `b` and syncs. It edits `b` to `unrelated` and syncs again. Then B syncs.
   - Right: B deletes `a` and downloads `b`, so that the sides are the same (NOTES.md, rule 5).
   - Seen: `move a -> b (here)` and exit 0. B's `b` holds `old 2` and the store's holds `unrelated`,
     and the next run says `Nothing was changed.` If B then edits `b` and both sync, `unrelated` is
     overwritten everywhere, with no conflict copy.
2. **An edit that's made through a memory map can be taken for synced, for good.**
   - Input, on an ext disk: `n` holds `aaaa` and is in sync. A program maps it, as a database might,
     and stores a byte that's already there (in Python, `m = mmap.mmap(f.fileno(), 0); m[0] = 97`).
     Wait 3 s and sync. The program then does `m[:] = b"edit"`, flushes, and closes the map and the
     file. Wait 3 s and sync again.
   - Right: `edit` is uploaded (rules 5 and 9).
   - Seen: `Nothing was changed.` and exit 0, while the store still has `aaaa`. If the other computer
     then edits `n`, no conflict copy is made (rule 1). Each run here exits with 1 and
     `failed download n: it changed here during the run`, until someone touches the file. It took that
     first store of the same byte: when every store changed the file, each was noticed.
3. **A name with `%00` in it is never synced, and `--computer` accepts such a name.**
   - Input: both sides edit `n`, and the second to sync has `--computer 'PC%001'`. Or add a file
     called `rates 5%00.txt` on either side. Those are three plain characters, and not a NUL.
   - Right: the copy, or the file, reaches both sides. The ticket allows that computer's name, and
     NOTES.md only rules out names that a server would read as `..`.
   - Seen: the copy is made here. That run and each later one exits with 1 and
     `failed upload n (conflict 2027-01-07 from PC%001): its name can't be put in a URL`. The file
     fails in the same way, or is skipped if it's in the store. `--computer '%2F..%2F'` is also
     accepted, and its copies can't be uploaded either.

### For the owner to decide
Each was seen, and each is either documented or could be what you want.
- **Should a new file be overwritten because it looks like a rename?** A deletes `old/`, and starts
  `new/` with the same stock `LICENSE`. B edits `old/LICENSE`. B's edit replaces `new/LICENSE`
  everywhere, with no copy. That's so even if a third, unchanged file has those bytes too.
- **Should the program check that the store honors `If-Match`?** With one that doesn't, an edit that
  the other computer uploads during a run is overwritten, and then lost there too. Every run exits
  with 0. README.md asks for such a store, but nothing tells a user that theirs isn't one.
- **Is the limit after a cut-off run still acceptable?** The store carries out A's deletion but
  answers 500. B syncs, puts the file back and uploads it. A's next run deletes it again, and so then
  does B's, which leaves no copy.
- **Should deletions wait while something can't be read?** If a file is renamed in the store and its
  download gets a 403, it's deleted here, and is missing until the store gives it.
- **Should a run warn when its conflict copy is ignored?** With the pattern `*laptop*` and
  `--computer laptop`, that computer's copies are never uploaded, and the run exits with 0. So a
  pattern that wasn't meant for copies can now match them.
- **Should a private file stay private through a conflict?** An ordinary download keeps a file's mode
  of 600. After a conflict, the file under that name has 644.
- **Should a copy have the local date?** It has UTC's, which no page says. At 19:48 on January 6 in
  Honolulu, a copy was named `(conflict 2027-01-07)`.
