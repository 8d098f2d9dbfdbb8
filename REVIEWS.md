# Reviews

## 2027-01-07, of d8b781b
All of this used the built program and `test/dav_server.py`, changed where it says so.

**Tried, and found right**
- About 3,400 random histories of two or three computers, with renames, clashes of case and of files
  with folders, lists, refusals, lost replies, kills, saves during a run and runs at the same time.
  None lost a version, panicked or left the sides different.
- Odd and longest names for files and computers, a URL with escapes, 300 levels of folders, links, a
  pipe, one synced folder inside another, a store that serves the folder itself, a file that's emptied
  just before its upload, and transfers that take over a minute.
- 20,000 files renamed, deleted, or in folders whose case changed, and 4,000 conflicts among long
  names. The slowest run took 66 s on a busy machine.

Not tried: another WebDAV server, https, a disk that ignores case, and a user who isn't root.

### Bugs, worst first
1. **With long ETags that aren't unique across paths, a file gets another's bytes, and is then lost.**
   - Input: a store whose ETag is the MD5 of a version count that it keeps for each path. It never
     reuses one at a path, so it has all that README.md asks. A and B are in sync, with a few files
     that were uploaded once, and `a`, which was uploaded twice and holds `old 2`. A deletes `a`, adds
     `b` and syncs. It edits `b` to `unrelated` and syncs again. Then B syncs.
   - Right: B deletes `a` and downloads `b`, so that the sides are the same (NOTES.md, rule 5).
   - Seen: `move a -> b (here)` and exit 0. B's `b` holds `old 2` and the store's holds `unrelated`,
     and the next run says `Nothing was changed.` If B then edits `b` and both sync, `unrelated` is
     overwritten everywhere, with no conflict copy.
2. **An edit that's made through a memory map can be taken for synced, for good.**
   - Input, on an ext disk: `n` holds `aaaa` and is in sync. A program maps it, as a database might,
     and stores a byte that's already there (in Python, `m = mmap.mmap(f.fileno(), 0); m[0] = 97`).
     Wait 3 s and sync. The program then does `m[:] = b"edit"`, flushes, and closes the map and the
     file. Wait 3 s and sync again.
   - Right: `edit` is uploaded (rules 5 and 9).
   - Seen: `Nothing was changed.` and exit 0, while the store still has `aaaa`. If the other computer
     then edits `n`, no conflict copy is made (rule 1). Each run here exits with 1 and
     `failed download n: it changed here during the run`, until someone touches the file. It took that
     first store of the same byte: when every store changed the file, each was noticed.
3. **A name with `%00` in it is never synced, and `--computer` accepts such a name.**
   - Input: both sides edit `n`, and the second to sync has `--computer 'PC%001'`. Or add a file
     called `rates 5%00.txt` on either side. Those are three plain characters, and not a NUL.
   - Right: the copy, or the file, reaches both sides. The ticket allows that computer's name, and
     NOTES.md only rules out names that a server would read as `..`.
   - Seen: the copy is made here. That run and each later one exits with 1 and
     `failed upload n (conflict 2027-01-07 from PC%001): its name can't be put in a URL`. The file
     fails in the same way, or is skipped if it's in the store. `--computer '%2F..%2F'` is also
     accepted, and its copies can't be uploaded either.

### For the owner to decide
Each was seen, and each is either documented or could be what you want.
- **Should a new file be overwritten because it looks like a rename?** A deletes `old/`, and starts
  `new/` with the same stock `LICENSE`. B edits `old/LICENSE`. B's edit replaces `new/LICENSE`
  everywhere, with no copy. That's so even if a third, unchanged file has those bytes too.
- **Should the program check that the store honors `If-Match`?** With one that doesn't, an edit that
  the other computer uploads during a run is overwritten, and then lost there too. Every run exits
  with 0. README.md asks for such a store, but nothing tells a user that theirs isn't one.
- **Is the limit after a cut-off run still acceptable?** The store carries out A's deletion but
  answers 500. B syncs, puts the file back and uploads it. A's next run deletes it again, and so then
  does B's, which leaves no copy.
- **Should deletions wait while something can't be read?** If a file is renamed in the store and its
  download gets a 403, it's deleted here, and is missing until the store gives it.
- **Should a run warn when its conflict copy is ignored?** With the pattern `*laptop*` and
  `--computer laptop`, that computer's copies are never uploaded, and the run exits with 0. So a
  pattern that wasn't meant for copies can now match them.
- **Should a private file stay private through a conflict?** An ordinary download keeps a file's mode
  of 600. After a conflict, the file under that name has 644.
- **Should a copy have the local date?** It has UTC's, which no page says. At 19:48 on January 6 in
  Honolulu, a copy was named `(conflict 2027-01-07)`.

## 2027-01-07, of 6c4de1e
This looked where the review above didn't. The code hasn't changed since, so that one's bugs stand.
It used the built program and `test/dav_server.py`, changed where it says so. An ordinary user was
imitated by root with no capabilities (`setpriv --bounding-set=-all --inh-caps=-all`), and a full
disk by a tracer that fails a write with ENOSPC if FOLDER would then hold more than a set size.

**Tried, and found right**
- https, with a certificate that's trusted, untrusted or for another host, and odd or missing
  credentials.
- Files and folders that can't be read, entered or written, hard links, FOLDER as a link, times from
  1601 to the far future, control characters in names, and a limit of 64 open files.
- A report that's appended to a file in the folder, and files that are opened over and over during
  60 runs.
- Stores that normalize accents, list a file and a folder at one path, answer 429, or drop their
  connections. 1,200 runs against damaged listings gave no panic, and lost no edit.
- One folder of 60,000 files on both sides: 45 s for the first sync, and 2 s for the next.

Not tried: another WebDAV server, a disk that ignores case, and a mount point inside FOLDER.

### Bugs, worst first
1. **A file that's open for writing is replaced or deleted if another user owns it, and what's written
   next is lost.**
   - Input: `log` holds `v1` and is in sync, with a few other files. On A it belongs to another user
     and has mode 666, as it might in a shared folder. A program on A opens it to append. B edits it
     to `v2`, or deletes it, and syncs. A syncs as an ordinary user. The program then writes
     `my new work` and closes the file, and A syncs again.
   - Right: the step fails with `it's busy`, and the new work survives, as it does if A's user owns
     the file. NOTES.md says that such a file "isn't replaced or deleted until it's closed", and see
     rules 1, 2 and 4.
   - Seen: `download log (edited)` or `delete log (here)`, and then `Nothing was changed.`, each with
     exit 0. `my new work` is nowhere.
2. **So is a file of the user's own that's opened while the run is getting ready to delete it.**
   - Input: `db` has 300 MB and is in sync, with a few other files. B deletes it and syncs. A syncs,
     and 50 ms after that run starts to read `db`, a program opens it for writing. Once the run is
     over, the program writes `my work`, syncs the file and closes it. A syncs again.
   - Right: the deletion fails, and the edit beats it (the same line of NOTES.md, and rules 2 and 4).
     If B edits `db` instead, the same timing does give `it's busy`, and both versions survive.
   - Seen, 3 times of 3: `delete db (here)` about half a second after the file was opened, and then
     `Nothing was changed.`, each with exit 0. The file and the edit are gone everywhere.
3. **A run that fills the disk leaves it full, and no later run gets any further.**
   - Input: A and B are in sync with 1,000 files, and A has 10 MB free. B adds `video/`, with 1,000
     files of 20 KB, and syncs. A adds a small file, `mine`, and syncs twice. B deletes `video/` and
     syncs, so that A has nothing left to download. A syncs twice more.
   - Right: at the latest once `video/` is gone, A gives the space back, uploads `mine` and exits with
     0. README.md says that when a transfer fails "the rest goes on", and to run it again.
   - Seen: all four runs exit with 1 and `"A/.foldersync/incoming/log": the disk is full`. The 10 MB
     stay in that hidden folder, no file is put in place, and `mine` is never uploaded. The last two
     runs each print `download video/102 (only to compare)`, though it's no longer in the store to be
     fetched (rule 6).
   - A first sync of two sides that already have the same 1,000 files, with 10 MB free, sticks in the
     same way, though it has nothing to add here. That's what a user gets by copying the folder to a
     new computer, or by removing the record as the program advises.
4. **Renaming or deleting a folder takes minutes on a store that isn't on this machine.**
   - Input: the store waits 50 ms before each answer, and serves calls side by side. Sync `photos/`,
     with 2,000 tiny files. Rename it to `pictures/`, and sync.
   - Right: seconds. Uploading all of those files took 14 s, and README.md gives 100 s for renaming
     50,000, without saying that it depends on the store being near.
   - Seen: 208 s. Likewise, deleting 1,000 folders of one file each took 220 s.

### For the owner to decide
- **Should a store that's restored from a backup undo work everywhere?** Both computers have synced
  `thesis` from `draft` to `final`, and the store is then put back as it was. Each next run prints
  `download thesis (edited)` and exits with 0, and `final` is gone, with no copy. The limit doesn't
  count overwrites, and README.md doesn't say to remove the records first.
- **Should a run notice a store that takes a file but doesn't list it?** With one that hides names
  that start with a dot, the first run uploads `.env` and `.foldersyncignore`, and the second deletes
  both here. The third uploads `id.key`, which that list had ignored. All exit with 0. README.md's
  demands on a store don't mention this.
- **Are `ß` and `ss` one name?** `Maße.txt` and `Masse.txt` are different words, but the first becomes
  a conflict copy, because it "differs only in case".
