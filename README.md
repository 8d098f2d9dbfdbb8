# foldersync

foldersync keeps a folder the same on two or more computers, through a WebDAV file store. You run it
on each computer whenever you want to sync. It compares the folder and the store with its record of
the last sync, and passes edits, renames, additions and deletions both ways. If both sides changed a
file, it keeps both versions. If a run would delete too much, it stops before it changes anything.

## Try it
Run these commands at the top of this project. They build the program, start the small store from
the tests, and use two folders in place of two computers.

    stet build -o tmp/demo/foldersync
    cd tmp/demo && mkdir store laptop desktop
    python3 ../../test/dav_server.py store 8123 & sleep 1
    run() { ./foldersync "$1" http://127.0.0.1:8123; }

    echo draft > laptop/notes.txt; run laptop; run desktop
    echo mine > laptop/notes.txt; echo yours > desktop/notes.txt; run laptop; run desktop
    kill $!

The first two runs copy `notes.txt` to the desktop. Then both computers edit it, so the last run
prints this, with today's date, and with the two transfers in either order:

    conflict  notes.txt -> notes (conflict 2027-01-07).txt (both sides changed it, and this is the version from here)
    upload    notes (conflict 2027-01-07).txt (added)
    download  notes.txt (added)
    1 uploaded, 1 downloaded, 0 moved, 0 deleted, 1 conflict copy.

## Sync your own folder
Read [How you could lose a file](#how-you-could-lose-a-file) first. Then build the program with
`stet release -o out/foldersync`, copy the whole `out/` folder to each computer, and run it there:

    foldersync FOLDER URL [--max-delete PERCENT] [--computer NAME] [--show-ignored]

FOLDER and the store's folder at URL both have to exist. The first sync merges them, and deletes
nothing. The record is kept in `FOLDER/.foldersync`. To sign in, set `FOLDERSYNC_TOKEN`, or
`FOLDERSYNC_USER` and `FOLDERSYNC_PASSWORD`. They're only sent over https or to this machine.

A run prints a line for each transfer and every conflict copy, and its exit code says how it went.

| Code | Meaning |
|-|-|
| 0 | The sides are in sync. |
| 1 | Something failed, or changed during the run. The rest went on if it could, so run it again. |
| 2 | The run couldn't start. |
| 3 | The run would have deleted too much, so it listed those files and changed nothing. |

## What a run does
| If | Then |
|-|-|
| Both sides changed a file differently | The store's version keeps the name, and this computer's becomes a conflict copy. Both go to both sides. |
| One side edited a file, and the other deleted it | The edit is kept. |
| A file was renamed | The other side renames it too, and an edit that it made there goes along. |
| A file was added in a folder that the other side deleted | The folder stays, with just what's new in it. |
| Two names differ only in case, or as `ß` and `ss` do | They count as one name. A change of case is a rename, and a second file of that name becomes a conflict copy. |
| A file and a folder want one name | The file becomes a conflict copy. |
| A program has a file open for writing | It isn't replaced or deleted. That step fails with `it's busy`, and a later run does it. |
| A download doesn't fit | It's reported with `the disk is full`. Your own changes still reach the store, if there's room for the record, which takes about 250 bytes for each file. |

Empty folders are synced, but permissions and times aren't. Links and special files are reported and
skipped. A name can't be synced if it has `%00` in it, or decodes to have a `..` part, as `%2F..%2F`
does. That includes a conflict copy with such a computer's name.

A download that isn't put in place is reported as `(only to compare)`, and needs no room on the
disk. A file that's renamed in the store, or whose folder is, costs one such download, even if this
computer renamed it. It's only spared that if it keeps an ETag of 32 or more hex digits, such as a
hash.

### The limit on deletions
A run stops if its deletions, on both sides together, are more than `--max-delete` percent of the
synced files that are still there. The default is 50, and 100 never stops a run.

A synced file is still there unless both sides are seen to have no file under its name, in any
spelling. So it counts if just one side has deleted or renamed it, or if either side skips it.
Folders and new files don't count, and nor does what's ignored, or skipped because of something
ignored.

### Conflict copies
A conflict copy has UTC's date in its name. With `--computer laptop`, a copy of anything in this
folder also says where it came from, as in `notes (conflict 2027-01-07 from laptop).txt`. A copy
that's made by renaming something in the store has no computer's name, since nothing says whose
version that is. The file that keeps the name after a conflict gets default permissions.

If a copy's name is in use, in any case, it gets a number last, as in `… from laptop 2).txt`. A long
file name is shortened to make room, and the computer's name never is.

NAME has to be 1 to 40 bytes of UTF-8, with no `/`, `\` or control character. It's used just as you
give it, and isn't remembered. Your computers may use different names, the same one, or none.

### Leaving files out
List what to ignore in `.foldersyncignore`, at the top of the folder. That list is synced like any
other file, and is never ignored itself.

    # Lines like this one are dropped, and so is white space at a line's ends.
    .DS_Store
    *.log
    !keep.log
    node_modules/
    /private
    docs/**/*.tmp

| In a pattern | Meaning |
|-|-|
| `*` | It matches any characters within a name, or none. |
| `**`, as a whole name | It matches any number of names, or none. |
| A final `/` | The pattern only matches folders. |
| Any other `/` | The pattern matches from the top. Without one, it matches a name at any depth. |
| A leading `!` | The line is an exception. The last matching line wins, but everything in an ignored folder is ignored. |

Other characters are literal. Case and the encoding of accents don't matter. What's ignored isn't
read or listed. A line such as `ignored   3 here, 1 in the store` counts it, with a folder as one,
and `--show-ignored` adds a line for each.

Each conflict copy of the list is a list too. A run obeys the lists that both sides have at its
start, and ignores a path if any one does. So a new pattern works at once, and a removed one lasts
through one more run on each computer.

A list has to be a regular UTF-8 file that can be read, and each pattern has to have a name, with no
`//`, `.` or `..`. Otherwise the run names the list and any bad line, and changes nothing. It exits
with 2 for a list here, and with 1 for the store's, which has to be mended in the store.

| If | Then |
|-|-|
| Something that was synced is ignored | It stays on both sides. Once it's no longer ignored it counts as new, as in a first sync. |
| A file is renamed to an ignored path, or from one | That's a deletion, or an addition. |
| One side deletes a folder in which the other has something ignored | The folder stays there to hold just that, and isn't made again. |
| A folder's case is changed | What's ignored in it goes along. Nothing else moves it. |
| Something that isn't ignored shares its path with something that is | It's skipped and reported, and the run exits with 1. |

## How you could lose a file
### The store breaks a rule
**Nothing checks your store, and one that breaks these rules can lose files.** It has to:
- list every file that it holds
- give strong ETags, and never reuse one for other bytes at the same path, even after a deletion or
  a rename
- never give an ETag of 32 or more hex digits to different bytes, even at another path
- honor `If-Match` and `If-None-Match`
- keep an upload only if it arrives whole

### The store is restored from a backup
Its old versions then look like edits, and replace your newer ones. **Before you sync with such a
store, remove `FOLDER/.foldersync/record.json` on each computer.**

### A file is open, and the run can't tell
A run can only tell that a file is open on Linux, on a local disk, and for your own files, or for
anyone's if you're root. So it can't tell for another user's file, on a network disk, or on another
system. There it goes ahead, and keeps the old file in `.foldersync` until the next run. If that
file has been written to by then, it becomes a conflict copy, which the run after uploads. If not,
it's removed. **What a program writes to it after that next run has started can be lost,** so close
the program before you sync again.

### A file is edited through a memory map, on tmpfs
A run normally notices an edit through a memory map. But on a disk in memory, such as tmpfs, a map
may never move the file's times, and then the edit is missed. **There, `touch` the file after such
an edit.**

### You put a file back after a run was cut off
If a run is cut off, run it again, and it finishes the job. Each deletion, upload, download or move
that it reported counts as synced, so putting that file back is a new change, on either computer.

But a change that was under way may or may not have been made. That's up to 8 changes at a kill, any
that the store didn't answer, and after a power cut any of the run's. The next run goes by the side
that was being changed. If that side has the new version, the change was made, and if it has the old
one, it wasn't. If it has anything else, each side's file counts as new, so two that differ are both
kept.

**So if you put the old version back on the side that was being changed, it's deleted or overwritten
once more.** That side is this folder for a download or a deletion here. For an upload or a deletion
in the store, it's the store, which your other computer writes to. Likewise, a new file that you
delete there comes back, and a move that you undo there is repeated. A store that only carries a
request out after the next run has looked misleads it in the same way.

To be safe, let one run finish before you put files back. One that can't reach the store, or stops
at the limit on deletions, settles nothing.

### A rename is misread
A rename is recognized by the file's bytes. So if you delete a file and add another with the same
bytes, **an edit of the deleted file on the other side can overwrite the new one.**

A rename to a path that's skipped, such as one that can't be read, looks like a deletion. The other
side deletes the file, which counts toward the limit, and gets it back under its new name once that
path can be read.

## What is proved, and what is only tested
A run looks at both sides, makes a plan, carries it out, and updates its record. The proofs are
mostly about the plan and the record, and they take what the run saw to be right.

### Proved
- **Edits.** If both sides changed a file differently, the plan keeps both versions, and sends each
  to the other side, unless the conflict copy's name is ignored. An edit beats a deletion. If only
  one side changed a file, the plan passes that on, and only makes a conflict copy if a folder has
  the file's name.
- **Deleting and overwriting.** The plan only deletes or overwrites a file that has the bytes it had
  at the last sync, and only because the other side deleted or changed it.
- **Renames.** The plan only moves a file if, on the other side, it's gone and its last synced bytes
  are at a new path. The rules above then treat the two as one file.
- **The limit.** A plan is only carried out if its deletions are within your share. Until then, the
  program only looks and downloads.
- **Ignored files.** The plan that's carried out never uploads, downloads or overwrites an ignored
  file, and such a file doesn't count toward the limit. A list is never ignored, and can't make an
  exception to another.
- **Whose copy it is.** The plan uses your computer's name when it names a conflict copy in this
  folder, and never when it names one in the store.
- **After a cut-off run.** Each change that was under way is judged as described above, unless it
  shares a path with another. If none of its paths can be read, it waits. No other file's record
  changes.
- **The record.** Updating it from the two sides never counts a version as synced that only one side
  has, and never forgets a path that a side still has or that couldn't be read. Before that update,
  a run does forget what's ignored, what's skipped because of that, and names recorded in two
  spellings.
- **Open files.** The step that takes an old version away only removes it if the system has just
  said that no program has it open for writing.

The first three are about files that aren't skipped. Where names differ only in case, they hold once
each name has been given one spelling. Of such a plan as a whole, it's only proved that it destroys
no bytes but those that some file had at the last sync.

### Checked on every run
- A file is only replaced or deleted if it's still the version that was planned for. Here the
  program checks its SHA-256. In the store, it sends the ETag and trusts the store to check it.
- The program can't change a file outside FOLDER, or call any host but URL's.

### Only tested
Everything else is only tested, by examples, by random histories of two computers, against a plain
model of the rules, and by simulation. That includes:
- **Looking.** This is telling from a file's times or its ETag that it's unchanged or renamed,
  reading the options and the lists, matching patterns, and handing the plan what was seen. It's
  also that looking changes nothing outside `.foldersync`.
- **The rest of the plan.** This is finding every rename and when an edit goes along, folders, names
  that differ in case, the names of conflict copies, and the order of the steps. It's also that a
  plan within the limit goes ahead, and that nothing skipped or ignored is deleted or moved.
- **Carrying the plan out.** The tests check that copies are exact, that the sides end up the same
  and are recorded so, and that the report tells just what changed.
- **Trouble during a run.** The tests check that nothing is lost to a kill, a power cut, a full or
  failing disk, a failing network, a file that's saved, opened or mapped meanwhile, or two computers
  syncing at once. They also cover knowing which changes were under way.

The program has only been tried against this project's own two stores, and no other WebDAV server.
The full disk was simulated, and an ordinary user was imitated by root with no capabilities. The
largest folder tried had 50,000 files and one of 3 GB. With the store on the same machine, a sync of
that size took up to 100 seconds and 160 MB.
