# foldersync

Keeps a folder the same on two or more computers, through a WebDAV file store. Each run compares
both sides with its record of the last sync, and passes edits, moves, additions and deletions both
ways. It prints a line for each transfer and every conflict copy.

    stet release -o out/foldersync    # builds it; ship the whole out/ folder

    foldersync FOLDER URL [--max-delete PERCENT] [--show-ignored] [--computer NAME]

Both folders have to exist. To sign in, set `FOLDERSYNC_TOKEN`, or `FOLDERSYNC_USER` and
`FOLDERSYNC_PASSWORD`, which are only sent over https or to this machine. The record is kept in
`FOLDER/.foldersync`.

The store has to:
- list every file that it holds
- give strong ETags, and never reuse one for other bytes at the same path
- never give an ETag of 32 or more hex digits to different bytes, even at another path
- honor `If-Match` and `If-None-Match`
- keep an upload only if it arrives whole

**Nothing checks that a store does all that, and one that doesn't can lose files.**

**Before you sync with a store that's restored from a backup,** remove each computer's record, which
is `FOLDER/.foldersync/record.json`. Otherwise the store's old versions look like edits, and replace
your newer ones.

## Try it
This uses the small store from the tests, and two folders in place of two computers.

    mkdir -p tmp/demo/store tmp/demo/laptop tmp/demo/desktop && cd tmp/demo
    python3 ../../test/dav_server.py store 8123 & sleep 1
    run() { ../../out/foldersync "$1" http://127.0.0.1:8123; }

    echo draft > laptop/notes.txt; run laptop; run desktop
    echo mine > laptop/notes.txt; echo yours > desktop/notes.txt; run laptop; run desktop
    kill $!

The last run prints this, with today's date, and the two transfers in either order:

    conflict  notes.txt -> notes (conflict 2027-01-06).txt (both sides changed it, and this is the version from here)
    upload    notes (conflict 2027-01-06).txt (added)
    download  notes.txt (added)
    1 uploaded, 1 downloaded, 0 moved, 0 deleted, 1 conflict copy.

## What happens when
| | |
|-|-|
| Both sides changed a file differently | The store's version keeps the name, and this computer's becomes a conflict copy. Both go to both sides |
| One side edited a file, and the other deleted it | The edit is kept |
| A file was renamed | The other side renames it too, and an edit that it made there goes along |
| A file was renamed to a path that's skipped, such as one that can't be read | That looks like a deletion, so the other side deletes it, and it counts toward `--max-delete`. It comes back, under its new name, once that path can be read |
| A file was added in a folder that the other side deleted | The folder stays, with just what's new in it |
| Two names differ only in case | They count as one name. A change of case is a rename, and a second file of that name becomes a conflict copy |
| A file and a folder want one name | The file becomes a conflict copy |
| A run would delete more than `--max-delete` percent of the synced files that are still there (50 by default) | It lists them, changes nothing, and exits with 3 |
| Something changes during a run, or a transfer fails | The rest goes on, and it exits with 1. Run it again |

It exits with 0 when the sides are in sync, and with 2 if it can't start. Links and special files are
reported and skipped. Permissions and times aren't synced.

A conflict copy has UTC's date, and the file that keeps the name after a conflict gets default
permissions. When names are compared, `ß` counts as `ss`.

A name with `%00` in it, or one that decodes to have a `..` part, such as `%2F..%2F`, can't be synced.
That includes a conflict copy with such a computer's name.

A synced file counts as still there unless both sides are seen to have no file under its name, in any
spelling. So it counts if just one side has deleted or renamed it, or if either side skips it. New
files and folders don't count, and nor does what's ignored, or skipped because of something ignored.
Exactly the chosen share is allowed, and a run never stops if it deletes nothing or has
`--max-delete 100`.

**A rename can cost a download.** A file that's renamed in the store, or whose folder is, is
downloaded once to compare, by that run or the next. That's so even if this computer renamed it,
since an edit at the new path could get the ETag that it had at the old one. Only a file that keeps
an ETag of 32 or more hex digits, such as a hash, is spared.

## Files that are open
A file that a program has open for writing isn't replaced or deleted. That step fails with
`it's busy`, and a later run does it.

A run can only tell that on Linux, on a local disk, for your own files, or for anyone's if you're
root. **So it can't tell for another user's file, on a network disk, or on another system.** There it
goes ahead, and keeps the old file in `.foldersync` until the next run. If that has been written to
by then, it becomes a conflict copy, which the run after uploads. If not, it's removed, and there's no
copy.

**The limit for open files:** where a run can't tell, what a program writes to the old file after
your next run has started can be lost. So close the program before you sync again.

An edit through a memory map may not move a file's times, so a file that a run read while it was open
is read again by the next. On a disk in memory, such as tmpfs, a map may never move them at all, so
there you have to `touch` the file after such an edit.

## When the disk is full
A download that doesn't fit is reported with `the disk is full`, the rest goes on, and the run exits
with 1. Your own changes still reach the store, as long as there's room to save the record, which
takes about 250 bytes for each file. Downloads leave room for that, and a run that's short of room
keeps none that it couldn't put in place. A file that's only compared needs no room at all.

## Whose version a conflict copy is
With `--computer laptop`, a conflict copy of anything in this folder is named like
`notes (conflict 2027-01-07 from laptop).txt`, and so is a save during the run. A copy that's made by
renaming something in the store has no computer's name, since nothing says whose version that is.

If a copy's name is in use, in any case, it gets a number last, as in
`notes (conflict 2027-01-07 from laptop 2).txt`. A long file name is shortened to make room, and the
computer's name never is.

NAME is used just as you give it. It has to be 1 to 40 bytes of UTF-8, with no `/`, `\` or control
character, or the run exits with 2 before it does anything. It isn't remembered, so pass it each
time. Your computers may use different names, the same one, or none.

## Leaving files out
List what to ignore in `.foldersyncignore`, at the top of the folder. It's synced like any other
file, and is never ignored itself.

    # Lines like this one are dropped, and so is white space at a line's ends.
    .DS_Store
    *.log
    !keep.log
    node_modules/
    /private
    docs/**/*.tmp

| In a pattern | Means |
|-|-|
| `*` | Any characters within a name, or none |
| `**`, as a whole name | Any number of names, or none |
| A final `/` | Folders only |
| Any other `/` | It matches from the top. Without one, it matches a name at any depth |
| A leading `!` | An exception. The last matching line wins, but everything in an ignored folder is ignored |

Other characters are literal. Case and the encoding of accents don't matter.

Each conflict copy of the list is a list too. A run obeys the lists that both sides have at its
start, and ignores a path if any one does. So a new pattern works at once, and a removed one lasts
through the run that passes its removal on. On the other computer, it lasts through one run too.

A list has to be a regular UTF-8 file that can be read, and each pattern has to have a name, with no
`//`, `.` or `..`. Otherwise the run names the list and any bad line, and changes nothing. It exits
with 2 for a list here, and with 1 for the store's, which has to be mended in the store.

| When | |
|-|-|
| Something that was synced is ignored | It stays on both sides. Once it's no longer ignored it counts as new, as in a first sync |
| A file is renamed to an ignored path, or from one | That's a deletion, or an addition |
| One side deletes a folder in which the other has something ignored | The folder stays there to hold just that, and isn't made again |
| A folder's case is changed | What's ignored in it goes along. Nothing else moves it |
| Something that isn't ignored shares its path with something that is | It's skipped and reported, and the run exits with 1 |

What's ignored isn't read or listed. The line before the summary counts it, with a folder as one, as
in `ignored   3 here, 1 in the store`. `--show-ignored` adds a line for each.

## If a run is cut off
Run it again, and it finishes the job. Each deletion, upload, download or move that a run reported
counts as synced, however the run ended. So what you do to that file afterwards, such as putting it
back, is a new change on either computer.

A change that was under way may or may not have been made. That's up to 8 at a kill, any that the
store didn't answer, and after a power cut any of the run's. The next run goes by what's on the side
that it was to change:

| That side has | So |
|-|-|
| The new version, or for a deletion no file | The change was made |
| The old version | It wasn't |
| Anything else | Each side's file counts as new, so two that differ are both kept. Neither is deleted or overwritten |

**The limit:** if such a change was made, but the next run finds the old version on that side, it
makes the change again. So if you put the old version back **on the side that was being changed**,
it's deleted or overwritten once more. That side is this folder for a download or a deletion here,
and the store, which your other computer writes to, for an upload or a deletion there. Likewise, a
new file that you delete there comes back, and a move that you undo there is repeated. A store that
only carries a request out after the next run has looked misleads it in the same way. To be safe,
let one run finish before you put files back on that side. One that can't reach the store, or stops
at the deletion limit, settles nothing.

Each finished download gets one line, which says `(only to compare)` if the file isn't put in place.
One that a run was cut off from using is kept if there's room, and gets its line from a later run. A
power cut, or a kill in the instant that a line is printed, may lose or repeat that line.

## How sure it is
A run looks at both sides, makes a plan, carries it out, and updates its record. The proofs are about
the plan and the record, apart from one on open files, and they take what the run saw to be right.
**Looking and carrying out are only tested,** as is handing the plan what was seen. That includes
telling that a file is unchanged by its size and times here, or that it's unchanged or renamed by its
ETag in the store.

**Proved**
- **Edits.** If both sides changed a file differently, the plan keeps both versions, and sends each to
  the other side, unless the conflict copy's name is ignored. An edit beats a deletion. If only one
  side changed a file, the plan passes that on, and only makes a conflict copy if a folder has the
  file's name.
- **Deleting and overwriting.** The plan only deletes or overwrites a file that has the bytes it had
  at the last sync, and only because the other side deleted or changed it.
- **Renames.** The plan only moves a file if, on the other side, it's gone and its last synced bytes
  are at a new path. The rules above then treat the two as one file. So a new file that has a deleted
  one's bytes can be overwritten by an edit of that one. Finding every rename, and when an edit goes
  along with one, are only tested.
- **The deletion limit.** A plan is only carried out if its deletions are within your share of the
  synced files that are still there. Until then, the program only looks and downloads. These are only
  tested: that doing so changes nothing outside `.foldersync`, that a plan within the share goes
  ahead, reading `--max-delete`, and the numbers in the message.
- **Ignored files.** The plan that's carried out never uploads, downloads or overwrites an ignored
  file, even a conflict copy, and such a file doesn't count toward the limit. A list is never ignored,
  and can't make an exception to another. These are only tested: finding and reading the lists,
  matching their patterns, and that nothing ignored is deleted, moved, or downloaded just to compare.
- **Whose copy it is.** The plan uses your computer's name when it names a conflict copy in this
  folder, and never when it names one in the store. These are only tested: reading `--computer`, the
  name that comes out (its wording, number and shortening), that it's free in any case, and the copies
  of saves during a run.
- **After a cut-off run.** Each change that was under way is judged by the side that it was to change,
  as in the table above. If it was made, it's recorded. If it wasn't, its record stays as it was. If
  that's unclear, its files count as new, and if none of its paths can be read, it waits. No other
  file's record changes. Knowing which changes were under way, and what happens if two share a path,
  are only tested.
- **The record.** Updating it from the two sides never counts a version as synced that only one side
  has, and never forgets a path that a side still has or that couldn't be read. That it records all
  the rest is only tested. Before the update, a run does forget what's ignored, what's skipped because
  of that, and any name that's recorded in two spellings.
- **Open files.** Once a run has moved an old version out of the way, the step that did so only
  removes it if the system has just said that no program has it open for writing. Putting it back,
  what a later run does with it, and noticing an edit through a map are only tested.

The first three rules are about files that aren't skipped. Folders, leaving skipped things alone, and
the order of a plan's steps are only tested. So is telling which names differ only in case, and giving
each such name one spelling. Where there are such names, the three rules hold from when that's done,
and of the whole plan it's only proved that it destroys no bytes but those that some file had at the
last sync.

**Checked at run time**
- A file is only replaced or deleted if it's still the version that was planned for. Here the program
  checks its SHA-256. In the store, it sends the ETag and trusts the store to check it.
- The program can't change a file outside FOLDER, or call any host but URL's.

**Only tested**
- Recognizing renames, names that differ in case, folders, conflict copies being exact, and both
  sides ending up the same, by examples, by every plan for a few small sets of names, and by random
  histories of two computers.
- That a sync ends as a plain model of the rules does, even when files get each other's bytes or the
  run is killed first. The model leaves out names that clash by case or with a folder, and where a
  killed run met a doubtful rename, the test only asks that each edit survives.
- That a copy with a computer's name holds that computer's version, by the plain model and by
  simulation. That such a copy of a list is still a list, by random names.
- That what's ignored is left alone and never asked for, that a change of pattern costs no file, and
  that the sides otherwise end up the same, by random histories with kills, by the plain model, and
  by simulation. The `ignored` lines are only tested by examples.
- That the report and its summary tell just what changed, by random histories that set each line
  against the store's own log and the folder. A killed run is only checked for telling nothing
  false.
- That nothing is lost to a kill, a power cut, a failing disk or network, a save during a run, or
  two computers syncing at once, by simulation.
- That changes can be undone after a run that was cut off, by simulation, and that each download
  gets one line, by random histories.
- That the files at a path left in doubt survive, that a file which a link holds up is reported, and
  that a short ETag is only recorded for the path and the bytes that the store gave it to.
- That an edit which reaches the store just after a run's rename survives, and that any further
  change to a renamed file is made in the same run, for each kind of rename and several of store.
- That a write survives whenever in a run its file was opened or mapped, by trying each moment, and
  on a real disk. An ordinary user was imitated there, by root with no capabilities.
- That a run with room for its record sends your changes and keeps no download, by random changes,
  sizes and room, with and without a quota. The full disk is a simulated one.
- That steps which depend on each other keep their order, by random plans, and that the rest call the
  store 8 at a time. With 50 ms for each answer, renaming a folder of 400 files took 6 s, and deleting
  200 folders took 8 s.
- WebDAV, against this project's own two stores and no other server. The largest run was 50,000
  files and one of 3 GB, where no sync took over 150 MB. Renaming them all in the store took 83 s,
  and no other sync took over 50 s. A list of 200 patterns added 3 s to a sync of those files.
  Apart from those, a first sync of 50,000 files on each side with 10,000 conflicts took 100 s, and
  idle runs on the result took 160 MB.
