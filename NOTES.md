# Notes

## Rules that must always hold
1. If I changed a file differently on the two sides, I get both versions, byte for byte. 2. An edit
of mine always beats a deletion, even a deletion of the folder that the file is in. 3. A run that
would delete more than my chosen share of the synced files that are still there changes nothing. 4.
Nothing that I wrote since the last sync is lost, even if I save it during a run, my other computer
syncs at the same time, or the run is cut off. 5. After a run that succeeds, both sides are the
same, apart from what it told me that it skipped, what's ignored, and the folders that stay to hold
those. 6. I'm told of each transfer and every conflict copy. Each finished download gets exactly one
line. 7. Nothing that the store says can touch a file outside my folder. 8. A file that I put back
after a cut-off run is never deleted or overwritten because of what that run did, apart from the one
limit that README.md gives. 9. A change of mine that never reached the other side is never taken for
synced. 10. An edit that reaches the store at any moment after my run renamed its file is never
lost, and never taken for the old version. 11. A run never takes its own rename for someone else's
change. 12. What's ignored is never uploaded, downloaded, overwritten or deleted, on either side,
even with its folder. Only a folder's change of case moves it. 13. Adding or removing a pattern
never, by itself, deletes or overwrites any file but a list. 14. A run obeys every list that either
side has at its start. If it can't use one, it changes nothing. 15. A conflict copy never takes a
name that's in use, in any case, on either side. 16. A run only puts its computer's name on a
version from that computer. 17. What I write to a file that's open during a run is never lost or
taken for synced, apart from the limit in README.md. 18. A download that doesn't fit never keeps my
own changes from reaching the store.

## Other rules that a user would notice
These are the rules that neither SPEC.md nor README.md gives.

### A run
- A folder syncs with one store. Another URL, or a damaged record, is refused until the record is
  removed. A first sync has a record as soon as it starts to change things.
- A second run on the same folder is refused while the first is going.
- A file that a run read while it was open is read again by the next, in case it's mapped. The first
  run on a record from before maps were noticed reads every file here once.
- A run has up to 8 steps or calls going at once, so its lines come in no fixed order. But a step
  waits for any earlier one at, above or below its paths, in any spelling, and gets no line if that
  one fails.
- What can't be read, has a name that isn't UTF-8, or differs only in case from something skipped is
  reported and left alone on both sides, and the run exits with 1. Other deletions don't wait for
  it.
- A name that some servers would read as `..`, such as `..;a`, can't be uploaded, and a rename to
  one isn't passed on.
- Anything named `.foldersync` is left out, at any depth. A folder that holds one stays, without
  a line in the report, if the other side deletes it.

### Renames and spellings
- A file that's renamed and edited on one side is a deletion and an addition, and counts toward the
  limit. So is a rename to a name that the other side has in use.
- A rename beats a deletion. If the sides renamed a file differently, both names are kept.
- A folder's rename moves each file in it. A file that the other side added stays in the old folder.
- An edit stays at the old name, and doesn't follow a rename:
  - of an empty file, or of one whose bytes several new or missing files share
  - to a name that is a conflict copy, or that has one on the side with the edit
  - to a name whose last change was left in doubt
  - to a file that was there, ignored, at the last run, or to any path in a folder that was ignored
    then
- If the sides give a name different new spellings, the store's wins, and two such folders merge.
  Accents that are only encoded differently count as a difference of case. If the record has two
  spellings of one name, the files at both count as new.

### Conflict copies
- A dot in a computer's name doesn't start an extension, so a copy of
  `a (conflict DATE from pc.lan)` has its own label at the end. Computers called `laptop` and
  `laptop 2` can use up each other's numbers.
- A folder that becomes a conflict copy is then synced like any other. So another computer's edit
  follows a file that was moved into it, even in the same run.
- A save in the very instant that its file is replaced becomes a conflict copy. If the file is only
  opened just then, the old version waits in `.foldersync` until a run finds it closed or written
  to.
- The run that finds a waiting file written to reports its copy, exits with 1, and leaves the upload
  to the next. A run that stops at the limit, or can't look at the store, leaves the file waiting.
- If a waiting file's folder is gone, or a kill lost track of it, its copy is at the top, and is
  named `recovered (conflict DATE)`, with any `--computer` of the run that finds it. A second one
  gets a number if it has a computer's name, and otherwise a second ` (conflict DATE)`.

### Downloads and room
- A store's file whose ETag isn't in the record is downloaded, even if just to compare it. If
  someone else renamed it there, a long ETag only spares it that if no other file has the same one.
- A renamed file's download to compare is made by the run that renames it or the next. It comes
  before any further change to that file in the store, and that change fails if the bytes have
  changed.
- A download that's only to compare is listed under the name that it was fetched by, and before the
  run's changes, unless one of those might have used it, or had it fetched.
- A download that a run was cut off from using is kept, unless the run was short of room, and gets
  its line from a later run. A power cut, or a kill as a line is printed, may lose or repeat that
  line.
- A download or a new folder here only fits if it leaves room for twice the record and a few blocks.
  Where not all fit, the smallest go first. A folder that a rename needs is always tried.
- A new file in the store that the free space shows won't fit gets a `skipped` line, and isn't
  fetched. But if its name is in use here or in the record, or it could be a rename, it's fetched to
  compare, as is one that turns out not to fit. Its step then gets a `failed` line, unless room has
  come free, when it's fetched again and gets a second `download` line.

### A run that doesn't finish
- A change that the store refuses with a 4xx, or that meets a new save here, wasn't made. One that
  fails in any other way counts as under way.
- A run that can't write down its progress stops, and exits with 1. A change that it had made by
  then gets a `failed` line that says so, and may still count as under way.
- An upload or a deletion whose run was cut off before reporting it gets no line later.
- The next run may make a conflict copy, or bring back a deleted file, that wasn't strictly needed,
  as when both sides had changed the case of its folder.
- A run that's cut off, or can't finish or undo a step, may leave "foldersync is renaming" or
  "foldersync is removing" in a name. Patterns see the name without those words. It's synced like
  any other, except that an empty folder of the second kind is removed.

### Lists and what's ignored
- A list's name may be in any case. A conflict copy of one is its name followed by nothing but
  ` (conflict …)`, once or more. A computer's name may have brackets, so after a ` from ` in one of
  those, anything counts that ends in `)`.
- The store's list is downloaded unless the record shows it to be the same as a list here, and is
  obeyed even if it doesn't fit. So a run that passes on an edit or a deletion of a list downloads
  the old one, "only to compare".
- `a/**` matches `a` itself, so no exception reaches into it, while `a/*` leaves room for one. A
  letter and its accent are one character, so `cafe*` doesn't match `café`. A link is never a
  folder, so `build/` doesn't ignore a link named `build`.
- Paths that differ only in case are shared too, so a file `Build` beside an ignored `build/` is
  skipped. What's skipped because of something ignored is new once it's no longer skipped.
- A conflict copy on this computer whose name a list ignores, as `*conflict*` does, is made and
  reported, and stays here. But no copy is made that would move something ignored, or give an
  ignored name to a second spelling or to a file in the store. That name is skipped and reported,
  with exit 1, until you rename one.
- A computer only forgets what's ignored in a run that goes ahead. A pattern that it never saw, or
  saw only in runs that stopped at the limit or couldn't look at the store, leaves no trace there.
- A folder that stayed to hold something ignored goes once that's gone. If the other side put a file
  in its place, the file becomes a conflict copy. A new folder in it is an addition.
- The `ignored` lines come before the summary, and tell how the run left things. So they have a
  folder's new spelling, and a new conflict copy that's ignored. A run that prints no summary
  doesn't print them.
