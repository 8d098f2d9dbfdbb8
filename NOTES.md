# Notes

## Open questions
- **Which protocol does the file store speak?** The spec only says HTTP. We chose WebDAV, since
  it's the standard one, and the files stay ordinary files that other programs can open.
- **A share of which files may a run delete?** We count the deletions on both sides together,
  against the number of files in the record of the last sync. If the user chooses no share, it's 50%.

## Rules that must always hold
1. If I changed a file differently on the two sides, I get both versions, byte for byte.
2. An edit of mine always beats a deletion, even a deletion of the folder that the file is in.
3. A run that would delete more than my chosen share of files changes nothing.
4. Nothing that I wrote since the last sync is lost, even if I save it during a run, my other
   computer syncs at the same time, or the run is cut off.
5. After a run that succeeds, both sides are the same, apart from what it told me that it skipped.
6. I'm told of each transfer and every conflict copy.
7. Nothing that the store says can touch a file outside my folder.
