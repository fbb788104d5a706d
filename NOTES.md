# Notes

## Open questions
- **Should a followed link that's replaced hide more than itself?** The one rule for new files can't keep
  rule 13 there. A link to a folder is a branch, so the old files below it can be passed too soon, as
  those of a moved folder can. A link that's pointed elsewhere after the survey gets its new target
  sighted out of turn. README.md gives both as limits.
- **Is rule 13 needed for `find` in a folder of over 10,000 names?** If a replacement moves a name in the
  listing, or its temporary name is counted, the survey's batches can differ from find's. README.md gives
  that as a limit.

## Rules that must always hold
1. An order that a sighting contradicts is dropped for good, and no other order is.
2. A file that was never seen is called passed only if every remaining order says so, and never
   when no order remains.
3. If the copy follows one of the known orders, and I've said rightly what it takes and whether it
   follows links, I'm never told that it has passed a file that it hasn't reached, is still in or died
   in. README.md says which changes to the source can break this.
4. Passed, current, pending and unknown files add up to the total of what's kept, with
   `--follows-links` or without.
5. A branch is called finished only when every kept file in it is passed.
6. The time range allows for tiny files ahead: few bytes left never means that little time is left.
7. Watching never disturbs the copy: no file is changed, and no signal is sent.
8. A file that a followed link leads to, or that's below a folder that one leads to, is never current
   or sighted, under any of its names. It's passed only when every remaining order says so.
9. A left-out file is never counted, current, sighted or passed, and a branch that lacks one is never
   shown without "(part)".
10. Leaving names out never changes how an order ranks the rest.
11. In the list of `--rest`, each current, pending or unknown file is covered by exactly one entry, and
    so is each kept link unless links are followed. No other passed file is covered, and nor is anything
    that the survey left out.
12. With `--rest`, standard output has the list and nothing else.
13. A new file is never a sighting, and never passed. So replacing one file never gets another passed
    before the copy has reached it.

## Other rules
- In a pattern or a PATH, several slashes count as one. In a PATH, a name that's `.` is ignored. The
  pattern `./` matches nothing. `?` matches one UTF-8 character, or one byte that's no part of one.
- A line of an `--exclude-from` file may end in CR LF, and its spaces are part of the pattern.
- A PATH may itself be a link, even a broken one. One that can't be examined isn't refused, and is
  warned of like any such name. So is a folder on the way that can't be listed, and the survey then
  lacks the PATH.
- A left-out link whose target can't be examined counts as a file.
- The warning of a left-out file goes by the file's real path, and by the options alone. So it's given
  for a file that's newer than the survey too, but never for a folder or a file outside the source.
- A kept link doesn't excuse a file that's left out under the link's name too. With
  `--exclude 2026-12 --exclude '*.tmp'` and a link to 2026-12, opening 2026-12/a.tmp gives the warning.
- A link from a PATH to a folder on the way is followed when there are two or more PATHs, since
  `cp -L P/a P/z` follows one from a/ to P and reads z/ early. With one PATH it stays a file of 0 bytes,
  and a copy that follows it gets the warning.
- Under the orders that take the paths as given, a mounted disk that's a PATH or is on the way to one
  has a known place.
- Anything but a folder counts as a file. Pipes, devices and links that aren't followed have 0 bytes.
  Each name of a hard-linked file counts in full in the total, and so does a sparse file.
- A followed link is sorted by its own name and inode, and is never a mounted disk. A loop of links
  leads nowhere. A link whose target can't be examined is a name that can't be examined, and so may be
  one that needs a path of over 4 kB to reach its target.
- For the time range, a file's holes are the bytes that take no room on the disk, which includes what
  compression saves. While the copy is in a file, its holes are taken to come last.
- The survey enters other disks that are mounted below the source, and is taken once. Names that it
  lacks are ignored, and aren't counted in the warning of new files.
- A change is whatever moves a file's or folder's ctime, such as `chmod` or a further hard link. A
  followed link goes by its own ctime and folder. A file that's found new stays so, and if it was
  sighted before then, that sighting stands.
- A new file that was opened after the last sighting is shown as the position while it's current.
  The time that it's seen open doesn't count toward the costs. The least time left allows for 20 ms
  that went unseen on each new file, so with thousands of them it's 0 for a while.
- Under an order by inode, or in a batch that `find` sorts, a disk with no sighting stays unknown, and
  the time range covers both that it's done and that it's ahead. The files after a disk's last sighting
  stay unknown too, and once two disks have had sightings, no file is pending.
- A subfolder that can't be listed, or a name that can't be examined, is logged and left out. The
  report warns of it, no branch that holds it is finished, and the exit code is still 0.
- A file whose real path is over 4 kB is counted, but is never sighted.
- A survey that takes over 5 s logs how many names it has found.
- Open files are matched by their real paths, so give the source as the process reaches it, and not
  through another mount of the same disk. Files that are open for writing are ignored, and so is one
  that has changed since the tool attached and is closed too soon to tell.
- A file that's open in the first sample is current, but is never a sighting, since it may be a script
  or a list of names. If it's read further and isn't new, the time left is worked out from it until the
  first sighting, and the costs are then learned afresh.
- A script that sh, ash, bash, dash, ksh, mksh or zsh has been seen running is never current or
  sighted, even when the copy reaches it. It can be missed for some microseconds while the shell starts,
  and is then taken for any other file.
- Files that first appear in the same sample don't contradict each other.
- The files that were sighted last stay current until another is, since the copy may have died in one.
- While a current file's offset is 0, the time range covers both that it's unstarted and that it's all
  but finished, since some copies never move an offset.
- Where a link is followed, the time range covers both that a copy with no movement has stalled and
  that it's among files that can't be sighted. A file that's reached twice is covered both as read each
  time and as read only the first time. A copy that reads it once is taken to skip hard links too.
- The process has ended when all its threads have. The counts then stay as they were last seen, since
  it may have failed.
- The report warns after 5 s with no new file or offset, and while a descendant won't show its files.
- In alphabetical order, ASCII's control characters count as punctuation. Any other character that
  README.md doesn't name sorts by its bytes, as a letter after þ.
- Folders with no kept files aren't shown among the branches. That includes one whose files are all
  left out, as cache/ is by `--exclude 'cache/*'`, and the branches above it are marked "(part)".
- A folder that couldn't be listed is an entry of `--rest` even if the options would leave out some of it,
  since the survey can't tell.
