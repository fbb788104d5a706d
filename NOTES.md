# Notes

## Rules that must always hold
1. An order that a sighting contradicts is dropped for good, and no other order is.
2. A file that was never sighted is called passed only if every remaining order says so, and never
   when no order remains.
3. If the copy follows one of the known orders, and I've said rightly what it takes and whether it
   follows links, I'm never told that it has passed a file that it hasn't reached, is still in or died
   in. README.md says which changes to the source can break this.
4. Passed, current, pending and unknown files add up to the total of what's kept.
5. A branch is called finished only when every kept file in it is passed.
6. The time range allows for tiny files ahead: few bytes left never means that little time is left.
7. Watching never disturbs the copy: no file is changed, and no signal is sent.
8. A file that a followed link leads to, or that's below a folder that one leads to, is never current
   or sighted, under any of its names.
9. A left-out file is never counted, current, sighted or passed, and a branch that lacks one is never
   shown without "(part)".
10. Leaving names out never changes how an order ranks the rest.
11. In the list of `--rest`, each current, pending or unknown file is covered by exactly one entry, and
    so is each kept link unless links are followed. No other passed file is covered, and nor is anything
    that the survey left out.
12. With `--rest`, standard output has the list and nothing else.
13. A new file is never a sighting, and never passed. So replacing one file never gets another passed
    before the copy has reached it, but for two [limits in README.md](README.md#sources-that-change): a
    followed link that's replaced or made to lead elsewhere, and a change that shifts `find`'s batches.

## Other rules

### Patterns and paths
- In a pattern or a PATH, several slashes count as one. In a PATH, a name that's `.` is ignored. The
  pattern `./` matches nothing. `?` matches one UTF-8 character, or one byte that's no part of one. A
  line of an `--exclude-from` file may end in CR LF.
- A PATH may itself be a link, even a broken one.
- The warning of a left-out file goes by the file's real path, and by the options alone. So it's given
  for a file that's newer than the survey too, but never for a folder or a file outside the source.
- A link doesn't excuse a file from that warning if the file is left out under the link's name too, or
  if the link isn't followed. With `--exclude 2026-12 --exclude '*.tmp'` and a link to 2026-12, opening
  2026-12/a.tmp gives the warning. So does following a link from the only PATH to a folder on the way.

### The survey
- The survey is taken once, and enters other disks that are mounted below the source. If it takes over
  5 s, it logs how many names it has found.
- Anything but a folder counts as a file, and pipes and devices have 0 bytes. Each name of a hard-linked
  file counts in full in the total, and so does a sparse file.
- A subfolder that can't be listed, or a name that can't be examined, is logged and left out. The
  report warns of it, no branch that holds it is finished, and the exit code is still 0. That goes for
  a PATH too, which isn't refused, and for a folder on the way to one, in which case the survey lacks
  the PATH.
- With `--follows-links`, a loop of links leads nowhere. A link whose target can't be examined is a name
  that can't be examined, or a file if it's left out. So may be one that needs a path of over 4 kB to
  reach its target.
- A followed link is sorted by its own name and inode, is judged new by its own ctime and folder, and is
  never a mounted disk.

### Samples
- Open files are matched by their real paths, so give the source as the process reaches it, and not
  through another mount of the same disk. A file whose real path is over 4 kB is counted, but is never
  sighted. Names that the survey lacks are ignored, and aren't counted in the warning of new files.
- A file that has changed since the tool attached, and is closed too soon to tell how it was opened, is
  taken to have been open for writing.
- A change is whatever moves a file's or folder's ctime, such as `chmod` or a further hard link. If a
  file was sighted before it was found new, that sighting stands.
- A shell's script is one that sh, ash, bash, dash, ksh, mksh or zsh has been seen running. It's never
  current or sighted, even when the copy reaches it. It can be missed for some microseconds while the
  shell starts, and is then taken for any other file.
- The process has ended when all its threads have. The counts then stay as they were last seen, since
  it may have failed.

### Orders
- Files that first appear in the same sample don't contradict each other.
- Under an order by inode, or in a batch that `find` sorts, a mounted disk with no sighting stays unknown,
  and the time range covers both that it's done and that it's ahead. The files after a disk's last
  sighting stay unknown too, and once two disks have had sightings, no file is pending. But under the
  orders that take the paths as given, a disk that's a PATH or is on the way to one has a known place.
- In alphabetical order, ASCII's control characters count as punctuation. Any other character that
  README.md doesn't name sorts by its bytes, as a letter after þ.

### The time range
- If a file of the first sample is read further and isn't new, the time left is worked out from it until
  the first sighting, and the costs are then learned afresh.
- While a current file's offset is 0, the range covers both that it's unstarted and that it's all but
  finished, since some copies never move an offset.
- A file's holes are the bytes that take no room on the disk, which includes what compression saves.
  While the copy is in a file, its holes are taken to come last.
- Where a link is followed, the range covers both that a copy with no movement has stalled and that it's
  among files that can't be sighted. A copy that reads a twice-reached file once is taken to skip hard
  links too.
- The time that a new file is seen open doesn't count toward the costs. The least time left allows for
  20 ms that went unseen on each new file, so with thousands of them it's 0 for a while.

### The report and the list
- A new file that was opened after the last sighting is shown as the position while it's current.
- The report warns after 5 s with no other file or offset, and while a descendant won't show its files.
- Folders with no kept files aren't shown among the branches. That includes one whose files are all
  left out, as cache/ is by `--exclude 'cache/*'`.
- A folder that couldn't be listed is an entry of `--rest` even if the options would leave out some of it,
  since the survey can't tell.
