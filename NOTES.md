# Notes

## Open questions
- **Should the time range also cover a copy that reads a link's target only once?** What's reached
  twice counts twice, but `cp -aL`, and `tar -h` without `--hard-dereference`, store it the second time
  as a hard link. For them the time left is too long while large targets are ahead.
- **Are a file's hard links among "any of its names"?** They're taken to be. So a link such as `latest`,
  to one of 30 hard-linked snapshots, hides the shared files of all 30. /proc does tell those names
  apart, so they could safely be sighted.
- **What if a link leads above a folder that the walk is inside, as one to the source's parent does?**
  It's followed, and the walk then goes through that folder again, since only a link is ever stopped.
  `cp -L` and `find -L` stop at the folder too, so for them the total is too high.

## Rules that must always hold
1. An order that a sighting contradicts is dropped for good, and no other order is.
2. A file that was never seen is called passed only if every remaining order says so, and never
   when no order remains.
3. If the copy follows one of the known orders, and I've said rightly whether it follows links, I'm
   never told that it has passed a file that it hasn't reached, is still in or died in.
4. Passed, current, pending and unknown files add up to the survey's total, with `--follows-links` or
   without.
5. A branch is called finished only when every file in it is passed.
6. The time range allows for tiny files ahead: few bytes left never means that little time is left.
7. Watching never disturbs the copy: no file is changed, and no signal is sent.
8. A file that a followed link leads to, or that's below a folder that one leads to, is never current
   or sighted, under any of its names. It's passed only when every remaining order says so.

## Other rules
- Anything but a folder counts as a file. Pipes, devices and links that aren't followed have 0 bytes.
  Each name of a hard-linked file counts in full in the total, and so does a sparse file.
- A followed link is sorted by its own name and inode, and is never a mounted disk. A loop of links
  leads nowhere. A link whose target can't be examined is a name that can't be examined, and so may be
  one that needs a path of over 4 kB to reach its target.
- For the time range, a file's holes are the bytes that take no room on the disk, which includes what
  compression saves. While the copy is in a file, its holes are taken to come last.
- The survey enters other disks that are mounted below the source, and is taken once. Newer files are
  ignored.
- Under an order by inode, or in a batch that `find` sorts, a disk with no sighting stays unknown, and
  the time range covers both that it's done and that it's ahead. The files after a disk's last sighting
  stay unknown too, and once two disks have had sightings, no file is pending.
- A subfolder that can't be listed, or a name that can't be examined, is logged and left out. The
  report warns of it, no branch that holds it is finished, and the exit code is still 0.
- A file whose real path is over 4 kB is counted, but is never sighted.
- A survey that takes over 5 s logs how many names it has found.
- Open files are matched by their real paths, so give the source as the process reaches it, and not
  through another mount of the same disk. Files that are open for writing are ignored, and so is one
  that has changed since the tool attached and is closed too soon to tell.
- A file that's open in the first sample is current, but is never a sighting, since it may be a script
  or a list of names. If it's read further, the time left is worked out from it until the first
  sighting, and the costs are then learned afresh.
- A script that sh, ash, bash, dash, ksh, mksh or zsh has been seen running is never current or
  sighted, even when the copy reaches it. It can be missed for some microseconds while the shell starts.
- Files that first appear in the same sample don't contradict each other.
- The files that were sighted last stay current until another is, since the copy may have died in one.
- While a current file's offset is 0, the time range covers both that it's unstarted and that it's all
  but finished, since some copies never move an offset.
- Where a link is followed, the time range covers both that a copy with no movement has stalled and
  that it's among files that can't be sighted. A hard-linked file that's reached twice is covered both
  as read twice and as read once, as its other names are.
- The process has ended when all its threads have. The counts then stay as they were last seen, since
  it may have failed.
- The report warns after 5 s with no new file or offset, and while a descendant won't show its files.
- Alphabetical order ignores case and punctuation, as en_US does for ASCII names. Other characters
  sort by their bytes.
- Folders with no files aren't shown among the branches.
