# copywatch

Shows the progress of a copy that's already running and prints nothing, such as `cp -a`, `tar` or a
restore script. It's for Linux, and has to run as the copy's user or as root.

    stet build    # writes tmp/main, which you can install as copywatch

    cp -a /usr/share /tmp/restored &
    tmp/main $! /usr/share

```
cp (3813) in /backup: 1,000,000 files, 449.8 MB
████▒···································  11% of files passed
110,412 passed, 1 current, 889,587 pending, 0 unknown

Now        etc/d94/f755.dat (90 B)
Time left  50 s to 107 s
Costs      per file up to 83 µs, per MB up to 183 ms
Orders     4 of 25 left after 428 sightings
           by inode, depth first
           by inode, files before folders
           by inode, folders before files; …

  ✓ finished home/
  ▶ current  etc/  10,412 of 100,000 files passed
    ✓ finished d10/ d14/ d39/ d41/ d44/ d5/ d69/ d80/ d81/ d87/
    ▶ current  d94/  412 of 1,000 files passed
    · pending  d0/ d1/ d11/ d12/ d13/ d15/ d16/ d17/ and 81 more
  · pending  Archive/ mail/ opt/ photos/ projects/ srv/ var/ video/
```

The report is redrawn each second until the process ends. In a pipe or a file, each report follows the
last. `--every 30s` sets the interval, and `--for 10s` stops early. The exit code is 2 if an option is
wrong or the process or the folder can't be watched, 1 if watching or printing fails, and otherwise 0.

## Finishing a copy that died
With `--rest`, the reports go to standard error. After the last one, when the process has ended or
`--for` has run out, standard output gets a list of what that report doesn't call passed, and of links.
Attach while the copy is still running, and keep the list outside the source.

    cp -a /backup /restored &    # makes /restored
    tmp/main $! /backup --rest > /tmp/rest

    # If cp died:
    tar -C /backup --null -T /tmp/rest -cf - | tar -C /restored -xpf -

**The result may still lack files,** so compare it with the source, as by `diff -r`, before you rely on it:
- **Files just before the last one seen may have been read but never written.** They're passed, and so
  aren't listed, though they may have been in a buffer or a pipe when the copy died.
- **What was added or changed since the copy began may be missed,** even if that was before the survey.
  Only a file that's found to be [new](#sources-that-change) is sure to be covered.
- A name that couldn't be examined, which the report warns of, is copied only if it's below a listed folder.
- **Some names can get whole folders passed too soon,** if a shell sorted them, as in
  `cp -a source/* target`. The alphabetical order is bash's under en_US.UTF-8 with glibc 2.36, for names of
  printable ASCII and the letters À to ÿ. It may differ for other characters, and for names that are alike
  but for both punctuation and case or accents, such as `Disk_1` and `disk1`. So may another locale's.
- A folder that has a passed file or anything left out isn't listed, so tar doesn't restore its owner,
  mode or times. If it has something left out and nothing kept, it won't be made.

Each entry is a path relative to the source, in its exact bytes, followed by a NUL. A folder with no
passed file and nothing left out at any depth, even one that's empty or couldn't be listed, is one entry,
which ends in `/` and stands for all that's below it. Each other current, pending or unknown file is an
entry. Without `--follows-links`, so is each other symbolic link, even a passed one, since a killed tar
leaves empty files in place of links. The source itself is never an entry. Entries are sorted by their
bytes, with the final `/`.

If watching fails or is interrupted, there's no list. A copy that finished still leaves one, since
the file that it was last seen in is never passed.

With `--follows-links`, give the first tar `-h`.

## Sources that change
A file that's saved again by a rename may not be where the copy expects it, so its turn can't be known. A
file is therefore *new* if it and its folder have both changed since the watched process began, even if
its date was put back. That's judged at the survey, and again whenever it's seen open.

A new file is never a sighting, and never passed. It's current as any open file is, and otherwise unknown.
The time range covers both that it's done and that it's ahead, and the report warns, as in "2 files are
newer than the process, and won't be passed".

- **If a script made the source, watch its copy instead,** since all that the script made is new. So is what
  was made in the last 30 ms before the watched process began.
- **A moved folder can still mislead,** and get files passed too soon. So can a followed link that's made to
  lead elsewhere, and a change to a folder of over 10,000 names that shifts `find`'s batches.
- **Other changes may be missed from when the copy began,** and not only from the survey. A file that's
  rewritten in place may be passed, and so may one that's replaced after the survey and never seen open.
- It goes by the disk's times of change. If they're coarse, as on FAT, or come from a clock that's behind,
  a file that was replaced soon after the process began may be taken for an old one.

## Copies that take part of the source
Say what the copy leaves out, since the tool can't see that for itself. Otherwise the time left is too
long, and folders that were never copied are called finished. Each option can be repeated.

    tar -cf backup.tar --exclude=cache --exclude='*.tmp' /home &
    tmp/main $! /home --exclude cache --exclude '*.tmp'

    tar -C /backup -cf part.tar mail/cur docs &
    tmp/main $! /backup --only mail/cur --only docs

    cp -a /backup/video /backup/mail/cur /restored &
    tmp/main $! /backup --only video --only mail/cur

- `--exclude PATTERN` leaves out each file or folder that matches, with all below it. A pattern matches
  the last whole names of a path below the source, or the whole path if it begins with `/` or `./`. A
  final `/` matches only folders. `*` matches any characters and `?` one, leading dots included, but
  never `/`. Case matters. A pattern is refused if it's empty, only slashes, or has `[`, `\` or `**`.
- `--exclude-from FILE` gives a pattern on each line. Empty lines, and those that begin with `#`, are
  skipped.
- `--only PATH` names a file or folder below the source, relative to it. All that isn't such a path,
  inside one or on the way to one is left out, and exclusion wins over it. Give the paths in the
  copy's order. A PATH is refused if it's missing, absolute or the source itself, has `..`, passes
  through a link, or is equal to or inside another.

What's left out is in no total, count, time or branch line, and a left-out folder is never listed. A
row such as `Left out   3 folders, 500 files` counts it, apart from what's inside those folders. A
branch with anything left out, at any depth, is shown as `docs/ (part)`, and is finished when the rest
is passed.

If a left-out file is seen open, that report and each later one warns "the copy opened docs/f1.tmp,
which is left out". The options then probably don't match the copy's. Files of the first sample, a
shell's script and files that are being written give no warning.

**GNU tar's patterns differ,** so they may need rewriting:

| | `tar --exclude` | Here |
|-|-|-|
| `*` and `?` | match `/` too, so `a*.o` leaves out a/b/c.o | stay within one name |
| The path that's matched | begins as tar was given it, so `home/cache` fits `tar … home` | is below the source, so write `/cache` |
| A leading `/` or `./` | fits only if tar's own path begins so | is the top of the source |
| A final `/` | matches nothing | matches only folders |
| `[oa]`, `\` and `**` | are accepted | are refused, so write `*.o` and `*.a` |
| A file of patterns | has no comments, and loses spaces at a line's end | skips `#` lines, and keeps spaces |

## Copies that follow links
Give `--follows-links` if the copy follows the symbolic links in the source, as `tar -h`, `cp -L`,
`rsync -L`, `find -L` and a script that opens every name do. The tool can't see that for itself. Leave
it out for a copy that keeps links as links, such as `cp -a` or plain `tar`.

Without the option no link is followed, and each is a file of 0 bytes. If the copy does follow one, it
seems to be at the link's target. Branches that it hasn't begun can then be called finished, the time
left is too short, and soon no order fits.

With the option:
- A link to a folder is a branch under the link's name, and a link to a file is a file of the target's
  size, whether the target is inside the source or outside. What's reached twice counts twice in the
  totals. The time range covers both a copy that reads it twice and one that reads it once, as plain
  `tar -h` and `cp -aL` do.
- A link that leads nowhere, or to a folder that the walk is already inside, stays a file of 0 bytes.
  With two or more `--only`, the walk begins at each path, and isn't inside the folders on the way.
- Patterns go by a link's own path, and a link that would be followed to a folder counts as a folder.
  A left-out link isn't followed. A kept link to something left out is followed as usual, and the files
  that are kept by way of it give no warning.
- A file that a followed link leads to, or that's below a folder that one leads to, is never current
  or sighted under any of its names, hard links included. It's passed only when every remaining order
  says so.
- So **the counts stand still while the copy is among such files,** and the report may warn that it
  has seen no movement. They catch up at the next sighting. If such files come last, they're never
  called passed.

## Limits
- **A list or a settings file in the source can mislead the counts,** if it's opened after you attach,
  as by `tar -T source/names`. It looks like a file that's being copied, so the counts may jump ahead,
  and then no order fits. The way out is to attach again, once the copy is under way.
- **So can a copy that doesn't go once through the files in a known order.** Branches may be called
  finished too soon, until no order fits. After that, only files that were seen count as passed, and
  there's no time. That can happen with:
  - any order that isn't listed below, such as folders in reverse
  - a bind mount from the same disk, which `cp` and `find` may reach sooner or later than expected
  - several workers at once, where all that's behind the farthest one counts as passed
  - a second pass, such as a check after the copy
  - a copy that goes round a link to a folder that it's already inside, as `tar -h` does
- **A script that starts a program for each tiny file may go unsighted,** since each file is open for
  only some microseconds. The counts then stay unknown.
- **There's no option to say whether the copy skips holes, hard links or what it reaches twice.** The
  time range covers both, so with 30 hard-linked snapshots ahead, its ends are over 30 times apart.
- **A followed link hides its target's hard links too.** So a link such as `latest`, to one of 30
  hard-linked snapshots, keeps the shared files of all 30 from being sighted.
- **A link above the walk, such as to the source's parent, is followed,** and the folders that the walk
  was inside are counted again. `cp -L` and `find -L` stop at those, so for them the total is too high.

## How it works
It surveys the source folder, and then looks in /proc every 10 ms for files that the process or its
descendants have open. A newly opened file is a *sighting*, unless the first sample had it, it's a
shell's script, it's new or left out, or a followed link leads to it. It tests 25 or 29 walking orders
against these:

- Each folder is sorted as listed (`tar`), by inode (`cp`), by name, by path or alphabetically, and
  walked depth first, files before folders, folders before files or level by level.
- Four more have a top level that the shell sorted, as in `cp -a source/* target`.
- The 25th is "as find lists, depth first". It takes each folder's names as they're listed, in batches
  of 100,000, and sorts a batch by inode if it has over 10,000. A subfolder is one name, and left-out
  names count too.
- With two or more `--only`, four more take the paths as given, and walk each depth first: as listed,
  by inode, by name, or as find lists.
- A disk that's mounted below the source hides the inode that `cp` or `find` sorts it by. So an order
  that sorts it by inode doesn't compare its files with any others.

| A file is | If |
|-|-|
| current | it was open when any file was last seen open, or it was the last to be sighted |
| passed | it isn't new, and it was sighted earlier or every remaining order puts it before a sighted file |
| pending | it isn't new, and every remaining order puts it after all the sighted files |
| unknown | it's new, the orders disagree or can't tell, none remains, or nothing has been sighted yet |

"Passed" means that the copy has moved beyond the file, and not that it was copied correctly.

Under each remaining order it fits a cost per file and a cost per byte, and the time range covers all
those orders. If it has only seen large files, it can't tell what a tiny one costs, so the range is
wide until some have gone by. It's also wide while sparse or hard-linked files are ahead, since it
covers both a copy that reads them in full and one that skips the holes and the further names.

With a warm cache, a million files take about 4 s and 170 MB to survey, or twice that if they're all
in one folder. Following a million links takes about 11 s. Each pattern with a wildcard in its last
name adds about 30 ms for a million files, and the others cost next to nothing. A list of a million
entries takes about 1 s.

## What's checked
The proofs start from what the tool has gathered: the survey, the samples of open files, and the
sequence that each order puts the files in. That these match the real disk and the real copy is only
tested, and so is how the answers are printed. A file's path is proved never to be taken for a file of
another name, but that each kept file is recognized by its path, and no left-out one, is only tested.

**Proved:**
- **No file is passed too soon, if the copy keeps to one of the orders.** That order is never dropped,
  and only files before the one that the copy is in, or died in, are passed, however many files the
  samples miss. Three things limit this:
  - The copy has to match the order exactly, which a shell's may not for the names that are warned of
    above. Only a replaced file may come at any turn, and it can be passed too soon itself if it's never
    found new.
  - The process mustn't open a file out of turn, unless that file is in the first sample, is found new
    by the survey or that sample, is left out, or is one that a followed link leads to. The limits above
    can break this, and so can leaving out `--follows-links`.
  - A file that the copy skips, or fails to write, is passed all the same.
- An order is dropped exactly when it puts a newly sighted file before one that was sighted earlier,
  and it never comes back.
- A file that was never sighted is passed only if every remaining order agrees, and never when none
  remains.
- Once the survey or a sample has found a file new, it's never sighted, passed or pending. Telling
  whether a file is new is only tested.
- A file that a followed link leads to is never current or sighted. It's passed exactly when it isn't
  new, an order remains and every remaining one puts it before a sighted file.
- Any other kept file is current while a sample has it open, and so are those that were sighted last.
  It's sighted exactly when a sample has it open, it isn't new or current already, and the first sample
  didn't have it.
- Passed, current, pending and unknown files add up to the total of what's kept.
- A branch is finished exactly when every surveyed file in it, at any depth, is passed, and nothing in
  it was unreadable.
- If a branch is a "(part)", so is each above it. Finding what a branch lacks is only tested.
- The first left-out file that a sample has open is noted for the warning, unless the first sample had
  it too, and the note never changes. Telling whether a file is left out is only tested.
- The entries that are worked out for `--rest` are sorted, and cover each current, pending or unknown
  file exactly once. So they do each file that the survey marked as a link, and no other passed file.
  That the right files are marked, that the entries are all printed with the right paths, which folders
  are entries, and that none takes in what's left out, is only tested.
- While it watches with `--rest`, standard output gets nothing but the list, at most once, and no
  report follows it. That the list does come, and only when it should, is only tested.

**Only tested:**
- That the survey holds what's on the disk, including which folders are mounts and what's unreadable.
- That the survey lacks just what the options leave out, and counts it. Patterns and generated sources
  are compared with plain models, and test/part.py watches a real `tar`.
- Following links, and finding the files that they lead to. Generated sources are compared with a plain
  model, and test/links.py watches a real `tar -h`.
- The sequence that each order puts the files in, and which files it leaves uncompared. These are
  compared with plain models, and test/find.py watches a real `find`, if the disk is ext4.
  test/alphabet.py compares the alphabetical order with a real bash's on some 700 names, if the machine has
  glibc 2.36.
- Which files are new, and when the process began. Simulated copies come to a replaced file at any turn,
  and test/finish.py replaces one under a real `cp -a`. slow/large_index.sh does so with a file of 1 GB.
- Reading /proc, which includes leaving out a shell's script and files that are being written.
  test/restore_scripts.py runs real scripts that keep themselves, a list of names or a log in the source,
  and test/finish.py a real `cp -a` whose target is there.
- That a file stops being current once the copy has moved on, and which one is shown as the position.
- The costs and the time range. The range is an estimate, tested on simulated copies of generated
  trees at a steady speed. test/time_left.py checks it loosely against a real `tar`.
- The bytes of the `--rest` list, which are compared with a plain model that goes by paths. test/rest.py
  kills a real `tar`, and hands the list to another. test/finish.py checks the links after a killed
  `tar | tar`.
- The display, including "(part)" and the warnings. Its branch lines are compared with a plain model
  that goes by paths. test/copies.py checks the counts, and the finished, current and pending lines at
  every level, against real runs of `cp`, `tar` and Python's `os.walk`. slow/million.sh does so for the
  first two with a million files.

**Checked when it's built:** the program has no way to change a file, signal or start a process, or
use the network.
