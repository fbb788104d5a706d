# copywatch

copywatch shows how far a copy of a folder tree has got, and how long it has left. It's for a copy that's
already running and prints nothing, such as `cp -a`, `tar` or a restore script. If the copy dies, it can
also list what's still to be copied. It runs on Linux, and only ever looks: it changes no file, and never
stops the copy.

## How it works
You give it the copy's process id and its source folder. It first takes a *survey*, which is a list of all
the files below that folder, with their sizes. Then it takes a *sample* every 10 ms, by looking in /proc for
the files that the process and its descendants have open for reading.

When a sample finds that a surveyed file has just been opened, that's a *sighting*. Most files come and go
between two samples, and are never sighted. But a copy walks the tree in some *order*, such as by name, and
the tool knows [the usual ones](#the-known-orders). It drops each order that a sighting contradicts, and
works out from those that remain where the other files stand. So each file is in one of four counts:

| A file is | If |
|-|-|
| current | It was open when any file was last seen open, or it was the last to be sighted. |
| passed | It was sighted earlier, or every remaining order puts it before a sighted file. |
| pending | Every remaining order puts it after all the sighted files. |
| unknown | The orders disagree or can't tell, none remains, or nothing has been sighted yet. |

"Passed" means that the copy has moved beyond the file, and not that it was copied correctly.

Some open files say nothing of the order, and so are never sightings. Those are the files of the first
sample, which may have been open for hours, and a shell's script. So are files that are
[new](#sources-that-change), [left out](#copies-that-take-part-of-the-source) or
[reached by a followed link](#copies-that-follow-links), which have rules of their own.

## Watching a copy
Build the program in this folder. That writes tmp/main, which you can install as `copywatch`.

    stet build

Run it as the copy's user, or as root. This example makes 200,000 small files, starts to copy them, and
watches that copy. It takes about 2 GB of /tmp, until you remove /tmp/demo.

    for folder in docs mail/cur mail/sent photos; do
      mkdir -p /tmp/demo/backup/$folder
      head -c 50MB /dev/zero | split -b 1kB -a 5 -d - /tmp/demo/backup/$folder/f
    done
    sleep 1

    cp -a /tmp/demo/backup /tmp/demo/restored &
    tmp/main $! /tmp/demo/backup

It prints a report like this one, though the numbers and the order of the folders vary from run to run.

```
cp (8609) in /tmp/demo/backup: 200,000 files, 200.0 MB
██████████████████████████▒▒▒▒▒▒▒▒▒▒▒···  66% of files passed
132,204 passed, 1 current, 17,795 pending, 50,000 unknown

Now        mail/sent/f36392 (1.0 kB)
Time left  up to 2 s
Costs      per file up to 18 µs, per MB up to 18 ms
Orders     6 of 25 left after 159 sightings
           by inode, depth first
           by inode, files before folders
           by inode, folders before files; …

  ✓ finished docs/
  ▶ current  mail/  82,204 of 100,000 files passed
    ✓ finished cur/
    ▶ current  sent/  32,204 of 50,000 files passed
  ? unknown  photos/
```

The first line has the survey's totals, and the last lines show its folders, or *branches*. A branch is
finished when all its files are passed. Here photos/ is unknown, since the six remaining orders disagree on
whether it comes before mail/.

Under each remaining order, the tool learns a cost per file and a cost per byte, and the time left is a
range that covers all those orders. If it has only seen large files, it can't tell what a tiny one costs, so
the range is wide until some have gone by.

The report is redrawn each second until the process ends. In a pipe or a file, each report follows the
last. `--every 30s` sets the interval, and `--for 10s` stops early. The exit code is 2 if an option is
wrong or the process or the folder can't be watched, 1 if watching or printing fails, and otherwise 0.

## Finishing a copy that died
With `--rest`, the reports go to standard error. After the last one, when the process has ended or
`--for` has run out, standard output gets a list of what that report doesn't call passed, and of links.
Attach while the copy is still running, and keep the list outside the source.

    cp -a /tmp/demo/backup /tmp/demo/second &
    tmp/main $! /tmp/demo/backup --rest > /tmp/demo/rest

    # If cp died:
    tar -C /tmp/demo/backup --null -T /tmp/demo/rest -cf - | tar -C /tmp/demo/second -xpf -

**The result may still lack files,** so compare it with the source, as by `diff -r`, before you rely on it.
Whatever is passed too soon is missing from the list, so the [limits](#limits) and those for
[sources that change](#sources-that-change) apply here, as well as these:
- **Files just before the last one seen may have been read but never written.** They're passed, though they
  were still in a buffer or a pipe when the copy died. A pipe, as in `tar | tar`, can lose hundreds of small
  files.
- **Files that the copy skips, or whose writes fail, are passed all the same,** as when `cp` goes on with a
  full disk. If one of several workers dies, its whole batch can be passed too.
- **Opening a settings file in the source can all but empty the list,** if the copy dies while the counts
  are misled by it.
- **Dotfiles that `cp -a source/* target` skips can be passed,** unless you give `--exclude '/.*'`.
- **Some names can get whole folders passed too soon,** if a shell sorted them, as in that same command. The
  alphabetical order is bash's under en_US.UTF-8 with glibc 2.36, for names of printable ASCII and the
  letters À to ÿ. It may differ for other characters, and for names that are alike but for both punctuation
  and case or accents, such as `Disk_1` and `disk1`. So may another locale's.
- A name that couldn't be examined, which the report warns of, is copied only if it's below a listed folder.
- A folder that has a passed file or anything left out isn't listed, so tar doesn't restore its owner,
  mode or times. If it has something left out and nothing kept, it won't be made.
- **The tar command loses extended attributes, holes, and hard links to passed files.** `diff -r` doesn't
  show that.
- If you gave `--follows-links`, give the first tar `-h`. But **`tar -h` goes round a link that `cp -L` stops
  at,** such as one to `..`, and may nest its folders until it fails.

Each entry is a path relative to the source, in its exact bytes, followed by a NUL. A folder with no
passed file and nothing left out at any depth, even one that's empty or couldn't be listed, is one entry,
which ends in `/` and stands for all that's below it. Each other current, pending or unknown file is an
entry. Without `--follows-links`, so is each other symbolic link, even a passed one, since a killed tar
leaves empty files in place of links. The source itself is never an entry. Entries are sorted by their
bytes, with the final `/`.

If watching fails or is interrupted, there's no list. A copy that finished still leaves one, since
the file that it was last seen in is never passed.

## Sources that change
A file that's saved again by a rename may not be where the copy expects it, so its turn can't be known. A
file is therefore *new* if it and its folder have both changed since the watched process began, even if
its date was put back. That's judged at the survey, and again whenever it's seen open.

A file that's found new stays so, and is never passed or pending. It's current as any open file is, and
otherwise unknown. The time range covers both that it's done and that it's ahead, and the report warns, as
in "2 files are newer than the process, and won't be passed".

- **If a script made the source, watch its copy instead,** since all that the script made is new. So is what
  was made in the last 30 ms before the watched process began.
- **Some changes can still get other files passed too soon.** One is a moved folder. Another is a followed
  link that's replaced, or made to lead elsewhere. The third is a change to a folder of over 10,000 names
  that shifts `find`'s batches.
- **What was added or changed since the copy began may be missed,** even if that was before the survey. Only
  a file that's found new is sure to be in the list of `--rest`. One that's rewritten in place may be passed,
  and so may one that's replaced after the survey and never seen open.
- The tool goes by the disk's times of change. If they're coarse, as on FAT, or come from a clock that's
  behind, a file that was replaced soon after the process began may be taken for an old one.

## Copies that take part of the source
Say what the copy leaves out, since the tool can't see that for itself. Otherwise the time left is too
long, and folders that were never copied are called finished. Each option can be repeated.

    tar -cf backup.tar --exclude=cache --exclude='*.tmp' /home &
    tmp/main $! /home --exclude cache --exclude '*.tmp'

    tar -C /backup -cf part.tar mail/cur docs &
    tmp/main $! /backup --only mail/cur --only docs

    cp -a /backup/video /backup/mail/cur /restored &
    tmp/main $! /backup --only video --only mail/cur

- `--exclude PATTERN` leaves out each file or folder that matches, with all below it. A pattern matches
  the last whole names of a path below the source, or the whole path if it begins with `/` or `./`. A
  final `/` matches only folders. `*` matches any characters and `?` one, leading dots included, but
  never `/`. Case matters. A pattern is refused if it's empty, only slashes, or has `[`, `\` or `**`.
- `--exclude-from FILE` gives a pattern on each line. Empty lines, and those that begin with `#`, are
  skipped.
- `--only PATH` names a file or folder below the source, relative to it. All that isn't such a path,
  inside one or on the way to one is left out, and exclusion wins over it. Give the paths in the
  copy's order. A PATH is refused if it's missing, absolute or the source itself, has `..`, passes
  through a link, or is equal to or inside another.

What these options don't leave out is *kept*. What's left out is in no total, count, time or branch line,
and a left-out folder is never listed. A row such as `Left out   3 folders, 500 files` counts it, apart from
what's inside those folders. A branch with anything left out, at any depth, is shown as `docs/ (part)`, and
is finished when the rest is passed.

If a left-out file is seen open, that report and each later one warns "the copy opened docs/f1.tmp,
which is left out". The options then probably don't match the copy's. Files of the first sample, a
shell's script and files that are being written give no warning.

**GNU tar's patterns differ,** so they may need rewriting:

| | `tar --exclude` | Here |
|-|-|-|
| `*` and `?` | match `/` too, so `a*.o` leaves out a/b/c.o | stay within one name |
| The path that's matched | begins as tar was given it, so `home/cache` fits `tar … home` | is below the source, so write `/cache` |
| A leading `/` or `./` | fits only if tar's own path begins so | is the top of the source |
| A final `/` | matches nothing | matches only folders |
| `[oa]`, `\` and `**` | are accepted | are refused, so write `*.o` and `*.a` |
| A file of patterns | has no comments, and loses spaces at a line's end | skips `#` lines, and keeps spaces |

## Copies that follow links
Give `--follows-links` if the copy follows the symbolic links in the source, as `tar -h`, `cp -L`,
`rsync -L`, `find -L` and a script that opens every name do. The tool can't see that for itself. Leave
it out for a copy that keeps links as links, such as `cp -a` or plain `tar`.

Without the option no link is followed, and each is a file of 0 bytes. If the copy does follow one, it
seems to be at the link's target. Branches that it hasn't begun can then be called finished, the time
left is too short, and soon no order fits.

With the option:
- A link to a folder is a branch under the link's name, and a link to a file is a file of the target's
  size, whether the target is inside the source or outside. What's reached twice counts twice in the totals.
- A link that leads nowhere, or to a folder that the walk is already inside, stays a file of 0 bytes.
  With two or more `--only`, the walk begins at each path, and isn't inside the folders on the way.
- Patterns go by a link's own path, and a link that would be followed to a folder counts as a folder.
  A left-out link isn't followed. A kept link to something left out is followed as usual, and the files
  that are kept by way of it give no warning.
- A file that a followed link leads to, or that's below a folder that one leads to, is never current
  or sighted under any of its names. It's passed only when every remaining order says so.
- So **the counts stand still while the copy is among such files,** and the report may warn that it
  has seen no movement. They catch up at the next sighting. If such files come last, they're never
  called passed.
- **A followed link hides its target's hard links too.** So a link such as `latest`, to one of 30
  hard-linked snapshots, keeps the shared files of all 30 from being sighted.
- **A link above the walk, such as to the source's parent, is followed,** and the folders that the walk
  was inside are counted again. `cp -L` and `find -L` stop at those, so for them the total is too high.

## The known orders
The tool tests 25 orders against the sightings, and four more if it's given several paths.
- Each folder is sorted as listed (`tar`), by inode (`cp`), by name, by path or alphabetically, and
  walked depth first, files before folders, folders before files or level by level.
- Four more have a top level that the shell sorted, as in `cp -a source/* target`.
- The 25th is "as find lists, depth first". It takes each folder's names as they're listed, in batches
  of 100,000, and sorts a batch by inode if it has over 10,000. A subfolder is one name, and left-out
  names count too.
- With two or more `--only`, the other four take the paths as given, and walk each depth first: as listed,
  by inode, by name, or as find lists.
- A disk that's mounted below the source hides the inode that `cp` or `find` sorts it by. So an order
  that sorts it by inode doesn't compare its files with any others.

## Limits
- **A list or a settings file in the source can mislead the counts,** if it's opened after you attach,
  as by `tar -T source/names`. It looks like a file that's being copied, so the counts may jump ahead,
  and then no order fits. The way out is to attach again, once the copy is under way.
- **So can a copy that doesn't go once through the files in a known order.** Branches may be called
  finished too soon, until no order fits. After that, only files that were seen count as passed, and
  there's no time. That can happen with:
  - any order that isn't listed above, such as folders in reverse
  - a bind mount from the same disk, which `cp` and `find` may reach sooner or later than expected
  - several workers at once, where all that's behind the farthest one counts as passed
  - a second pass, such as a check after the copy
  - a copy that goes round a link to a folder that it's already inside, as `tar -h` does
- **A script that starts a program for each tiny file may go unsighted,** since each file is open for
  only some microseconds. The counts then stay unknown.
- **There's no option to say whether the copy skips holes, hard links or what it reaches twice.** Plain
  `tar -h` and `cp -aL`, for instance, read a twice-reached file only once. The time range covers both a
  copy that skips them and one that reads them in full, so it's wide while such files are ahead. With 30
  hard-linked snapshots ahead, its ends are over 30 times apart.
- **`cp -a` looks stuck on hard-linked snapshots,** since it opens a file only under its first name. The
  counts then stand still, the time left grows, and the report warns that it has seen no movement.
- **Folders take no time in the range.** So it's too short while many empty folders are ahead.

## Speed
With a warm cache, a million files take about 4 s and 170 MB to survey, or twice that if they're all
in one folder. Following a million links takes about 11 s. Each pattern with a wildcard in its last
name adds about 30 ms for a million files, and the others cost next to nothing. A list of a million
entries takes about 1 s.

## What's proved, and what's only tested
`stet prove --thorough` checks the proofs, and `stet test --thorough --scripts` runs the tests. The scripts in
slow/ are run by hand.

The proofs start from what the tool has gathered: the survey, the samples of open files, and the
sequence that each order puts the files in. That these match the real disk and the real copy is only
tested, and so is how the answers are printed. A file's path is proved never to be taken for a file of
another name, but that each kept file is recognized by its path, and no left-out one, is only tested.

**These rules are proved:**
- **No file is passed too soon, if the copy keeps to one of the orders.** That order is never dropped,
  and only files before the one that the copy is in, or died in, are passed, however many files the
  samples miss. It rests on two conditions, which the warnings and limits above can break:
  - The copy matches the order exactly. Only a replaced file may come at any turn, and that file itself is
    covered only once it's found new.
  - The process opens no file out of turn, unless that file is in the first sample, is found new by the
    survey or by the sample that has it, is left out, or is one that a followed link leads to.
- An order is dropped exactly when it puts a newly sighted file before one that was sighted earlier,
  and it never comes back.
- A file that was never sighted is passed only if every remaining order agrees, and never when none
  remains.
- Once the survey or a sample has found a file new, it's never sighted, passed or pending. Telling
  whether a file is new is only tested.
- A file that a followed link leads to is never current or sighted. It's passed exactly when it isn't
  new, an order remains and every remaining one puts it before a sighted file.
- Any other kept file is current while a sample has it open, and so are those that were sighted last.
  It's sighted exactly when a sample has it open, it isn't new or current already, and the first sample
  didn't have it.
- Passed, current, pending and unknown files add up to the total of what's kept.
- A branch is finished exactly when every surveyed file in it, at any depth, is passed, and nothing in
  it was unreadable.
- If a branch is a "(part)", so is each above it. Finding what a branch lacks is only tested.
- The first left-out file that a sample has open is noted for the warning, unless the first sample had
  it too, and the note never changes. Telling whether a file is left out is only tested.
- The entries that are worked out for `--rest` are sorted, and cover each current, pending or unknown
  file exactly once. So they do each file that the survey marked as a link, and no other passed file.
  That the right files are marked, that the entries are all printed with the right paths, which folders
  are entries, and that none takes in what's left out, is only tested.
- While it watches with `--rest`, standard output gets nothing but the list, at most once, and no
  report follows it. That the list does come, and only when it should, is only tested.

**Everything else is only tested:**
- The survey holds what's on the disk, including which folders are mounts and what's unreadable.
- The survey lacks just what the options leave out, and counts it. Patterns and generated sources are
  compared with plain models, and test/part.py watches a real `tar`.
- Links are followed, and the files that they lead to are found. Generated sources are compared with a
  plain model, and test/links.py watches a real `tar -h`.
- Each order puts the files in the right sequence, and leaves the right ones uncompared. The orders are
  compared with plain models, and test/find.py watches a real `find`, if the disk is ext4.
  test/alphabet.py compares the alphabetical order with a real bash's on some 700 names, if the machine has
  glibc 2.36.
- The right files are found new, going by when the process began. Simulated copies come to a replaced file
  at any turn, and test/finish.py replaces one under a real `cp -a`. slow/large_index.sh does so with a file
  of 1 GB.
- A sample has what /proc shows, without a shell's script and the files that are being written.
  test/restore_scripts.py runs real scripts that keep themselves, a list of names or a log in the source,
  and test/finish.py a real `cp -a` whose target is there.
- A file stops being current once the copy has moved on, and the right one is shown as the position.
- The costs and the time range are estimates. They're tested on simulated copies of generated trees at a
  steady speed, and test/time_left.py checks the range loosely against a real `tar`.
- The bytes of the `--rest` list are compared with a plain model that goes by paths. test/rest.py kills a
  real `tar`, and hands the list to another. test/finish.py checks the links after a killed `tar | tar`.
- The report shows all this rightly, including "(part)" and the warnings. Its branch lines are compared with
  a plain model that goes by paths. test/copies.py checks the counts, and the finished, current and pending
  lines at every level, against real runs of `cp`, `tar` and Python's `os.walk`. slow/million.sh does so for
  the first two with a million files.

**The compiler checks** that the program has no way to change a file, signal or start a process, or
use the network.
