# Reviews

## 2027-01-09, at 8f34127
This looked where the review below didn't, and found two more bugs. That review's bug is still open. All
was seen with the built program, as root, with coreutils 9.1 and GNU tar 1.34, on ext4 unless it says tmpfs.

### Bug 1: one file that's replaced during `cp -a` gets thousands of others passed too soon
`--rest` then leaves them out, though they're old and unchanged. There's no warning.

**Input.** The file is saved as editors and mail servers save, by a rename, after cp has begun and before
the tool attaches. The stop stands in for a slow copy.

    mkdir -p src/mail; cd src/mail
    head -c 200M /dev/zero | split -b 20k -a 5 -d - a; head -c 1G /dev/zero > index
    head -c 400M /dev/zero | split -b 20k -a 5 -d - z; cd ../..
    cp -a src dst & copy=$!
    until [ -e dst/mail/a00100 ]; do :; done; kill -STOP $copy
    cp src/mail/index src/mail/new; mv src/mail/new src/mail/index
    tmp/main $copy src --rest > rest & tool=$!
    sleep 1; kill -CONT $copy
    until [ -s dst/mail/index ]; do :; done; sleep 0.1; kill -9 $copy; wait $tool
    tar -C src --null -T rest -cf - | tar -C dst -xpf -; diff -rq src dst | wc -l

**The right answer.** cp dies in mail/index, and no file that it hasn't reached is passed, so diff finds
nothing. That's rule 3, since this is a plain `cp -a`, by inode. README.md warns only that files newer
than the survey may be missed, and none here is.

**What it did.** Between 10,092 and 20,345 of the 30,721 files were missing, in 8 runs of 11. In three of
those the last report had `30,720 passed, 1 current, 0 pending, 0 unknown`, and the list had one entry.
It depends on which inodes the disk hands out. Nothing was lost in 3 runs without the replacement, or in
3 with it on tmpfs.

**Two more forms.**
- The file is replaced after the survey and before cp starts, and takes the inode of one that was removed
  earlier. With cp killed in it, 13,309 to 16,673 other files were lost (3 runs of 3).
- cp needn't die in the file. In a folder of x00000 to x30719, run `sed -i '' x05000 x25000` during the
  stop, and kill cp at x15000. x25000 is neither copied nor listed (5 runs of 5).

### Bug 2: a file that `cp -a` is writing gives the warning of a left-out file
**Input.** The target is below the source, and the options leave it out.

    mkdir -p data/old; (cd data/old; head -c 10M /dev/zero | split -b 200 -a 5 -d); mkfifo go
    sh -c 'read x < go; exec cp -a data/old data/new' &
    tmp/main $! data --only old & sleep 1; echo > go; wait

**The right answer.** There's no warning. The options match the copy, cp opens the files of new/ only to
write them, and README.md says that "files that are being written give no warning".

**What it did.** It warned `the copy opened new/x06784, which is left out`, or of another such file, in
12 runs of 12, and in none of 4 with `cp -r`. So did `tar | tar` into data/new with `--exclude /new`
(3 of 3). README.md tells the user that the options are then probably wrong.

### For the owner to decide
1. **A killed `tar | tar` leaves links as empty files, anywhere in the tree, and they aren't listed.** tar
   puts off each link that's absolute or has `..` until it ends. After KILL, TERM or HUP and README.md's
   command, 15 of 30 links were empty files of mode 000, from the first folder on. README.md warns only of
   files just before the last one seen.
2. **"Newer than the survey" is too narrow a warning.** A file that was added or changed behind the copy,
   before the tool attached, was passed and not listed (3 runs of 3). What counts is the copy's start.
3. **One worker that dies loses its whole batch.** README.md names several workers as a limit. With
   `xargs -P2 -n4000 cp` and one cp killed, 4,000 files were cut short or missing after the list was used,
   with no warning (3 runs of 3).
4. **"Give that tar the copy's exclusions too" can exclude nothing.** The copy's `--exclude=./d/f` or
   `--exclude=src/d/f` doesn't match the list's `d/`, so tar takes the file that was left out.
5. **`cp -a` on hard-linked snapshots looks stuck,** since cp opens only a file's first name. With 30
   snapshots, the counts stayed at 3% or less to the end, with "no movement seen". The time left rose to
   "up to 60 min" with 2 s to go. README.md says that the counts stand still only for followed links.
6. **Folders take no time in the range.** With 100,000 files and then 200,000 empty folders, it said "up to
   1 s" from 5 s before the end, with no warning.

### Tried, with nothing wrong
- 54 runs that were killed partway, from ext4 to tmpfs and back: `mv`, `cp -a`, `tar -g`,
  `tar --sort=inode`, `find -depth`, `find | sort`, Node's two `cp`s and a Python thread pool. After each,
  the list and tar made the copy whole, though 7 had passed nothing yet. Six more, of `tar -z`, were
  short, as in point 5 of the review below.
- Folders that can't be listed or entered, and a process that hides its files, with capabilities dropped.
  A path of `--only` on a disk that was already mounted.
- Links that are opened without being followed, as tar opens them in the target, 20,000 files left open,
  and the tool watching itself.
- A source, a path and a pattern that aren't UTF-8, a pipe as the source, a huge PID and interval, and
  wide characters on a narrow terminal.

Not tried: another user's process, and a mounted disk that an order sorts by inode.

## 2027-01-09, at 58eeeb4
One bug was found, in two forms. All of this was seen with the built program, as root on ext4, with
coreutils 9.1, GNU tar 1.34 and glibc 2.36.

### Bug: under en_US, `cp -a src/* dst` has folders called finished that it hasn't begun
`--rest` then leaves them out, so the copy that README.md says how to finish lacks whole folders. There's
no warning, and the exit code is 0.

**Input.** This needs the locale. If it's missing, `localedef -i en_US -f UTF-8 DIR/en_US.UTF-8` makes
it, for `LOCPATH=DIR`.

    mkdir src dst; mkfifo go
    for d in '$RECYCLE.BIN' Documents Music Photos apps; do
      mkdir "src/$d"; (cd "src/$d"; head -c 100M /dev/zero | split -b 20k -a 4 -d)
    done
    LC_ALL=en_US.UTF-8 bash -c 'read x < go; exec cp -a src/* dst' & copy=$!
    tmp/main $copy src --rest > rest & tool=$!
    sleep 1; echo > go
    until [ -e dst/apps/x2500 ]; do :; done; kill -9 $copy; wait $tool
    tar -C src --null -T rest -cf - | tar -C dst -xpf -; diff -rq src dst

**The right answer.** The shell gives cp `$RECYCLE.BIN apps Documents Music Photos`, and cp dies in
apps/. So Documents/, Music/ and Photos/ aren't finished, and each is in the list. README.md names this
command among the known orders, NOTES.md says that the alphabetical one is en_US's for ASCII names, and
rule 3 then rules out passing a file that the copy hasn't reached. Disks from Windows often have this name.

**What it did.** The last report had `✓ finished $RECYCLE.BIN/ Documents/ Music/ Photos/`, and 22,583 of
25,600 files passed, though cp had copied under 8,000. The list had only files of apps/, and diff found
the three folders missing: 15,360 files. They were lost in 9 runs of 9, whatever order the folders were
made in. With the first folder named `RECYCLE.BIN`, nothing was lost in 6 runs.

**A second form.** Make the folders `photos2024` and then `photos_2024`, and kill cp in `photos_2024`,
which en_US puts first. `photos2024/` is called finished though cp never began it, and isn't in the list
(5 runs of 5, and 0 of 4 with the folders made the other way round).

### For the owner to decide
Most of these are gaps that README.md or NOTES.md names. Each was tried, and can hurt a user.
1. **An accented name loses whole folders, as in the bug.** NOTES.md says that such characters sort by
   their bytes. With `Éditions Fonts Music Photos` under en_US and cp killed in Éditions/, one to three
   folders that it hadn't begun were called finished and not listed, in 6 runs of 6.
2. **The list can overwrite what `--only` left out** (the open question in NOTES.md). After
   `--only docs --only mail/cur` it was `docs/2 docs/3 mail/`. Without exclusions, README.md's command then
   replaced a newer mail/new/1 in the target with the source's.
3. **A copy whose writes fail goes on, and its files are passed.** That's how cp meets a full disk. With
   `ulimit -f`, `cp -a` cut short all 10,000 files, and 9,816 were still short after the list was used.
   The warnings under "Finishing a copy that died" don't have this case.
4. **A settings file in the source can all but empty the list.** With a/, b/ and c/ of three files each, a
   process opened a/0, a/1 and `settings`, and died. The list was `settings`, with no warning.
5. **"Files just before the last one seen" can be hundreds.** When both ends of `tar | tar` were killed
   among 30,000 small files, the result was short in 11 runs of 12, by up to 522 names.
6. **`cp -a src/* dst` skips dotfiles, which may be called passed.** `.aws/` was called finished and
   wasn't listed. README.md names this command without saying to give `--exclude '/.*'`.
7. **README.md's `tar -h` goes round a link that `cp -L` stops at.** With a link b/up to `..` and the list
   `a/2 b/`, it nested b/up/b/up/… until it failed with "File name too long".
8. **README.md's command keeps less than `cp -a` does, and `diff -r` doesn't tell.** A listed file lost its
   extended attribute, a sparse one took its full 200 MB, and a hard link to a passed file became a copy.
9. **A list that's interrupted while it's printed is left cut,** in the middle of a name. The exit status
   shows it, and the file doesn't.

### Tried, with nothing wrong
- 36 killed runs of `cp -a`, `cp -aL`, `cp -a src/*` in the C locale, `find | xargs cp` with one worker
  and with four, and Python's `copytree`, on 30,000 files with hard and symbolic links. After each, the
  list and tar made the copy whole.
- 42 odd names of files and folders, from the sighting through to tar: backslashes, leading dashes, line
  feeds, bytes that aren't UTF-8, 255 bytes, and `x (deleted)`.
- A full or closed output, a reader that waits 75 s, a pipe straight into tar, a tiny terminal, five
  signals during the survey and the watch, bad options, and patterns from a pipe or with a BOM.
- A file removed and a folder renamed during the copy, 3,000 nested folders, and a list of 999,999
  entries (6 s with the survey).
- The time range, on large files followed by tiny ones. Every report's range held the true time.

Not tried: another user's process, unreadable names and mounted disks, which need another user or a mount.
