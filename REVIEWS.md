# Reviews

## 2027-01-09, at 58eeeb4
One bug was found, in two forms. All of this was seen with the built program, as root on ext4, with
coreutils 9.1, GNU tar 1.34 and glibc 2.36.

### Bug: under en_US, `cp -a src/* dst` has folders called finished that it hasn't begun
`--rest` then leaves them out, so the copy that README.md says how to finish lacks whole folders. There's
no warning, and the exit code is 0.

**Input.** This needs the locale. If it's missing, `localedef -i en_US -f UTF-8 DIR/en_US.UTF-8` makes
it, for `LOCPATH=DIR`.

    mkdir src dst; mkfifo go
    for d in '$RECYCLE.BIN' Documents Music Photos apps; do
      mkdir "src/$d"; (cd "src/$d"; head -c 100M /dev/zero | split -b 20k -a 4 -d)
    done
    LC_ALL=en_US.UTF-8 bash -c 'read x < go; exec cp -a src/* dst' & copy=$!
    tmp/main $copy src --rest > rest & tool=$!
    sleep 1; echo > go
    until [ -e dst/apps/x2500 ]; do :; done; kill -9 $copy; wait $tool
    tar -C src --null -T rest -cf - | tar -C dst -xpf -; diff -rq src dst

**The right answer.** The shell gives cp `$RECYCLE.BIN apps Documents Music Photos`, and cp dies in
apps/. So Documents/, Music/ and Photos/ aren't finished, and each is in the list. README.md names this
command among the known orders, NOTES.md says that the alphabetical one is en_US's for ASCII names, and
rule 3 then rules out passing a file that the copy hasn't reached. Disks from Windows often have this name.

**What it did.** The last report had `✓ finished $RECYCLE.BIN/ Documents/ Music/ Photos/`, and 22,583 of
25,600 files passed, though cp had copied under 8,000. The list had only files of apps/, and diff found
the three folders missing: 15,360 files. They were lost in 9 runs of 9, whatever order the folders were
made in. With the first folder named `RECYCLE.BIN`, nothing was lost in 6 runs.

**A second form.** Make the folders `photos2024` and then `photos_2024`, and kill cp in `photos_2024`,
which en_US puts first. `photos2024/` is called finished though cp never began it, and isn't in the list
(5 runs of 5, and 0 of 4 with the folders made the other way round).

### For the owner to decide
Most of these are gaps that README.md or NOTES.md names. Each was tried, and can hurt a user.
1. **An accented name loses whole folders, as in the bug.** NOTES.md says that such characters sort by
   their bytes. With `Éditions Fonts Music Photos` under en_US and cp killed in Éditions/, one to three
   folders that it hadn't begun were called finished and not listed, in 6 runs of 6.
2. **The list can overwrite what `--only` left out** (the open question in NOTES.md). After
   `--only docs --only mail/cur` it was `docs/2 docs/3 mail/`. Without exclusions, README.md's command then
   replaced a newer mail/new/1 in the target with the source's.
3. **A copy whose writes fail goes on, and its files are passed.** That's how cp meets a full disk. With
   `ulimit -f`, `cp -a` cut short all 10,000 files, and 9,816 were still short after the list was used.
   The warnings under "Finishing a copy that died" don't have this case.
4. **A settings file in the source can all but empty the list.** With a/, b/ and c/ of three files each, a
   process opened a/0, a/1 and `settings`, and died. The list was `settings`, with no warning.
5. **"Files just before the last one seen" can be hundreds.** When both ends of `tar | tar` were killed
   among 30,000 small files, the result was short in 11 runs of 12, by up to 522 names.
6. **`cp -a src/* dst` skips dotfiles, which may be called passed.** `.aws/` was called finished and
   wasn't listed. README.md names this command without saying to give `--exclude '/.*'`.
7. **README.md's `tar -h` goes round a link that `cp -L` stops at.** With a link b/up to `..` and the list
   `a/2 b/`, it nested b/up/b/up/… until it failed with "File name too long".
8. **README.md's command keeps less than `cp -a` does, and `diff -r` doesn't tell.** A listed file lost its
   extended attribute, a sparse one took its full 200 MB, and a hard link to a passed file became a copy.
9. **A list that's interrupted while it's printed is left cut,** in the middle of a name. The exit status
   shows it, and the file doesn't.

### Tried, with nothing wrong
- 36 killed runs of `cp -a`, `cp -aL`, `cp -a src/*` in the C locale, `find | xargs cp` with one worker
  and with four, and Python's `copytree`, on 30,000 files with hard and symbolic links. After each, the
  list and tar made the copy whole.
- 42 odd names of files and folders, from the sighting through to tar: backslashes, leading dashes, line
  feeds, bytes that aren't UTF-8, 255 bytes, and `x (deleted)`.
- A full or closed output, a reader that waits 75 s, a pipe straight into tar, a tiny terminal, five
  signals during the survey and the watch, bad options, and patterns from a pipe or with a BOM.
- A file removed and a folder renamed during the copy, 3,000 nested folders, and a list of 999,999
  entries (6 s with the survey).
- The time range, on large files followed by tiny ones. Every report's range held the true time.

Not tried: another user's process, unreadable names and mounted disks, which need another user or a mount.
