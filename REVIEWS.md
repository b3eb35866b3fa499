# Reviews

## 2027-01-06, at 0b9a452
I typed into the built program on a terminal of its own, and found one bug.

### Bug: a key typed ahead of `r` hides that a move was dropped
**Input.** The file has 10,000 lines, from `daily 02:00 10m job0 @22:00-06:00` to the same with `job9999`.
Press Tab, `.`, Tab, `.` to move job0 and job1. Rename job0 in an editor. Press `r`, and 0.2 s later, while
the screen hasn't changed yet, `s`. Then press `q`.

**Right answer.** I can read that job0's move was dropped. The ticket and rule 13 of NOTES.md say "`r` never
drops an unsaved move without telling me", and README.md says "You're told how many moves were kept and
dropped".

**What it did.** `r` took about 0.5 s. Its message was up for 5 to 7 ms, less than a monitor's frame, and
then gave way to "Saved the new times of 1 job." `q` exited with 0, and asked and listed nothing. That
happened in three runs of three.
- With a second `r` in place of `s`, as when the first seems not to have worked, the message lasts 3 ms.
  All that I can read is "The file hasn't changed.", though the file has changed and my move is gone.
- With only job0 moved, and `q` in place of `s`, it quits at once and lists nothing.
- If both keys arrive together, as they can over a slow link, the message is never drawn, even for a tiny
  file. Take `mon 02:00 1h alpha` and `mon 02:00 1h beta`, move each with `.`, rename alpha, and send `rs`
  in one write. Only beta's move is saved, and "dropped" is nowhere in the program's output.

### For the owner to decide
These follow the tickets or NOTES.md, but could hurt a user. I saw each one.
1. **A dropped move can't be got back, and only the first is named.** Move two jobs, and press `r` while
   the file is empty, as it is halfway through some programs' writes. Both moves are dropped. Once the text
   is back, neither `r` nor `u` restores them. A typo in a moved job's line loses its move in the same way.
   The dropped times aren't shown, then or at exit.
2. **Saved moves can be overwritten with no word about them.** Move a job and save. Then write the old text
   plus a comment, as an editor that had the file open would. `r` says "0 moves kept, 0 dropped", and the
   job is back at its old time.
3. **A move that's already in the file is made twice.** Move `mon 02:00 1h alpha` with `>`, and change its
   line to 03:00 in an editor too. After `r` and `s`, the file has 04:00.
4. **Some split durations are still read short, with no warning.** `mon 02:00 1h 30min backup` and
   `mon 03:10 10m report` give peak 1. So do `1h 30M`, `1h 30 m` and `1h 30`. That meets README.md's "form of
   a duration", but rule 8 of NOTES.md reads as a wider promise.
5. **A no-break space before `@fixed` makes it part of the name.** The screen shows `pay @fixed`, and a
   nudge moves the job.
6. **Ordinary files can have shared names.** `backup #1` and `backup #2` are both named `backup`, as are a
   weekday line and a weekend line for one job. Any edit and `r` then drops their moves, and says so.
7. **A save's limits are as README.md gives them.** A hard link kept the old times, and a line that was
   appended through a handle opened before the save was lost.

### Tried, with nothing wrong
- 9,400 random keys in 235 sessions, with 1,122 edits followed by `r`, against a model written for this
  review. It compared all 168 counts, the cursor, the unsaved and outside counts, `r`'s message and the
  file's bytes. The jobs had repeats, windows, `@fixed` and shared names, and crossed midnight and the week's
  end. It left out `b`, which I tried only on a few files.
- Two copies saving at once, and then `r` and `s` in each. A symbolic link. The file removed or replaced by a
  folder or a pipe, and its folder moved away and back. Piping the program into itself.
- A byte order mark, CR LF, tabs, escape codes, wide characters, and names that differ only in bytes that
  aren't UTF-8. `r` under each dialog, and `e` after its list has shrunk. Screens from 1 by 1 to 300 by 90
  gave no panic.
- 10,000 jobs open in 0.5 to 0.6 s. With 100 moves `r` takes 0.5 to 0.9 s, `b` up to 0.3 s, and `s` 0.02 s.

## 2027-01-06, at 8c2198a
A second review of the same code, in the built program, which looked where the first didn't. It found three
bugs, each with a narrow trigger. The bug above is still open.

### Bug 1: with many frequent jobs, keys freeze the screen late in the week
**Input.** The file has 10,000 lines, from `daily 00:00/5m 30s job0` to the same with `job9999`. Press Left,
which goes to Sun 23:00, and then Tab. Hold `]` for 2 s, which is 59 presses.

**Right answer.** The screen keeps up, as SPEC.md says that "the colors change immediately". It does with the
same file and keys if the cursor stays at Mon 00:00, where all 59 nudges are drawn as they're typed.

**What it did.** It drew 3 frames, and caught up 14 s after the key was let go. Arrows and `u` lag alike.

| Jobs | Opens in | Wait after the hold, at Mon 00:00 | At Sun 23:00 |
|-|-|-|-|
| 1,000 of `daily 00:00/1m 10s` | 0.2 s | none | 6 s |
| 10,000 of `daily 00:00/5m 30s` | 0.7 s | none | 14 s |
| 10,000 of `daily 00:00/1m 10s` | 1.9 s | none | 67 s |

Ctrl-C waits its turn, which took 12 s after a 5 s hold with the first file. With 200 jobs that run every
minute, or 10,000 hourly ones, the wait is under half a second.

### Bug 2: after a failed save, `r` makes a move twice if its time was respelled
**Input.** The lines are `mon 02:00 1h a` and `mon 02:00 1h b`. Make a save fail after it has replaced the file:

    strace -f -o /dev/null -e inject=fsync:error=EIO:when=2 tmp/main jobs

Press Tab, `.` and `s`. It says "Not saved", and line 1 is now `mon 02:05 1h a`. In an editor, make that
`Mon 02:05 1h a` or `mon 2:05 1h a`, and add a comment line. Press `r` and `s`.

**Right answer.** The job stays at 02:05, as it does if only the comment is added. NOTES.md says that such a
save "counts for each job whose line has the times that it wrote", and this line has them.

**What it did.** `r` said "1 move kept, 0 dropped", and `s` wrote 02:10. It also wrote 02:10 after an edit to
`mon,wed 02:05 1h a`, though NOTES.md can be read as allowing that.

### Bug 3: at 28 rows, an offer can leave the hour's list with no jobs in it
**Input.** The terminal is 80 by 28. Open these lines, and press `w` and `b`.

    mon-fri 12:00 1h /usr/local/bin/backup --source /srv/data/customers --destination s3://company-backups/nightly/customers @mon-fri 00:00-07:00
    daily 12:00 1h x

**Right answer.** The list shows at least the picked job and its bar, as it does at 24, 27 and 29 rows.
README.md asks only for 80 by 24 or more.

**What it did.** The list said "1–1 of 2, Tab for more", and showed no job. The offer was readable and right.
With that limit, names of up to 80 characters were fine.

### More for the owner to decide
The notes allow these or don't settle them, but they could hurt a user. I saw each one.
1. **A repeat that ends when it starts runs just once.** `daily 00:00-00:00/1h 10m poll` gives 7 runs a week,
   with no warning, so its pileups in the other 23 hours are missed. Yet `@00:00-00:00` is a whole day, and
   `24:00` can't be written. The form that runs all day is `00:00/1h`.
2. **A `#` in a name switches off the limit.** `mon 02:00 1h payroll #2 @fixed` is nudged and saved, since all
   from `#2` on is a comment.
3. **One `@` too many widens a limit.** `@mon-fri @00:00-07:00` is two windows, so a run at Monday noon fits.
4. **The notice of unreadable lines goes at the first key, and leaves no mark.** Press Tab while 10,000 jobs
   are opening, and it's replaced as soon as it's drawn. The grid then looks complete, though a job is left out.
5. **With a high peak, red isn't just the peak.** At peak 50, an hour of 44 has the same red. The legend ends
   with a red "44" and a magenta "more", and doesn't say that 45 to 50 are red.
6. **An arrow key that arrives in two pieces nudges the picked job.** If a slow link holds back the rest for
   60 ms after the Esc byte, its `[` moves the job a minute earlier. At 30 ms it's still an arrow.

### Tried, with nothing wrong
- 483 presses of `b` in 172 random files, against a search of every minute written for this review. It
  compared the reason, or the offer's start and figures, and the saved file after each of the 140 offers. Only
  4 presses gave "in the way" or "would raise". It also compared 1,096 rows of the hour's list.
- Saves that met a full disk, a size limit, a failed sync, a denied or busy rename, a kill before the rename,
  and another copy's slow save. None left half a file. The owner, group, permissions and an extended attribute
  were kept, though a set-group-ID bit wasn't. I ran as root, so the denial was injected.
- Unsaved moves were listed after SIGTERM, SIGHUP, SIGINT, SIGQUIT, a closed terminal and a kill while
  suspended. So were all of 300 after Ctrl-C. Ctrl-Z, an edit, `fg` and `r` kept the move.
- Keys under each dialog, a paste, other terminals' key codes, a resize during an offer, scrolling in `e`,
  `NO_COLOR`, and emoji and right-to-left names in tmux.
- An empty file, a crontab, UTF-16, two files joined with their byte order marks, a file cut short in a
  limit, a file name of 255 bytes, and paths in /dev/fd.
