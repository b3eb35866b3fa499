# Reviews

## 2027-01-06, at 0b9a452
I typed into the built program on a terminal of its own, and found one bug.

### Bug: a key typed ahead of `r` hides that a move was dropped
**Input.** The file has 10,000 lines, from `daily 02:00 10m job0 @22:00-06:00` to the same with `job9999`.
Press Tab, `.`, Tab, `.` to move job0 and job1. Rename job0 in an editor. Press `r`, and 0.2 s later, while
the screen hasn't changed yet, `s`. Then press `q`.

**Right answer.** I can read that job0's move was dropped. The ticket and rule 13 of NOTES.md say "`r` never
drops an unsaved move without telling me", and README.md says "You're told how many moves were kept and
dropped".

**What it did.** `r` took about 0.5 s. Its message was up for 5 to 7 ms, less than a monitor's frame, and
then gave way to "Saved the new times of 1 job." `q` exited with 0, and asked and listed nothing. That
happened in three runs of three.
- With a second `r` in place of `s`, as when the first seems not to have worked, the message lasts 3 ms.
  All that I can read is "The file hasn't changed.", though the file has changed and my move is gone.
- With only job0 moved, and `q` in place of `s`, it quits at once and lists nothing.
- If both keys arrive together, as they can over a slow link, the message is never drawn, even for a tiny
  file. Take `mon 02:00 1h alpha` and `mon 02:00 1h beta`, move each with `.`, rename alpha, and send `rs`
  in one write. Only beta's move is saved, and "dropped" is nowhere in the program's output.

### For the owner to decide
These follow the tickets or NOTES.md, but could hurt a user. I saw each one.
1. **A dropped move can't be got back, and only the first is named.** Move two jobs, and press `r` while
   the file is empty, as it is halfway through some programs' writes. Both moves are dropped. Once the text
   is back, neither `r` nor `u` restores them. A typo in a moved job's line loses its move in the same way.
   The dropped times aren't shown, then or at exit.
2. **Saved moves can be overwritten with no word about them.** Move a job and save. Then write the old text
   plus a comment, as an editor that had the file open would. `r` says "0 moves kept, 0 dropped", and the
   job is back at its old time.
3. **A move that's already in the file is made twice.** Move `mon 02:00 1h alpha` with `>`, and change its
   line to 03:00 in an editor too. After `r` and `s`, the file has 04:00.
4. **Some split durations are still read short, with no warning.** `mon 02:00 1h 30min backup` and
   `mon 03:10 10m report` give peak 1. So do `1h 30M`, `1h 30 m` and `1h 30`. That meets README.md's "form of
   a duration", but rule 8 of NOTES.md reads as a wider promise.
5. **A no-break space before `@fixed` makes it part of the name.** The screen shows `pay @fixed`, and a
   nudge moves the job.
6. **Ordinary files can have shared names.** `backup #1` and `backup #2` are both named `backup`, as are a
   weekday line and a weekend line for one job. Any edit and `r` then drops their moves, and says so.
7. **A save's limits are as README.md gives them.** A hard link kept the old times, and a line that was
   appended through a handle opened before the save was lost.

### Tried, with nothing wrong
- 9,400 random keys in 235 sessions, with 1,122 edits followed by `r`, against a model written for this
  review. It compared all 168 counts, the cursor, the unsaved and outside counts, `r`'s message and the
  file's bytes. The jobs had repeats, windows, `@fixed` and shared names, and crossed midnight and the week's
  end. It left out `b`, which I tried only on a few files.
- Two copies saving at once, and then `r` and `s` in each. A symbolic link. The file removed or replaced by a
  folder or a pipe, and its folder moved away and back. Piping the program into itself.
- A byte order mark, CR LF, tabs, escape codes, wide characters, and names that differ only in bytes that
  aren't UTF-8. `r` under each dialog, and `e` after its list has shrunk. Screens from 1 by 1 to 300 by 90
  gave no panic.
- 10,000 jobs open in 0.5 to 0.6 s. With 100 moves `r` takes 0.5 to 0.9 s, `b` up to 0.3 s, and `s` 0.02 s.
