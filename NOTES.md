# Notes

## Open questions
- For `r`, does a job's "start" include its repeat? It's taken to be the whole START word. So if I move
  `mon 02:00/6h` to 03:00, and edit it to `mon 03:00/4h`, that's another edit, and `r` puts it at 04:00.

## Rules that must always hold
1. A cell shows the most jobs that really run at the same moment in it. Jobs that only share the
   hour, or where one starts as another ends, aren't a pileup. Runs that cross midnight or the
   week's end count where they land.
2. Moving a job moves every one of its runs by the same amount, and no other job. The grid is never
   out of date.
3. Undo puts the week back exactly as it was before the last move, even if that puts a job outside its
   windows.
4. A suggested move never raises the week's peak, even to bring a job inside its windows. I'm told that
   nothing helps only when no start anywhere does.
5. Saving changes only the times that I moved. My limits, comments, spacing and unreadable lines
   stay, byte for byte.
6. The saved file gives the week that I saw on the screen, and a job counts as saved only when the
   file has its time.
7. A save never leaves half a file, or overwrites a change that someone else made to the file after I
   last read it and before the save began.
8. No job's name begins with a word that has the form of a duration, and no job is lost behind a CR. Such
   a line is reported and left out of the grid. `30min` doesn't have that form, so `1h 30min backup` is a
   job named `30min backup`.
9. No two counts in the grid can be taken for one number, since their digits never touch. That takes
   52 columns or more, as on a narrower screen each cell is a single character.
10. No nudge, accepted offer or move that `r` makes again moves a fixed job, or takes a job that fits its
    windows outside them.
11. Every offer fits the job's windows, and is the best start that does.
12. A job with no limit may be moved anywhere, and is never outside.
13. Every move that `r` drops is counted on the screen and listed at exit, whatever keys follow.
14. After `r` reads a changed file, every job without a kept move has the times that the file gives it.
15. `r` never writes the file.
16. `r` never moves a job whose new line already has the days and start that I moved it to.
17. While a line is left out of the grid, the screen says so, unless a dialog covers it.

## Other rules
- A job that overlaps itself counts once for each run, so one that starts every 5 minutes and takes 12
  is up to three at once.
- Seconds in a duration are rounded up to a minute. Runs start on whole minutes, so this changes no
  count of jobs at once.
- Every day has 24 hours. There are no time zones or daylight saving.
- Red is the peak that the file had when it was opened, or when `r` last found it changed, before any
  kept move. It's 4 if that's less, and magenta is anything higher. So the grid cools as the week
  flattens. No other shade has a red background, in 16 colors or in 256.
- The cursor wraps round the week. It stays put when a job moves, and the job stays picked.
- The list cuts long names short, and marks jobs as `[fixed]` or `[outside]`. The picked job's name is
  shown below it, up to twice the screen's width, and its limit up to three times.
- While any job is outside, a line below the list says how many are. Only a dialog can cover it.
- A window's times are from `00:00` to `23:59`, so one that closes at midnight is `@18:00-00:00`, and
  `@02:00-02:00` is 24 hours.
- A line with a bad limit and another mistake gets the other one's reason.
- A refused nudge says why, and leaves nothing to undo. A job that's outside can be nudged anywhere, but
  once a nudge lands it inside, its windows hold it.
- `w` goes through the outside jobs in the file's order, from the picked job. The cursor goes to the hour
  in which the job's first run that doesn't fit starts, counting starts from Mon 00:00.
- A suggestion may be anywhere in the week that the job's limit allows, even on other days. It weighs
  whole minutes, so a job that could only leave a `60s` neighbor for a `1s` one is told that nothing
  helps.
- An offer that brings a job inside says so, and says if the job would be more crowded there.
- With no offer, `b` gives one of five reasons: the job is fixed, nothing helps, its windows are in the
  way, no start fits, or every start that fits would raise the week's peak.
- A suggestion is dropped by any other key that looks, picks, moves, saves or reads. Of two starts that are
  as good and as near, it's the later.
- A job's days move with its start, so five minutes earlier, `mon-fri 00:00` is `sun-thu 23:55`.
- A job that's moved by whole days counts as unsaved, even if it's daily and its line stays the same.
- Undo goes back to when the file was opened or `r` last found it changed, even past a save, and picks
  the job that it moves.
- A moved time is written as HH:MM. Day names keep their capitals, and days that cover the whole week
  are left as written.
- Only `s` and `r` check whether someone else has changed or removed the file since it was last read or
  saved. If so, `s` refuses and points to `r`. With no moves to save, it still reads the file, and warns
  if it has changed.
- For `r`, a file has changed if any byte has, and names are compared byte for byte, with their capitals
  and inner spaces.
- `r` judges a move as one nudge, from the job's time in the new file and by its limit there. Undoing a
  saved move is an unsaved move like any other.
- For `r`, two lines have the same days and start if their runs start at the same minutes of the week, as with
  `daily 23:55/1h` and `mon-sun 0:55/60m`. If my move changed no run, as from `daily 00:00/1h` to `01:00/1h`,
  the first start has to match too.
- In `r`'s message, the first dropped job's name is shown up to twice the screen's width.
- The moves that one `r` drops are listed in the old file's order, each with the duration and limit that its
  job had there. A move stays counted and listed even if I make it again.
- `r` refuses a pipe or a device, and doesn't wait for it.
- A save replaces the file, and doesn't write into it. README.md gives the limits of that.
- A save can fail after it has replaced the file, which a power cut could still take back. The jobs that
  it changed then count as unsaved, wherever they're moved, until a save succeeds. Until then
  neither the old text nor the new one counts as someone else's change.
- `q` asks about unsaved moves, and Ctrl-C and signals don't. However it ends, unsaved moves are listed
  on standard error, each with its job's limit.
- It exits with 0 after `q`, 130 after Ctrl-C, 1 if it can't read the file or use the terminal, and 2
  for a wrong command line.
