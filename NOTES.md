# Notes

## Rules that must always hold
1. A cell shows the most jobs that really run at the same moment in it, and is never out of date. Jobs
   that only share the hour, or where one starts as another ends, aren't a pileup. Runs that cross
   midnight or the week's end count where they land.
2. No two counts in the grid can be taken for one number, since their digits never touch. That takes
   52 columns or more, as on a narrower screen each cell is a single character.
3. No job's name begins with a word that has the form of a duration, and no job is lost behind a CR. Such
   a line is unreadable. While any line is, the screen says so, unless a dialog covers it.
4. Moving a job moves every one of its runs by the same amount, and no other job.
5. No nudge, accepted offer or move that `r` makes again moves a fixed job, or takes a job that fits its
   windows outside them.
6. Undo puts the week back exactly as it was before the last move, even if that puts a job outside.
7. An offer is the best start that fits the job's windows. It never raises the week's peak, even to bring
   a job inside. I'm told that nothing helps only when no start anywhere does.
8. Only a save writes the file, and it changes only the times that I moved. My limits, comments, spacing
   and unreadable lines stay, byte for byte.
9. The saved file gives the week that I saw on the screen, and a job counts as saved only when the file
   has its time.
10. A save never leaves half a file, or overwrites a change that someone else made to the file after I
    last read it and before the save began.
11. After `r` reads a changed file, a job has the times that the file gives it, unless it has a kept move
    that its new line lacks. So no move is made twice.
12. Every move that `r` drops is counted on the screen and listed at exit, whatever keys follow.

## Other rules
### Reading and counting
- A job that overlaps itself counts once for each run, so one that starts every 5 minutes and takes 12
  is up to three at once.
- Seconds in a duration are rounded up to a minute. That changes no count of jobs at once, but `b` weighs
  a run of `1s` as much as one of `60s`.
- Every day has 24 hours. There are no time zones or daylight saving.
- Lines end in LF or CR LF. One with anything but blanks after a CR is unreadable, even if it's a comment.
- A word has the form of a duration whatever its size, so `30d purge` is no name, but `3d-render` is.
- `@fixed` may have any capitals. A limit that has no name before it or can't be read, as in `mail @ops`,
  makes its line unreadable. If the line has another mistake too, that's the reason given.
- A window's times are from `00:00` to `23:59`. A closing time that isn't later than the opening one is on
  the next day, so `@18:00-00:00` closes at midnight and `@02:00-02:00` is 24 hours.
- Windows that touch or overlap join, also across midnight and the week's end, and a run may end just as
  one closes. They stay put when the job moves.
- A job that's outside still counts in the grid, and can be saved.

### The screen
- Red is the peak that the file had when it was opened, or when `r` last found it changed, before any
  kept move. It's 4 if that's less, and magenta is anything higher. So the grid cools as the week
  flattens. No other shade has a red background, in 16 colors or in 256.
- A count that would leave no gap before the next cell shows as `+`, which at 80 columns is each from 100
  up. The hour's heading gives the whole number.
- The border below the hour's list counts the unreadable lines, and all the moves dropped so far.
- The cursor wraps round the week. It stays put when a job moves, and the job stays picked.
- The hour's list cuts long names short, and marks jobs as `[fixed]` or `[outside]`. While any job is
  outside, a line below the list says how many are. Only a dialog can cover it.
- Below the list, the name of the picked job or the first dropped one is shown up to twice the screen's
  width, and the picked job's limit up to three times.

### Moving jobs
- A refused nudge says why, and leaves nothing to undo. Only where it lands matters, so a nudge may hop
  between windows. A job that's outside moves freely until it lands inside.
- Undo goes back to when the file was opened or `r` last found it changed, even past a save, and picks
  the job that it moves.
- `w` goes through the outside jobs in the file's order, from the picked job. The cursor goes to the hour
  in which the job's first run that doesn't fit starts, counting starts from Mon 00:00.
- An offer may be anywhere in the week that the job's limit allows, even on other days. Of two starts that
  are as good and as near, it's the later. Any other key that looks, picks, moves, saves or reads ends it.
- A job that's outside is offered the best start that fits even if that's more crowded. The offer says
  that it brings the job inside, and says if it's more crowded.
- With no offer, `b` gives one of five reasons: the job is fixed, nothing helps, its windows are in the
  way, no start fits, or every start that fits would raise the week's peak.

### Saving
- A job's days move with its start, so five minutes earlier, `mon-fri 00:00` is `sun-thu 23:55`. A moved
  time is written as HH:MM. Day names keep their capitals, and days that cover the whole week are left
  as written.
- A job that's moved by whole days counts as unsaved, even if it's daily and its line stays the same.
  Undoing a saved move is an unsaved move like any other.
- For `s` and `r`, the file has changed if any byte has. `s` then refuses and points to `r`, even with no
  moves to save. It doesn't bring back a file that was removed.
- A save can fail after it has replaced the file, which a power cut could still take back. The jobs that
  it changed then count as unsaved, wherever they're moved, until a save succeeds. Until then
  neither the old text nor the new one counts as someone else's change.

### Reading the file again
- `r` shows a changed file as if it had just been opened, with the cursor where it was. If the file hasn't
  changed or can't be read, it says so, and leaves the week, the pick and undo alone. It refuses a pipe or
  a device, and doesn't wait for it.
- Just one job must have the name, both before and after. Names are compared byte for byte, with their
  capitals and inner spaces.
- A job's unsaved move is how far I've moved it since the file was last read or saved. A save that failed
  after replacing the file counts as the last one for each job whose line has the days and start that it wrote.
- `r` makes each move as one nudge, in the new file's order, and judges it by the job's new time and limit.
  Each is one step to undo.
- If a job's new line has the days and start that I moved it to, the move counts as kept, whatever the new
  limit, with nothing to save or undo.
- Two lines have the same days and start if their runs start at the same minutes of the week, as with
  `daily 23:55/1h` and `mon-sun 0:55/60m`. If my move changed no run, as from `daily 00:00/1h` to `01:00/1h`,
  the first start has to match too.
- A job's start includes its repeat. So if I move `mon 02:00/6h` to 03:00, and edit it to `mon 03:00/4h`,
  the line doesn't have my move, and `r` puts the job at 04:00.
- `r` says how many moves it kept and dropped, and names the first dropped job in the old file's order.

### Ending
- `q` asks about unsaved moves, and Ctrl-C and signals don't.
- However it ends, dropped moves are listed before unsaved ones, each with its job's limit, as in
  `heatgrid: dropped: mon 02:05 1h alpha @mon`. They're in the order of dropping, and those of one `r` are
  in the old file's order, with the duration and limit that it gave. A dropped move stays counted and
  listed even if I make it again.
- It exits with 0 after `q`, 130 after Ctrl-C, 1 if it can't read the file or use the terminal, and 2
  for a wrong command line.
