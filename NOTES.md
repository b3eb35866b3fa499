# Notes

## Open questions
- **Does a job that overlaps itself count twice?** The spec counts "jobs running at once". Here each
  run counts, so a job that starts every 5 minutes and takes 12 is up to three at once, as it is for
  the server.
- **How far may a suggestion move a job?** The spec sets no limit, so it may be anywhere in the
  week, even on other days. The operator sees the new time before accepting it. To miss two
  one-second pings, Friday's payroll may be offered Saturday night.
- **Are a job's days part of its "time"?** Here they are. When a start crosses midnight, saving turns
  `mon-fri 00:00` into `sun-thu 23:55`, since leaving the days would move the job by almost a day.
- **Should a suggestion weigh seconds?** Here it doesn't. A job that could leave a `60s` neighbor for a
  `1s` one is told that nothing helps. Peaks are right either way.
- **What should happen when someone else changes the file?** Here only `s` notices, and refuses, so the
  moves have to be made again in a new session. If saved moves are overwritten, `q` doesn't say so. It
  could check the file too, and a save could apply the moves to the new text.
- **Is it right to save by replacing the file?** That's why a crash never leaves half of one. But a hard
  link keeps the old times, and another program's write is lost if it comes in the save's last instant,
  or through a handle that it opened before the save. That falls short of rule 7.

## Rules that must always hold
1. A cell shows the most jobs that really run at the same moment in it. Jobs that only share the
   hour, or where one starts as another ends, aren't a pileup. Runs that cross midnight or the
   week's end count where they land.
2. Moving a job moves every one of its runs by the same amount, and no other job. The grid is never
   out of date.
3. Undo puts the week back exactly as it was before the last move.
4. A suggested move never raises the week's peak, and I'm told that nothing helps only when nothing
   does.
5. Saving changes only the times that I moved. My comments, spacing and unreadable lines stay, byte
   for byte.
6. The saved file gives the week that I saw on the screen, and a job counts as saved only when the
   file has its time.
7. A save never leaves half a file, or overwrites what someone else wrote since I opened it.
8. No part of a duration is taken for a job's name, and no job is lost behind a CR. Such a line is
   reported and left out of the grid.
9. No two counts in the grid can be taken for one number, since their digits never touch. That takes
   52 columns or more, as on a narrower screen each cell is a single character.

## Other rules
- Seconds in a duration are rounded up to a minute. Runs start on whole minutes, so this changes no
  count of jobs at once.
- Every day has 24 hours. There are no time zones or daylight saving.
- Red is the peak that the file had when it was opened, or 4 if that's less, and magenta is anything
  higher. So the grid cools as the week flattens. No other shade has a red background, in 16 colors or
  in 256.
- The cursor wraps round the week. It stays put when a job moves, and the job stays picked.
- The list cuts long names short. The picked job's is shown below it, up to twice the screen's width.
- A suggestion is dropped by any other key that looks, picks, moves or saves. Of two starts that are as
  good and as near, it's the later.
- A job that's moved by whole days counts as unsaved, even if it's daily and its line stays the same.
- Undo goes back to when the file was opened, even past a save, and picks the job that it moves.
- A moved time is written as HH:MM. Day names keep their capitals, and days that cover the whole week
  are left as written.
- If the file was changed or removed since it was opened or last saved, the save is refused. If
  there are no moves to save, `s` still reads the file, and warns if it has changed.
- A save can fail after it has replaced the file, which a power cut could still take back. The jobs that
  it changed then count as unsaved, wherever they're moved, until a save succeeds.
- `q` asks about unsaved moves, and Ctrl-C and signals don't. However it ends, unsaved moves are listed
  on standard error.
- It exits with 0 after `q`, 130 after Ctrl-C, 1 if it can't read the file or use the terminal, and 2
  for a wrong command line.
