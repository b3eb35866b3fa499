# Notes

## Open questions
- **Does a job that overlaps itself count twice?** The spec counts "jobs running at once". Here each
  run counts, so a job that starts every 5 minutes and takes 12 is up to three at once, as it is for
  the server.
- **How far may a suggestion move a job?** The spec sets no limit, so it may be anywhere in the
  week, even on other days. The operator sees the new time before accepting it.
- **Are a job's days part of its "time"?** Here they are. When a start crosses midnight, saving turns
  `mon-fri 00:00` into `sun-thu 23:55`, since leaving the days would move the job by almost a day.

## Rules that must always hold
1. A cell shows the most jobs that really run at the same moment in it. Jobs that only share the
   hour, or where one starts as another ends, aren't a pileup. Runs that cross midnight or the
   week's end count where they land.
2. Moving a job moves every one of its runs by the same amount, and no other job. The grid is never
   out of date.
3. Undo puts the week back exactly as it was before the last move.
4. A suggested move never raises the week's peak, and I'm told that nothing helps only when nothing
   does.
5. Saving changes only the times that I moved. My comments, spacing and unreadable lines stay, byte
   for byte.
6. The saved file gives the week that I saw on the screen.
7. A save never leaves half a file, or overwrites what someone else wrote since I opened it.
