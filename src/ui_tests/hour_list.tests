// The list of the jobs behind the cursor's cell, and picking one of them.
import system { FakeDisk }
import ../harness { left, line_with, right, screen_after, without_blanks }
import ../week

with Fs, Disk, FileInfo, FileControl = FakeDisk.new()

test "the jobs behind the cell are listed on a timeline" {
  screen = screen_after("")
  expect screen.contains("Tue 02:00–03:00 · 4 jobs, at most 3 at once")
  expect screen.contains("at once 11111111112233322211·····11111")
  expect line_with(screen, "backup").contains("Tue 02:00 30m        ━━━━━━━━━━━━━━━   ")
  expect line_with(screen, "vacuum").contains("Tue 02:25 10m                    ╺━━━━╸  ")
}

test "the list follows the cursor" {
  screen = screen_after(right)
  expect screen.contains("1 job,") and line_with(screen, "report").contains("Tue 02:50 20m")
  expect not screen.contains("backup")
  expect screen_after(left).contains("Nothing runs in this hour.")
}

test "Monday's list has a run that began on Sunday" {
  screen = screen_after("", "sun 23:00 2h late\nmon 00:00/20m 5m often")
  expect line_with(screen, "late").contains("Sun 23:00 2h")
  expect line_with(screen, "often").contains("Mon 00:00 5m ×3")
}

test "a list that doesn't fit says so" {
  expect screen_after("", "mon 02:00 5m job\n".repeat(30)).contains(" of 30")
}

test "Tab and Shift-Tab go round the cell's jobs" {
  expect screen_after("\t").contains("• backup  daily 02:00 for 30m")
  expect screen_after(each("\t\t", "jj", "jjjk")).contains("• export  mon-fri 02:20 for 20m")
  expect screen_after("\x1b[Z").contains("• report  tue 02:50")
  expect screen_after("jjjjj").contains("• backup  daily")
  expect screen_after(left + "\t").contains("Move to a busier cell")
}

test "picking turns the pages of a long list" {
  var contents = ""
  for number in 1..=30 { contents.add("mon 02:00 5m job{number}\n") }
  screen = screen_after("k", contents)
  expect screen.contains("–30 of 30") and line_with(screen, "job30").contains("██▌")
}

test "the picked job's other cells are marked" {
  screen = screen_after("jj")
  expect screen.contains("Fri  ·  ·  2• · ") and screen.contains("Sat  ·  ·  1  · ")
}

test "jobs whose long names begin alike can be told apart by picking them" {
  backups = """
    daily 02:00 5m /usr/local/bin/backup-database.sh --name orders
    daily 02:00 5m /usr/local/bin/backup-database.sh --name users
    """
  size = each((80, 24), (200, 50))
  expect screen_after("j", backups, size).contains("--name orders  daily 02:00")
  expect screen_after("jj", backups, size).contains("--name users  daily 02:00")
}

type Columns = Int where 80 <= it <= 200
type Rows = Int where 24 <= it <= 60
type NameWords = Int where 1 <= it <= 20
type DayCount = Int where 1 <= it <= 6

test "the picked job's name and times are shown whole, on any screen that's large enough" (
  columns: Columns,
  rows: Rows,
  words: NameWords,
  day_count: DayCount,
) {
  stem = each("--arg", "dir/", "数据")
  name = List.filled_by(words, word => "{stem}{word}").join(" ")
  times = "{week.day_names[..day_count].join(",")} 09:00-17:00/30m"
  screen = screen_after("j.b", "{times} 1h30m {name}\nmon 09:00 3h other", (columns, rows))
  moved = times.replace(":00", ":05")
  expect without_blanks(screen).contains(without_blanks("• {name} {moved} for 1h30m (5m later)"))
  expect screen.contains("Better: ") and screen.contains("q quit")
}

test "an enormous name doesn't push the job's times or the offer off the screen" {
  screen = screen_after("jb", "mon 02:00 5m {"long ".repeat(500)}\nmon 02:00 5m other")
  expect screen.contains("mon 02:00 for 5m") and screen.contains("Better: mon 02:05")
}
