// The week's grid, the header above it, the cursor, and screens of any size.
import system { FakeDisk }
import extra/tui
import ../harness {
  background_of, down, frame_after, left, line_with, night, right, screen_after, up,
}

with Fs, Disk, FileInfo, FileControl = FakeDisk.new()

test "the grid shows each hour's peak, and opens on the week's" {
  screen = screen_after("")
  expect screen.contains("4 jobs") and screen.contains("Peak 3 at Tue 02:25")
  expect screen.contains("Mon  ·  ·  2  ·  · ")
  expect screen.contains("Tue  ·  · [3] 1  · ")
  expect screen.contains("Sun  ·  ·  1  ·  · ")
}

test "the hours and the days are named beside their cells" {
  screen = screen_after("")
  hours = List.filled_by(24, hour => hour.zero_pad(2)).join(" ")
  expect screen.lines()[1].trim_end() == "        {hours}"
  expect screen.lines()[2..9].map(line => line[4..8]).join("") == "Mon Tue Wed Thu Fri Sat Sun "
}

test "a count that would fill its cell shows as +" {
  (length, shown) = each((99, "99 "), (100, " + "), (999, " + "), (1000, " + "))
  expect screen_after("", "daily 00:00/1m {length}m a").contains("Tue {shown.repeat(23)}")
}

test "neighboring counts don't run together" {
  contents = "mon 02:00 10m a\n".repeat(111)
    + "mon 03:00 10m b\n".repeat(11)
    + "mon 04:00 10m c\n".repeat(99)
  screen = screen_after("", contents)
  expect screen.contains("Mon  ·  · [+]11 99  · ")
  expect screen.contains("Mon 02:00–03:00 · 111 jobs, at most 111 at once")
  expect screen_after(down, contents).contains("Mon  ·  ·  + 11 99  · ")
  expect screen_after("", contents, (120, 24)).contains("[111] 11  99 ")
}

test "a busier cell is hotter" {
  expect background_of(frame_after(""), "[3]") == :numbered(214)
  expect background_of(frame_after(right), "[1]") == :numbered(17)
}

test "with a high peak, red also covers counts a little below it" {
  contents =
    "mon 02:00 10m a\n".repeat(50) + "mon 04:00 10m b\n".repeat(44) + "mon 06:00 10m c\n".repeat(43)
  frame = frame_after("", contents)
  expect background_of(frame, "50 ") == :numbered(160)
  expect background_of(frame, "44 ") == :numbered(160)
  expect background_of(frame, "43 ") == :numbered(130)

  screen = frame.text()
  expect line_with(screen, "Most at once").words().list().join(" ")
    == "Most at once 0 1 2 9 16 23 30 37 44 more"
  expect screen.contains("at once +++++{"·".repeat(25)}")
}

test "an empty file is an empty week" { expect screen_after("", "").contains("0 jobs") }

test "the arrows move the cursor, round the ends of the week" {
  expect screen_after(down).contains("Wed  ·  · [2]")
  expect screen_after(up + up).contains("Sun  ·  · [1]")
  expect screen_after(up + left.repeat(3))
    .lines()
    .any(line => line.contains("Sun") and line.ends_with("[·]"))
}

test "p goes to the next cell that's at the peak" {
  expect screen_after("p", "tue,sat 05:00 5m a").contains("Sat 05:00–06:00")
  expect screen_after("pp", "tue,sat 05:00 5m a").contains("Tue 05:00–06:00")
}

test "the week stretches to the edge of a large terminal" {
  rows = frame_after("", size: (150, 50)).runs()
  colored = rows.filter(row => row.last() is some(run) and run.style.background != :usual)
  expect colored.count(row => tui.row_width(row) == 150) >= 21
}

test "a narrow terminal has even cells, and still shows the peak" {
  screen = screen_after("j.", size: (60, 24))
  expect screen.contains("Tue · · 3 1{" ·".repeat(20)}")
  expect screen.contains("1 unsaved") and screen.contains("Peak 3 at Tue 02:25")
}

test "any size of terminal can be drawn" {
  columns = each(0, 1, 5, 27, 40, 79)
  rows = each(0, 1, 3, 12, 24)
  screen = screen_after(right, size: (columns, rows))
  _ = frame_after(each("jb", "?", "e", "j.q"), night + "\njunk", (columns, rows))
  if columns >= 27 and rows >= 12 { expect screen.contains("Sun") }
}
