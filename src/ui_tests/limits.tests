// Fixed jobs and windows: how they are shown, what they do to a nudge or an offer, and w.
import system { FakeDisk }
import ../harness { down, line_with, night, right, screen_after, up, without_blanks }

with Fs, Disk, FileInfo, FileControl = FakeDisk.new()

test "the picked job's limit is shown with it" {
  limit = each("@fixed", "@sat @mon 01:00-03:30")
  expect screen_after("j", "mon 02:00 50m backup {limit} # why")
    .contains("• backup  mon 02:00 for 50m  {limit}")
}

test "the hour's list marks fixed jobs and outside ones, however long their names are" {
  tail = each("", "-long".repeat(20))
  contents = ["a{tail} @fixed", "b{tail} @sat", "c{tail} @mon", "d{tail}"]
    .map(ending => "mon 02:00 10m {ending}\n")
    .join("")
  screen = screen_after("", contents, (each(52, 80, 140), 24))
  marks = ["│  a", "│  b", "│  c", "│  d"].map(
    start => line_with(screen, start).cut('[').1?.cut(']').0 else ""
  )
  expect marks == ["fixed", "outside", "", ""]
}

test "the marks and the count of outside jobs follow a move and its undo" {
  contents = "mon 01:30 1h a @02:00-04:00"
  outside = screen_after(each("j", "j>u"), contents)
  expect outside.contains("1 job is outside its windows.") and outside.contains("a [outside]")
  expect outside.contains("for 1h  @02:00-04:00 [outside]")
  expect not screen_after("j>{right}", contents).contains("outside")
}

test "the count of outside jobs is shown beside any reply, however long the job's line is" {
  (keys, reply) = each(
    ("", "leaves out 20 lines"),
    ("e", "Saving keeps these"),
    ("j.b", "inside its windows."),
    ("j.u", "Undone: "),
  )
  job = "mon,tue,wed 02:00-03:00/30m 5m {"long ".repeat(each(1, 500))}{"@12:00-14:00 ".repeat(each(1, 500))}\n"
  screen = screen_after(keys, job.repeat(2) + "junk\n".repeat(20))
  expect screen.contains("2 jobs are outside their windows.") and screen.contains(reply)
}

test "a job that's outside counts in the grid, and can be saved" {
  screen = screen_after("j.s", "mon 02:00 1h a @sat\nmon 02:00 1h b @fixed")
  expect screen.contains("Peak 2 at Mon 02:05") and screen.contains("1 job is outside")
  expect Fs.files["jobs"] == "mon 02:05 1h a @sat\nmon 02:00 1h b @fixed"
}

test "a fixed job can't be nudged, and there's nothing to undo" {
  (key, contents) = (each("[", "]", ",", ".", "<", ">"), "daily 01:00 2h index @fixed")
  screen = screen_after("j{key}", contents)
  expect screen.contains("Not moved: this job is fixed.") and not screen.contains("unsaved")
  expect screen_after("j{key}u", contents).contains("There's nothing to undo.")
}

test "a job that fits can be nudged until its last run ends as the window closes" {
  contents = "mon-fri 08:00-17:00/1h 15m import @mon-fri 08:00-18:00"
  for (key, run) in [("[", "Mon 07:59"), (">", "Mon 18:00")] {
    screen = screen_after("j{key}", contents)
    expect screen.contains("Not moved: a run at {run} would be outside this job's windows.")
    expect not screen.contains("unsaved")
    expect screen_after("j{key}u", contents).contains("There's nothing to undo.")
  }

  expect not screen_after("j{".".repeat(9)}", contents).contains("Not moved")
  expect screen_after("j{".".repeat(10)}", contents).contains("Not moved: a run at Mon 17:50")
  _ = screen_after("j{".".repeat(10)}s", contents)
  expect Fs.files["jobs"] == "mon-fri 08:45-17:45/1h 15m import @mon-fri 08:00-18:00"
}

test "a job may be nudged across the week's end, where its windows join" {
  contents = "sun 23:30 3h stats @sun @mon 00:00-03:30  # weekly"
  expect screen_after("jb", contents).contains("No other start time helps stats.")
  expect screen_after("j>]", contents).contains("Not moved: a run at Mon 00:31")
  _ = screen_after("j>]s", contents)
  expect Fs.files["jobs"] == "mon 00:30 3h stats @sun @mon 00:00-03:30  # weekly"
}

test "a nudge may hop between windows" {
  contents = "mon 02:00 10m a @02:00-02:10 @03:00-03:10"
  expect screen_after("j>", contents).contains("• a  mon 03:00")
  expect screen_after("j.", contents).contains("Not moved")
}

test "a job that's outside is nudged freely until it lands inside, and undo puts it back" {
  contents = "mon 01:00 10m a @02:00-03:00"
  expect screen_after("j<,", contents).contains("• a  sun 23:55")
  expect screen_after("j><", contents).contains("Not moved: a run at Mon 01:00")
  expect screen_after("j><u<", contents).contains("• a  mon 00:00")
}

test "b offers the best start that fits, and leaves a fixed job alone" {
  contents = "daily 02:00 50m backup @01:00-03:30\ndaily 01:00 2h index @fixed\n"
  offered = screen_after("jb", contents)
  expect offered.contains("Better: daily 02:40 (40m later).") and not offered.contains("brings")
  expect screen_after("jb", contents.replace(" @01:00-03:30", "")).contains("Better: daily 03:00")
  expect screen_after("jb\r]", contents).contains("Not moved: a run at Mon 02:41")
  expect screen_after("jb\r]b", contents).contains("This job's windows are in the way")
  expect screen_after("jb\r]bjb", contents).contains("This job is fixed")

  keys = "jb\r]bj[],.<>b\rs"
  expect screen_after(keys, contents).contains("Saved the new times of 1 job.")
  expect Fs.files["jobs"] == "daily 02:40 50m backup @01:00-03:30\ndaily 01:00 2h index @fixed\n"
  expect screen_after("{keys}u", contents).contains("backup is back at daily 02:00.")
}

test "an offer may be on other days, unless the windows name them" {
  contents = "mon-fri 00:00 40m export @00:00-07:00\nmon 00:00 7h rebuild"
  expect screen_after("jb", contents).contains("Better: tue-sat 00:00 (1d later).")
  screen = screen_after("jb", contents.replace("@", "@mon-fri "))
  expect screen.contains("windows are in the way") and not screen.contains("Better")
}

test "a job that's outside is offered a start inside, unless that raises the week's peak" {
  contents = "mon 12:00 1h report @mon 02:00-03:00\nmon 02:00 1h backup\n"
  refused = screen_after("{right.repeat(10)}jb\r", contents)
  expect refused.contains("• report  mon 12:00") and not refused.contains("unsaved")
  expect screen_after("{right.repeat(10)}jb", contents)
    .contains("Every start that fits this job's windows would raise the week's peak.")

  busier = contents + "fri 09:00 1h a\n".repeat(2)
  keys = "{up.repeat(4)}{right.repeat(3)}jb"
  offered = without_blanks(screen_after(keys, busier))
  expect offered.contains(without_blanks("Better: mon 02:00 (10h earlier)."))
  expect offered.contains(without_blanks("That brings it inside its windows. The peak stays 2,"))
  expect offered.contains(without_blanks("but this job's worst pileup rises from 1 to 2."))
  expect screen_after("{keys}\r", busier).contains("Peak 2 at Mon 02:00")
}

test "an offer that brings a job inside says what it does to the peak" {
  (other, effect) =
    each(("", "The peak stays 1."), ("tue 12:00 1h other", "The week's peak falls from 2 to 1."))
  expect screen_after("jb", "tue 12:00 1h vacuum @22:00-06:00\n{other}")
    .contains("That brings it inside its windows. {effect}")
}

test "b says so if no start fits" {
  expect screen_after("jb", "mon 03:00 2h scrub @03:00-04:59").contains("No start fits")
}

test "w leads to each outside job, to be moved inside" {
  contents =
    "tue 12:00 1h vacuum @22:00-06:00\nmon,wed 03:00 2h scrub @mon 03:00-05:00 @wed 03:00-04:00"
  (keys, shown, count) = each(
    ("", "No job is picked.", "2 jobs are outside"),
    ("w", "• vacuum  tue 12:00", "2 jobs are outside"),
    ("w", "Tue 12:00–13:00", "2 jobs are outside"),
    ("wb", "Better: tue 05:00 (7h earlier).", "2 jobs are outside"),
    ("wb\r", "• vacuum  tue 05:00", "1 job is outside"),
    ("wb\rw", "• scrub  mon,wed 03:00", "1 job is outside"),
    ("wb\rw", "Wed 03:00–04:00", "1 job is outside"),
    ("wb\rwb", "No start fits this job's windows.", "1 job is outside"),
    ("wb\rwb.", "• scrub  mon,wed 03:05", "1 job is outside"),
    ("wb\rwb.uu", "vacuum is back at tue 12:00.", "2 jobs are outside"),
  )
  screen = screen_after(keys, contents)
  expect screen.contains(shown) and screen.contains(count)
  if keys.ends_with("uu") { expect not screen.contains("unsaved") }
}

test "w goes on from the picked job in the file's order, and wraps round" {
  contents = "fri 09:00 1h a @sat\nmon 02:00 1h b\nmon 05:00 1h c @sat\ntue 02:00 1h d @fixed"
  (keys, name) = each(("w", "a"), ("ww", "c"), ("www", "a"), ("jw", "c"), ("{down}jw", "a"))
  expect screen_after(keys, contents).contains("• {name}  ")
  expect screen_after("ww", "fri 09:00 1h a @sat") == screen_after("w", "fri 09:00 1h a @sat")
}

test "w looks where the first run that doesn't fit starts, counting from Monday" {
  expect screen_after("w", "sun 23:30 2h a @sun").contains("Sun 23:00–00:00")
  expect screen_after("w", "sun 20:00/6h 5m a @sat").contains("Mon 02:00–03:00")
  expect screen_after("w>w", "wed,sun 23:30 5m a @sat").contains("Mon 00:00–01:00")
}

test "w says so if no job is outside" {
  screen = screen_after("jw", each("mon 02:00 10m b @FIXED\nmon 02:00 10m c @ops", "", night))
  expect screen.contains("No job is outside its windows.")
}
