// Which lines are read as jobs, and how the rest are reported.
import system { FakeDisk }
import ../harness { night, screen_after }

with Fs, Disk, FileInfo, FileControl = FakeDisk.new()

test "unreadable lines are announced, and e says what's wrong with each" {
  contents = night + "\ndaily 25:00 5m late"
  expect screen_after("", contents).contains("The grid leaves out 1 line that can't be read.")
  screen = screen_after("e", contents)
  expect screen.contains("6: daily 25:00 5m late") and screen.contains("expected a start such as")
  expect screen_after("e").contains("Every line was read.")
}

test "a long list of unreadable lines scrolls" {
  expect screen_after("e\x1b[F", "junk\n".repeat(50)).contains("50: junk")
}

test "a duration in one word is read whole" {
  screen = screen_after("", "mon 02:00 1h30m backup\nmon 03:10 10m report\n")
  expect screen.lines()[0].contains(" 2 jobs ") and screen.contains("Peak 2 at Mon 03:10")
  expect not screen.contains("leaves out")
}

test "a duration with a space in it is reported, left out and saved as it was" {
  contents = "mon 02:00 1h 30m backup\nmon 03:10 10m report\n"
  screen = screen_after("", contents)
  expect screen.lines()[0].contains(" 1 job ") and screen.contains("leaves out 1 line ")
  expect screen.contains("Mon  ·  ·  · [1] · ")

  listed = screen_after("e", contents)
  expect listed.contains("1: mon 02:00 1h 30m backup")
  expect listed.contains("a duration is written as one word, like 1h30m")

  expect screen_after("ee\t>s", contents).contains("Saved")
  expect Fs.files["jobs"] == "mon 02:00 1h 30m backup\nmon 04:10 10m report\n"
}

test "a name can't begin with a duration, but may have one later or just look like one" {
  names = ["7z archive", "3d-render", "backup 30m", "5m", "30d purge"]
  contents = names.map(name => "mon 02:00 10m {name}\n").join("")
  screen = screen_after("", contents)
  expect screen.lines()[0].contains(" 3 jobs ") and screen.contains("Peak 3 at Mon 02:00")
  expect screen.contains("leaves out 2 lines")

  listed = screen_after("e", contents)
  expect listed.contains("4: mon 02:00 10m 5m") and listed.contains("5: mon 02:00 10m 30d purge")
}

test "a repeat that ends when it starts is reported, left out and saved as it was" {
  contents = """
    daily 00:00-00:00/1h 10m poll
    mon 2:00-02:00/30m 5m ping
    daily 00:00/1h 10m sync @00:00-00:00
    mon 02:00-02:01/1h 5m once
    """
  screen = screen_after("", contents)
  expect screen.lines()[0].contains(" 2 jobs ") and screen.contains("Peak 2 at Mon 02:00")
  expect screen.lines()[2..9].join("").count("1") == 167

  listed = screen_after("e", contents)
  expect listed.contains("1: daily 00:00-00:00/1h") and listed.contains("2: mon 2:00-02:00/30m")
  expect listed.count("a repeat can't end when it starts; 00:00/1h runs all day") == 2

  expect screen_after("k.s", contents).contains("Saved")
  expect Fs.files["jobs"] == contents.replace("02:00-02:01", "02:05-02:06")
}

test "a file whose lines end in CR alone is reported, and one with CR LF is read" {
  contents = "{each("", "# jobs\r")}mon 02:00 1h backup\rmon 02:10 10m report\r"
  screen = screen_after("", contents)
  expect screen.lines()[0].contains(" 0 jobs") and screen.contains("leaves out 1 line ")

  listed = screen_after("e", contents)
  expect listed.contains("1: {contents[..6]}") and listed.contains("lines must end in LF or CR LF")

  mended = screen_after("", contents.replace("\r", "\r\n"))
  expect mended.lines()[0].contains(" 2 jobs ") and mended.contains("Peak 2 at Mon 02:10")
  expect not mended.contains("leaves out")
}

test "e shows the right form for a limit that can't be read" {
  (ending, form) = each(
    ("mail @ops", "expected @fixed, @22:00-06:00, @sat,sun or @mon-fri 00:00-07:00"),
    ("@fixed", "expected a name before the limit, as in backup @fixed"),
    ("a @fixed @sat", "expected @fixed alone, or else windows such as @22:00-06:00"),
  )
  expect screen_after("e", "mon 02:00 10m {ending}\n".repeat(each(1, 20))).contains(form)
}
