// These tests run the real main on a fake terminal. Time is simulated, so waiting takes no time.
import sockets { FakeSignals }
import system { FakeEnv, FakeLog, FakeStdin, FakeStdout }
import tasks
import unix { FakeTerminal }
import extra/tui { Color }
import ./harness { disk_with, write_file }
import ./model { Key }

const nightly = "# Nightly\ndaily 02:00 30m backup\ndaily 02:00 10m logs\n"

with Env = FakeEnv { vars: Map(), arguments: ["jobs"] },
  Fs, Disk, FileInfo, FileControl = disk_with(nightly),
  Log = FakeLog.new(),
  Signals = FakeSignals.new(),
  Stdin = FakeStdin { input: [], stays_open: true },
  Stdout, Console = FakeStdout.new(),
  Terminal = FakeTerminal.new()

test "q quits, and the terminal is put back" {
  // If the q were lost, the program would rightly keep running.
  run_as_written()
  Stdin.after(2s, "q")
  expect main() == 0 and Terminal.mode is :normal
  expect Stdout.out.contains("Peak 2 at Mon 02:00")
}

test "Ctrl-C isn't a success" {
  run_as_written()
  Stdin.after(1s, "\x03")
  expect main() == 130
}

test "the terminal is put back after SIGTERM" {
  run_as_written()  // If the signal were lost, the program would rightly keep running.
  Signals.after(1s, :term)
  _ = main()
  expect Terminal.mode is :normal and Signals.exit_signal == :term
}

test "it says so if there's no terminal" {
  Terminal.attached = false
  expect main() == 1 and Log.lines.any(line => line.contains("can't use the terminal"))
}

test "it says so if the file is missing" {
  run_as_written()
  _ = Fs.files.swap_remove("jobs")
  expect main() == 1 and Log.lines.any(line => line.contains("no such file"))
}

test "an edit that was made while the grid was open is kept" {
  run_as_written()
  Stdin.after(2s, "j.s")
  Stdin.after(3s, "\x03")
  _ = tasks.all(main, () => {
    _ = tasks.sleep(1s)
    write_file("# theirs")
  })

  expect Stdout.out.contains("something else has changed") and Fs.files["jobs"] == "# theirs"
}

test "q asks about unsaved moves, and s then saves them" {
  run_as_written()
  Stdin.after(1s, "j.q")
  Stdin.after(2s, "s")
  expect main() == 0 and Stdout.out.contains("Save before you quit?")
  expect Fs.files["jobs"] == "# Nightly\ndaily 02:05 30m backup\ndaily 02:00 10m logs\n"
  expect Log.lines.is_empty()
}

test "moves that are abandoned leave the file alone, and are listed" {
  run_as_written()
  (keys, code) = each(("qd", 0), ("\x03", 130))
  Stdin.after(1s, "j.{keys}")
  expect main() == code and Fs.files["jobs"] == nightly
  expect Log.lines == ["heatgrid: not saved: line 2: daily 02:05 30m backup"]
}

test "an abandoned move is listed with its job's limit" {
  run_as_written()
  write_file("daily 02:00 30m backup @22:00-06:00 # nightly")
  Stdin.after(1s, "j.qd")
  expect main() == 0
  expect Log.lines == ["heatgrid: not saved: line 1: daily 02:05 30m backup @22:00-06:00"]
}

test "it doesn't quit if the save fails" {
  run_as_written()
  Fs.free_bytes = 0
  Stdin.after(1s, "j.qs")
  Stdin.after(2s, "\x03")
  expect main() == 130 and Stdout.out.contains("Not saved")
}

test "q asks about a saved move that has been undone" {
  run_as_written()
  Stdin.after(1s, "j.suq")
  Stdin.after(2s, "s")
  expect main() == 0 and Stdout.out.contains("Save before you quit?")
  expect Fs.files["jobs"] == nightly
}

test "bytes that aren't text, and other systems' line endings, survive a save" {
  run_as_written()
  rest = concat([" 5m caf", [0xe9], "\r\n# ", [0xff, 0], "\r\n\n", [0xc3]])
  write_file(concat(["\u{feff}mon 02:00", rest]))
  Stdin.after(1s, "j.sq")
  Stdin.after(2s, "\x03")  // If the save were refused, q would wait for an answer.
  expect main() == 0 and Fs.files["jobs"] == concat(["\u{feff}mon 02:05", rest])
}

// What has been drawn so far.
fn screen_text() -> Text {
  var screen = tui.Pane.new(80, 24, 0)
  _ = screen.push(Stdout.out)
  screen.frame(0).text()
}

test "a daily job that's moved by a day is unsaved until a save, which changes no byte" {
  run_as_written()
  write_file("daily 02:00 10m a\n")
  Stdin.after(1s, "\t{">".repeat(24)}")
  Stdin.after(3s, "s")
  Stdin.after(5s, "q")
  (code, _) = tasks.all(main, () => {
    _ = tasks.sleep(2s)
    expect screen_text().contains("daily 02:00 for 10m (1d later)")
    expect screen_text().contains("1 unsaved")
    _ = tasks.sleep(2s)
    expect screen_text().contains("Saved the new times of 1 job.")
  })

  expect code == 0 and Fs.files["jobs"] == "daily 02:00 10m a\n"
  expect not Stdout.out.contains("Save before you quit?") and Log.lines.is_empty()
}

test "an escape code in a name reaches neither the screen nor the list at exit" {
  run_as_written()
  write_file("mon 02:00 1h a\x1b[31mb   c   @Mon\t0:00-9:00  # note\n")
  Stdin.after(1s, "\t.")
  Stdin.after(3s, "\x03")
  (code, _) = tasks.all(main, () => {
    _ = tasks.sleep(2s)
    expect screen_text().contains("• a?[31mb   c  mon 02:05")
  })

  expect code == 130
  expect Log.lines == [`heatgrid: not saved: line 1: mon 02:05 1h a\x1b[31mb   c @Mon 0:00-9:00`]
}

test "of a move that the file has, one that it lacks and one that it refuses, the last is listed" {
  run_as_written()
  write_file("mon 02:00 1h a\nmon 02:00 1h b\nmon 02:00 1h c\n")
  Stdin.after(1s, "j>j.j<")
  Stdin.after(3s, "r")
  Stdin.after(5s, "u")
  Stdin.after(7s, "u")
  Stdin.after(9s, "q")
  (code, _) = tasks.all(main, () => {
    _ = tasks.sleep(2s)
    write_file("mon 03:00 1h a\nmon 02:00 1h b\nmon 02:00 1h c @fixed\n")
    _ = tasks.sleep(2s)
    expect screen_text().contains("2 moves kept, 1 dropped. First dropped: c")
    expect screen_text().contains("1 unsaved")
    for reply in ["b is back at mon 02:00.", "There's nothing to undo."] {
      _ = tasks.sleep(2s)
      expect screen_text().contains(reply)
    }
  })

  expect code == 0 and Log.lines == ["heatgrid: dropped: mon 01:00 1h c"]
}

test "a dropped move stays counted and listed, though I make it again and save it" {
  run_as_written()
  write_file("mon 02:00 1h a\n")
  Stdin.after(1s, "j.")
  Stdin.after(3s, "r")
  Stdin.after(5s, "r\t.s")
  Stdin.after(7s, "q")
  (code, _) = tasks.all(main, () => {
    for text in ["", "mon 02:00 1h a\n"] {
      _ = tasks.sleep(2s)
      write_file(text)
    }

    _ = tasks.sleep(2s)
    expect screen_text().contains("1 dropped move")
  })

  expect code == 0 and Fs.files["jobs"] == "mon 02:05 1h a\n"
  expect Log.lines == ["heatgrid: dropped: mon 02:05 1h a"]
}

test "a dropped move is counted and listed, though r and s arrive together" {
  run_as_written()
  write_file("mon 02:00 1h alpha\nmon 02:00 1h beta\n")
  Stdin.after(1s, "j.j.")
  Stdin.after(3s, "rs")
  Stdin.after(5s, "\x1b[Cr")
  Stdin.after(7s, "q")
  (code, _) = tasks.all(main, () => {
    _ = tasks.sleep(2s)
    write_file("mon 02:00 1h alpha2\nmon 02:00 1h beta\n")
    for reply in ["Saved the new times of 1 job.", "The file hasn't changed."] {
      _ = tasks.sleep(2s)
      expect screen_text().contains(reply) and screen_text().contains("1 dropped move")
    }
  })

  expect code == 0 and Fs.files["jobs"] == "mon 02:00 1h alpha2\nmon 02:05 1h beta\n"
  expect Log.lines == ["heatgrid: dropped: mon 02:05 1h alpha"]
}

test "dropped moves are listed with their limits, before the unsaved ones" {
  run_as_written()
  contents = "mon 02:00 1h alpha @mon\nmon 02:00 1h beta\n"
  write_file(contents)
  Stdin.after(1s, "k>j.")
  Stdin.after(3s, "r")
  Stdin.after(5s, "r")
  Stdin.after(7s, "k<\x03")
  (code, _) = tasks.all(main, () => {
    for text in ["", contents] {
      _ = tasks.sleep(2s)
      write_file(text)
    }

    _ = tasks.sleep(2s)
    expect screen_text().contains("Peak 2 at Mon 02:00")
    expect screen_text().contains("2 dropped moves")
  })

  expect code == 130
  expect Log.lines == [
    "heatgrid: dropped: mon 02:05 1h alpha @mon",
    "heatgrid: dropped: mon 03:00 1h beta",
    "heatgrid: not saved: line 2: mon 01:00 1h beta",
  ]
}

// What an editor makes of a job's line.
table Fate   | line: Str                              | drops_move: Bool {
  untouched  | "mon 02:00 1h NAME @mon"               | false
  retimed    | "tue 04:00 2h NAME"                    | false
  renamed    | "mon 02:00 1h NAME-new"                | true
  removed    | ""                                     | true
  unreadable | "mon 02:00 1h 5m NAME"                 | true
  doubled    | "mon 02:00 1h NAME\ntue 02:00 1h NAME" | true
  fixed      | "tue 04:00 2h NAME @fixed"             | true
  hemmed_in  | "mon 02:00 1h NAME @02:00-03:00"       | true
}

type Round = Int where 0 <= it < 3
type Edits = List<(Round, Fate)> where 1 <= it.size <= 4
type Keys = List<Key> where it.size <= 3
type Exit = quit | ctrl_c | signal | input_ends | output_is_lost | terminal_is_gone

test "whatever follows r, and however the program ends, each dropped move is listed first" (
  edits: Edits,
  keys: Keys,
  exit: Exit,
) {
  set_time_limit(120s)
  run_as_written()
  var lines = List.filled_by(edits.size, at => Fate.untouched.line.replace("NAME", "job{at}"))
  write_file(lines.join("\n"))
  Stdin.after(1s, "k.".repeat(edits.size))
  Stdin.after(3s, "r")
  Stdin.after(5s, "r")
  Stdin.after(7s, "r" + keys.map(key => key.typed).join(""))
  match exit {
    :quit | :output_is_lost | :terminal_is_gone => Stdin.after(7s, "qd")
    :ctrl_c => Stdin.after(7s, "\x03")
    :signal => Signals.after(8s, :term)
    :input_ends => Stdin.stays_open = false
  }

  var expected = List<Text>()
  _ = tasks.all(() => {
    for round in 0..3 {
      _ = tasks.sleep(2s)
      for at, (edited_in, fate) in edits {
        if edited_in != round { continue }
        lines[at] = fate.line.replace("NAME", "job{at}")
        if fate.drops_move {
          expected.push("heatgrid: dropped: mon 02:05 1h job{at} @mon")
        }
      }

      write_file(lines.join("\n"))
    }

    Stdout.lost = exit is :output_is_lost
    Terminal.attached = exit is not :terminal_is_gone
  }, main)

  expect Log.lines.first_items(expected.size) == expected
  expect Log.lines.count(line => line.contains("dropped")) == expected.size
}

const sample: [u8] = embed "../sample.jobs"

test "the sample has limits, which its jobs fit, and its backup is offered a time at night" {
  var app = App.new("jobs", sample)
  expect app.plan.jobs.count(job => job.limit is not :any_time) == 5
  expect app.plan.outside_count() == 0 and app.file.schedule.unreadable.size == 1

  app.perform(:pick_next)
  app.perform(:suggest)
  app.perform(:accept)
  expect app.timing_text(0) == "daily 05:10" and app.plan.peak() < app.peak_as_read
}

test "on a 16-color terminal, only the sample's worst hour has the legend's red" {
  run_as_written()
  Env.vars["TERM"] = "xterm"
  write_file(sample)
  Stdin.after(2s, "q")
  (_, drawn) = tasks.all(main, () => {
    _ = tasks.sleep(1s)
    copy Stdout.out
  })

  var screen = tui.Pane.new(80, 24, 0)
  _ = screen.push(drawn)

  // The days are on rows 2 to 8, and the legend is below them.
  rows = screen.frame(0).runs()
  red = Color.numbered(9)
  red_texts = rows[2..=9].map(
    row => row.filter(run => run.style.background == red).map(run => run.text).join("")
  )
  expect red_texts == ["", "", "", "[6]", "", "", "", " 6 "]
  expect screen.frame(0).text().contains("Thu 02:00–03:00")
}
