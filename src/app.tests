import tasks
import ./harness { disk_with, write_file }
import ./messages { Message }
import ./model { Spelling }

const backup = "daily 02:00 30m backup\n"

with Fs, Disk, FileInfo, FileControl = disk_with(backup)

// Opens the file as it is now, and moves its first job this much later.
fn app_after_a_nudge(minutes: Int) -> App {
  var app = App.new("jobs", Fs.files["jobs"])
  app.perform(:pick_next)
  app.perform(:nudge(minutes))
  app
}

// The one message in the app's reply.
fn said(app: App) -> Message {
  [message] = messages.for_reply(app, name_width: 80) else panic("there isn't just one message")
  message
}

// Saves on a disk that fails once, after this many of the save's steps.
fn App.save_with_a_fault(edit self, step: Int) {
  Fs.failing_changes = [step]
  @save()
  Fs.failing_changes = []
}

// Moves the first job to 02:05, and saves it with a fault at each step in turn.
fn app_after_a_faulty_save() -> App {
  var app = app_after_a_nudge(5)
  app.save_with_a_fault(each(0..10))
  app
}

test "after a failed save and an undo, the job counts as saved exactly if the file has its time" {
  var app = app_after_a_faulty_save()
  app.perform(:undo)
  expect app.unsaved().is_empty() == (Fs.files["jobs"] == backup)

  app.save()
  expect app.unsaved().is_empty() and Fs.files["jobs"] == backup
}

test "what a failed save left in the file isn't taken for someone else's edit" {
  var app = app_after_a_faulty_save()
  app.perform(:nudge(5))
  app.save()
  expect said(app) == :note("Saved the new times of 1 job.")
  expect Fs.files["jobs"] == "daily 02:10 30m backup\n"
}

test "someone else's edit is kept after a failed save too" {
  var app = app_after_a_faulty_save()
  write_file("# theirs")
  app.perform(:nudge(5))
  app.save()
  expect app.unsaved() == [0] and Fs.files["jobs"] == "# theirs"
}

test "someone who puts back the file as it was opened has changed it" {
  var app = app_after_a_faulty_save()
  app.save()
  write_file(backup)
  app.perform(:nudge(5))
  app.save()
  expect app.unsaved() == [0] and Fs.files["jobs"] == backup
}

test "with no new moves, a save still tells me if my saved ones were overwritten or removed" {
  var app = app_after_a_faulty_save()
  app.save()
  app.save()
  expect said(app) == :note("There's nothing to save.")

  write_file(backup)
  app.save()
  expect said(app) is :warning(text) and text.contains("Something else has changed the file.")
  expect Fs.files["jobs"] == backup

  io.remove("jobs")
  app.save()
  expect said(app) is :warning(why) and why.contains("no such file")
  expect not Fs.files.has("jobs")
}

test "r doesn't make a move twice, or lose a later one, whether or not a failed save wrote it" {
  var app = app_after_a_faulty_save()
  (command, time) = each((Command.look(1), "02:05"), (:nudge(5), "02:10"), (:undo, "02:00"))
  app.perform(command)
  Fs.files["jobs"].extend("# theirs")
  app.reload()
  expect app.timing_text(0) == "daily {time}" and app.reply is :reloaded(_, 0)

  expected = "daily {time} 30m backup\n# theirs"
  expect app.unsaved().is_empty() == (Fs.files["jobs"] == expected)
  app.save()
  expect Fs.files["jobs"] == expected
}

test "a failed save counts for a line that has what it wrote, however that's spelled" {
  write_file("mon 02:00 1h a\nmon 02:00 1h b\n")
  var app = app_after_a_faulty_save()
  app.perform(:nudge(5))
  write_file(concat(["Mon ", Fs.files["jobs"]["mon 0".size..]]))
  app.reload()
  app.save()
  expect Fs.files["jobs"] == "Mon 02:10 1h a\nmon 02:00 1h b\n"
}

test "r doesn't take what a failed save left for a change" {
  var app = app_after_a_faulty_save()
  unsaved = app.unsaved()
  app.reload()
  expect said(app) == :note("The file hasn't changed.") and app.unsaved() == unsaved
}

test "after a save that couldn't even look at the file, r makes the whole move from an edited time" {
  var app = app_after_a_nudge(5)
  Fs.denied = ["jobs"]
  app.save()
  Fs.denied = []
  write_file(backup.replace("02:00", "04:00"))
  app.reload()
  expect app.reply == :reloaded(1, 0) and app.timing_text(0) == "daily 04:05"
}

type FaultStep = Int where 0 <= it < 8
type Action = later | earlier | undo | save | faulty_save(FaultStep)

test "through any moves and failed saves, what counts as saved is in the file" (
  actions: List<Action>,
) {
  var app = App.new("jobs", backup)
  app.perform(:pick_next)
  for action in actions {
    match action {
      :later => app.perform(:nudge(1))
      :earlier => app.perform(:nudge(-1))
      :undo => app.perform(:undo)
      :save => {
        app.save()
        expect app.unsaved().is_empty()
      }
      :faulty_save(step) => {
        app.save_with_a_fault(step)
        expect (app.reply is :warning(_)) == not app.unsaved().is_empty()
      }
    }

    if app.unsaved().is_empty() {
      expect Fs.files["jobs"] == "{app.timing_text(0)} 30m backup\n"
    }
  }
}

type Distance = Int where -1500 <= it <= 1500
type Save = not_tried | sound | faulty(FaultStep)
type Moves = List<(Distance, Save)> where 1 <= it.size <= 4

test "if a line has the times that I moved it to, or that a save left, r puts it where I had it" (
  written: model.Job,
  moves: Moves,
  spelling: Spelling,
) {
  write_file("{written.times(0)} 1m a")
  var app = App.new("jobs", Fs.files["jobs"]), moved = 0, in_file = 0
  app.perform(:pick_next)
  for (minutes, save) in moves {
    app.perform(:nudge(minutes))
    moved += minutes
    match save {
      :not_tried => {}
      :sound => app.save()
      :faulty(step) => app.save_with_a_fault(step)
    }

    if Fs.files["jobs"] == "{written.times(moved)} 1m a" { in_file = moved }
  }

  (edited_to, limit) = each((moved, written.limit_text()), (in_file, Text()))
  write_file("{written.respelled_times(edited_to, spelling)} 2m a {limit}")
  app.reload()

  reread = app.plan.jobs[0]
  expect reread.starts.map(start => (start + reread.shift) % 10080).sorted()
    == written.starts(moved).sorted()
  expect app.dropped.is_empty()
  if edited_to == moved {
    expect app.unsaved().is_empty() and app.plan.history.is_empty()
  }
}

test "of two operators who save at once, the one who loses keeps an unsaved move" {
  are_saved = simulate(only: [], () => tasks.map([5, 10], minutes => {
    var app = App.new("jobs", backup)
    app.perform(:pick_next)
    app.perform(:nudge(minutes))
    app.save()
    app.unsaved().is_empty()
  }))

  expect are_saved[0] != are_saved[1]
  expect Fs.files["jobs"] == backup.replace("02:00", if are_saved[0] { "02:05" } else { "02:10" })
}

test "two operators who save at once both get their moves in, with r" {
  contents = backup + "daily 02:00 10m logs\n"
  write_file(contents)
  _ = simulate(only: [], () => tasks.map([Command.pick_next, :pick_previous], pick => {
    var app = App.new("jobs", contents)
    app.perform(pick)
    app.perform(:nudge(5))
    app.save()
    app.reload()
    app.save()
  }))

  expect Fs.files["jobs"] == contents.replace("02:00", "02:05")
}
