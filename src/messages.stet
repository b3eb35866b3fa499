// The words of each reply, and of the notices that outlast one. view.stet places and colors them.
import extra/tui
import ./advice { Obstacle, Suggestion }
import ./app { App, Note, Warning }
import ./carry_over { DroppedMove }
import ./schedule { Schedule }
import ./week { minutes_text, moment_text, shift_text }

// A paragraph of a reply. An offer is followed by its effect.
pub type Message = note(Text) | warning(Text) | offer(Text) | effect(Text)

// A dropped job's name is cut at `name_width` columns, to leave room for what follows it.
pub fn for_reply(app: App, name_width: Size) -> List<Message> {
  match app.reply {
    :nothing => []
    :opened => about_file(app.file.schedule)
    :note(note) => [:note(note_text(app, note))]
    :warning(warning) => [:warning(warning_text(warning))]
    :offer(index, suggestion) => about_offer(app, index, suggestion)
    :no_offer(index, obstacle) => [
      :note(obstacle_text(obstacle, app.file.schedule.entries[index].name)),
    ]
    :reloaded(kept_count, dropped_count) => {
      dropped = app.dropped.last_items(dropped_count)
      [about_moves(kept_count, dropped, name_width)] + about_file(app.file.schedule)
    }
  }
}

// How many unreadable lines and dropped moves the grid leaves out. These aren't part of the reply,
// which the next key can replace before it's drawn.
pub fn left_out_counts(app: App) -> List<Text> {
  var counts = List<Text>()
  unreadable = app.file.schedule.unreadable.size
  if unreadable > 0 {
    counts.push(unreadable.with_noun("unreadable line", "unreadable lines"))
  }

  dropped = app.dropped.size
  if dropped > 0 {
    counts.push(dropped.with_noun("dropped move", "dropped moves"))
  }

  counts
}

pub fn outside_text(count: Int) -> Text {
  jobs = count.with_noun("job is outside its windows", "jobs are outside their windows")
  "{jobs}. Press w to pick the next."
}

// What needs saying about a file that has just been read, if anything does.
fn about_file(schedule: Schedule) -> List<Message> {
  if not schedule.unreadable.is_empty() {
    lines = schedule.unreadable.size.with_noun("line", "lines")
    return [:warning("The grid leaves out {lines} that can't be read. Press e to see why.")]
  }

  if schedule.entries.is_empty() {
    [:note("This file has no jobs. Press ? to see how to write one.")]
  } else {
    []
  }
}

fn about_moves(kept_count: Size, dropped: [DroppedMove], name_width: Size) -> Message {
  kept = kept_count.with_noun("move", "moves")
  counts = "Read the file again: {kept} kept, {dropped.size.with_commas()} dropped."
  first = dropped.first() else return :note(counts)
  :warning("{counts} First dropped: {tui.truncate(first.entry.name, name_width)}")
}

fn note_text(app: App, note: Note) -> Text {
  match note {
    :undone(index) =>
      "Undone: {app.file.schedule.entries[index].name} is back at {app.timing_text(index)}."
    :no_job_outside => "No job is outside its windows."
    :saved(count) => "Saved the new times of {count.with_noun("job", "jobs")}."
    :nothing_to_save => "There's nothing to save."
    :file_unchanged => "The file hasn't changed."
  }
}

fn warning_text(warning: Warning) -> Text {
  match warning {
    :no_job_in_hour => "Nothing runs in this hour. Move to a busier cell to pick a job."
    :no_job_picked => "Pick a job first, with Tab."
    :not_moved(:fixed) => "Not moved: this job is fixed."
    :not_moved(:run_outside(start)) =>
      "Not moved: a run at {moment_text(start)} would be outside this job's windows."
    :nothing_to_undo => "There's nothing to undo."
    :save_failed(:would_overwrite) =>
      "Not saved: something else has changed the file. Press r to read it again."
    :save_failed(:cannot_write(error)) => "Not saved: {error.unquoted()}"
    :save_failed(:has_changed) => "Something else has changed the file. Press r to read it again."
    :save_failed(:cannot_check(error)) => "Can't check the file: {error.unquoted()}"
    :cannot_read(error) => "Can't read the file: {error.unquoted()}"
  }
}

fn about_offer(app: App, index: Size, suggestion: Suggestion) -> List<Message> {
  timing = app.timing_text(index, suggestion.later_by)
  inside = if app.plan.is_outside[index] { "That brings it inside its windows. " } else { "" }
  [
    :offer("Better: {timing} ({shift_text(suggestion.later_by)}). Enter moves it there."),
    :effect(inside + effect_text(suggestion, app.plan.peak())),
  ]
}

fn obstacle_text(obstacle: Obstacle, name: Str) -> Text {
  match obstacle {
    :fixed => "This job is fixed, so it has no other start time."
    :nothing_helps => "No other start time helps {name}."
    :windows_in_the_way => "This job's windows are in the way: every better start is outside them."
    :nothing_fits => "No start fits this job's windows."
    :peak_would_rise => "Every start that fits this job's windows would raise the week's peak."
  }
}

// Names the most important thing that the move would change. It's for the better, unless the move
// brings the job inside its windows.
fn effect_text(suggestion: Suggestion, peak: Int) -> Text {
  if suggestion.peak < peak {
    return "The week's peak falls from {peak} to {suggestion.peak}."
  }

  Suggestion { before, after, .. } = suggestion
  if after == before { return "The peak stays {peak}." }

  goes = if after < before { "falls" } else { "rises" }
  change = if after.worst != before.worst {
    "worst pileup {goes} from {before.worst} to {after.worst}"
  } else if after.minutes_at_worst != before.minutes_at_worst {
    "time at {after.worst} at once {goes} from {minutes_text(before.minutes_at_worst)} to {minutes_text(after.minutes_at_worst)}"
  } else {
    "overlap with others {goes} from {minutes_text(before.overlap)} to {minutes_text(after.overlap)}"
  }

  "The peak stays {peak}, but this job's {change}."
}
