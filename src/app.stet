// The state of the interface, and what the user can do to it. It knows nothing about the screen.
import io
import ./advice { Obstacle, Suggestion }
import ./carry_over { DroppedMove, carry_moves }
import ./job { Refusal, fits, may_move }
import ./layout
import ./plan { Plan }
import ./reload_rules { Reload }
import ./schedule_file { SaveFailure, ScheduleFile, Version, has_just_seen_in_file }
import ./storage
import ./week { Hour, Minute, hours_per_week, minutes_per_hour, wrap }

pub type Command =
  | look(hours: Int)
  | look_at_peak
  | pick_next
  | pick_previous
  | pick_outside
  | nudge(minutes: Int)
  | undo
  | suggest
  | accept

// How the last command went, which messages.stet puts into words. An offer lasts only until the
// next command, so it can't be accepted after the week has changed.
pub type Reply =
  | nothing
  | opened
  | note(Note)
  | warning(Warning)
  | offer(index: Size, Suggestion)
  | no_offer(index: Size, Obstacle)
  // The moves that it dropped are the last of the app's.
  | reloaded(kept_count: Size, dropped_count: Size)

pub type Note =
  | undone(index: Size)
  | no_job_outside
  | saved(job_count: Size)
  | nothing_to_save
  | file_unchanged

// Why a command wasn't carried out.
pub type Warning =
  | no_job_in_hour
  | no_job_picked
  | not_moved(Refusal)
  | nothing_to_undo
  | save_failed(SaveFailure)
  | cannot_read(io.Error)

fn Reply.is_advice(self) -> Bool { self is :offer(_, _) | :no_offer(_, _) }

pub type Dialog = help | unreadable_lines | quit

pub type App {
  pub readonly file: ScheduleFile,
  // Its jobs are in the order of the schedule's entries.
  pub readonly plan: Plan,
  // Every move that a reload has dropped. Those of one reload are in the old file's order.
  pub readonly dropped: Frozen<List<DroppedMove>>,
  // The week's peak when the file was opened or last reloaded, before any move.
  pub readonly peak_as_read: Int,
  pub readonly cursor: Hour,
  // A job stays picked when it leaves the cursor's cell, so that it can be nudged further.
  pub readonly picked: Size? = none,
  pub readonly reply: Reply = :nothing,
  pub dialog: Dialog? = none,
}
  claim @file.schedule.has_jobs(@plan.jobs)
  claim every method { identical(@file.path, old @file.path) }
  claim every method except [reload] { identical(@file.schedule, old @file.schedule) }
  // A dropped move is never forgotten.
  claim every method { (old @dropped).is_prefix_of(@dropped) }
  claim every method except [reload] { identical(@dropped, old @dropped) }
  claim every method except [save, reload] { @file.versions == old @file.versions }
  claim if @picked is some(index) { index < @plan.jobs.size }
  // An offer is always for the picked job, and for the week as it is now.
  claim if @reply is :offer(index, suggestion) {
    @picked == index
      and index < @plan.jobs.size
      and advice.suggest(@plan, index) returns _
      and advice.suggest(@plan, index) == :move(suggestion)
  }
  // The reason for making none is never stale either.
  claim if @reply is :no_offer(index, obstacle) {
    @picked == index
      and index < @plan.jobs.size
      and advice.obstacle_to(@plan.jobs, index, @plan.peak()) == obstacle
  }

// The cursor starts on the worst pileup.
pub fn App.new(take path: Path, contents: [u8]) -> App {
  claim result.file.path == old path and result.file.is_freshly_read(contents)
  claim layout.describes(contents, result.plan.jobs)
  claim result.plan.is_unmoved() and result.picked is none and result.dropped.is_empty()

  file = ScheduleFile.new(path, contents)
  plan = Plan.new(file.schedule.jobs())
  App {
    file,
    reply: :opened,
    dropped: Frozen.of([]),
    peak_as_read: plan.peak(),
    cursor: plan.peak_minute() / minutes_per_hour,
    plan,
  }
}

pub fn App.perform(edit self, command: Command) {
  // Only a nudge, an undo or an accepted offer changes the week, and each does just what it says.
  claim match command {
    :nudge(minutes)
      if old @picked is some(index) and may_move(old @plan.jobs[index], wrap(minutes)) =>
        @plan.is_after_move(old @plan, index, wrap(minutes))
    :accept if old @reply is :offer(index, suggestion) =>
      @plan.is_after_move(old @plan, index, suggestion.later_by)
    :undo => @plan.is_after_undo(old @plan)
    else => @plan == old @plan
  }

  // No command moves a fixed job or changes a limit, and only an undo can take a job outside.
  claim every index, before in old @plan.jobs {
    @plan.jobs[index].limit == before.limit
      and (before.limit is not :fixed or @plan.jobs[index] == before)
      and (command is :undo or not fits(before) or fits(@plan.jobs[index]))
  }

  // Whatever came before it, Enter never raises the week's peak, and it gives the peak that was
  // offered.
  claim if command is :accept { @plan.peak() <= (old @plan).peak() }
  claim if command is :accept and old @reply is :offer(_, suggestion) {
    @plan.peak() == suggestion.peak
  }

  // There's an offer exactly when one was just asked for, and nothing is in the picked job's way.
  claim (@reply is :offer(_, _))
    == (command is :suggest
      and old @picked is some(index)
      and advice.obstacle_to(@plan.jobs, index, @plan.peak()) is none)
  claim command is :pick_next | :pick_previous | :pick_outside | :undo or @picked == old @picked

  // A search can be slower than a key repeats, so there's none unless it's asked for and its answer
  // isn't showing already.
  claim if command is not :suggest or (old @reply).is_advice() { advice.suggest never called }

  last_reply = replace(edit @reply, :nothing)
  match command {
    :look(hours) => @cursor = (@cursor + hours).floor_mod(hours_per_week)
    :look_at_peak => @look_at_next_peak()
    :pick_next => @pick(@plan.jobs_in(@cursor))
    :pick_previous => @pick(@plan.jobs_in(@cursor).reversed())
    :pick_outside => @pick_outside()
    :nudge(minutes) => @nudge(minutes)
    :undo => @undo()
    :suggest => if last_reply.is_advice() { @reply = last_reply } else { @suggest() }
    :accept => if last_reply is :offer(index, suggestion) { @plan.move(index, suggestion.later_by) }
  }
}

// The positions of the jobs that have an unsaved move.
pub fn App.unsaved(self) -> List<Size> {
  claim every index in result { index < @plan.jobs.size }
  claim every index, each in @plan.jobs {
    result.has(index) == any version in @file.versions { version.shifts[index] != each.shift }
  }

  @file.unsaved(@plan.jobs)
}

pub fn App.save(edit self) {
  // It saves this week to this file, and keeps what that shows about the file.
  claim before ScheduleFile.save(file, jobs) {
    identical(file, old @file) and jobs == old @plan.jobs
  }

  claim @file.is_after_save(old @file, old @plan.jobs)

  // It warns unless it has just written this week to the file, or just read this week from it.
  claim @reply is :warning(_) or has_just_seen_in_file(old @file.path, old @plan.jobs)
  claim @plan == old @plan and not @reply.is_advice()

  job_count = @file.save(@plan.jobs) catch failure {
    @reply = :warning(:save_failed(failure))
    return
  }

  @reply = :note(if job_count == 0 { :nothing_to_save } else { :saved(job_count) })
}

// Whether the call has read the file, and found none of these versions.
spec fn found_a_change(known: [Version]) -> Bool {
  any storage.read_again(_) returned found {
    every version in known { version.contents != found }
  }
}

// Opens the file afresh if it has changed, and makes the unsaved moves again.
pub fn App.reload(edit self) {
  claim never uses files except [files.read]
  claim storage.read_again called
  claim before storage.read_again(path) { path == old @file.path }
  claim before App.new(path, contents) {
    last storage.read_again(from) returned found and from == path and found == contents
  }

  // If the file can't be read or hasn't changed, only the reply changes.
  claim found_a_change(old @file.versions) or identical(self, App { ..old self, reply: @reply })

  // Otherwise the text that was read is the only version, and a job with no shift has its times.
  claim if found_a_change(old @file.versions) {
    any storage.read_again(_) returned found { @file.is_freshly_read(found) }
  }

  // The unsaved moves are carried over by the rules, and each one that's dropped is recorded.
  claim if found_a_change(old @file.versions) {
    Reload {
      old_file: old @file,
      old_jobs: old @plan.jobs,
      new_entries: @file.schedule.entries,
      new_jobs: @plan.jobs,
    }.follows_the_rules(@dropped[(old @dropped).size..])
  }

  // The reply is about just the moves that were dropped this time.
  claim if found_a_change(old @file.versions) {
    @reply is :reloaded(_, dropped_count) and dropped_count == @dropped.size - (old @dropped).size
  }

  // Each move is one step to undo, the cursor stays where it was, and no job is picked.
  claim if found_a_change(old @file.versions) {
    @plan.has_a_step_for_each_moved_job() and @cursor == old @cursor and @picked is none
  }

  contents = storage.read_again(@file.path) catch e {
    @reply = :warning(:cannot_read(e))
    return
  }

  if @file.is_unchanged(contents) {
    @reply = :note(:file_unchanged)
    return
  }

  var fresh = App.new(@file.path, contents)
  dropped = carry_moves(@file, @plan.jobs, fresh.file.schedule.entries, edit fresh.plan)
  fresh.dropped = Frozen.of(@dropped[..] + dropped)
  fresh.reply = :reloaded(@unsaved().size - dropped.size, dropped.size)
  fresh.cursor = @cursor
  self = fresh
}

// The job's days and start as a save would write them, if it were `later_by` later than it is now.
pub fn App.timing_text(self, index: Size, later_by: Minute = 0) -> Text {
  @file.schedule.entries[index].timing.text_after(wrap(@plan.jobs[index].shift + later_by))
}

fn App.look_at_next_peak(edit self) {
  peak = @plan.peak()
  loop {
    @cursor = (@cursor + 1) % hours_per_week
    if @plan.hour_peak(@cursor) == peak { return }
  }
}

// Picks the job that follows the picked one in this list, or else its first.
fn App.pick(edit self, listed: [Size]) {
  proved require @reply is :nothing, every index in listed { index < @plan.jobs.size }

  if listed.is_empty() {
    @reply = :warning(:no_job_in_hour)
    return
  }

  position = listed.find_where(index => @picked == index)
  @picked = listed[if position is some(at) { (at + 1) % listed.size } else { 0 }]
}

// Picks the next job that's outside its windows, and looks at its first run that doesn't fit.
fn App.pick_outside(edit self) {
  proved require @reply is :nothing

  index = @plan.next_outside(if @picked is some(picked) { picked + 1 } else { 0 }) else {
    @reply = :note(:no_job_outside)
    return
  }

  start = @plan.jobs[index].first_run_outside() else panic("the job is outside")
  @picked = index
  @cursor = start / minutes_per_hour
}

fn App.nudge(edit self, minutes: Int) {
  proved require @reply is :nothing

  index = @picked else return @ask_for_a_pick()
  refusal = @plan.jobs[index].refusal(wrap(minutes)) else return @plan.move(index, wrap(minutes))
  @reply = :warning(:not_moved(refusal))
}

fn App.suggest(edit self) {
  index = @picked else return @ask_for_a_pick()
  @reply = match advice.suggest(@plan, index) {
    :move(suggestion) => :offer(index, suggestion)
    :stay(obstacle) => :no_offer(index, obstacle)
  }
}

fn App.ask_for_a_pick(edit self) { @reply = :warning(:no_job_picked) }

fn App.undo(edit self) {
  proved require @reply is :nothing

  index = @plan.undo() else {
    @reply = :warning(:nothing_to_undo)
    return
  }

  @picked = index
  @reply = :note(:undone(index))
}
