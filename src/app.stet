// The state of the interface, and what the user can do to it. It knows nothing about the screen.
import io
import ./advice { Obstacle, Suggestion }
import ./identity { are_same_job }
import ./job { Job, Refusal, are_starts_later, fits, may_move }
import ./layout
import ./plan { Plan }
import ./schedule { Entry, revision_has_the_moved_jobs }
import ./schedule_file { SaveFailure, ScheduleFile, Version, has_just_seen_in_file }
import ./storage
import ./week { Hour, Minute, TimeOfDay, hours_per_week, minutes_per_day, minutes_per_hour, wrap }

pub type Command =
  | look(hours: Int)
  | look_at_peak
  | pick_next
  | pick_previous
  | pick_outside
  | nudge(minutes: Int)
  | undo
  | suggest
  | accept

// How the last command went, which messages.stet puts into words. An offer lasts only until the
// next command, so it can't be accepted after the week has changed.
pub type Reply =
  | nothing
  | opened
  | note(Note)
  | warning(Warning)
  | offer(index: Size, Suggestion)
  | no_offer(index: Size, Obstacle)
  // The dropped jobs' names are in the old file's order.
  | reloaded(kept: Size, dropped: List<Text>)

pub type Note =
  | undone(index: Size)
  | no_job_outside
  | saved(job_count: Size)
  | nothing_to_save
  | file_unchanged

// Why a command wasn't carried out.
pub type Warning =
  | no_job_in_hour
  | no_job_picked
  | not_moved(Refusal)
  | nothing_to_undo
  | save_failed(SaveFailure)
  | cannot_read(io.Error)

fn Reply.is_advice(self) -> Bool { self is :offer(_, _) | :no_offer(_, _) }

pub type Dialog = help | unreadable_lines | quit

// A job's line in the old file, and how far it had been moved from there.
pub data DroppedMove { entry: Entry, shift: Minute }

pub type App {
  pub readonly file: ScheduleFile,
  // Its jobs are in the order of the schedule's entries.
  pub readonly plan: Plan,
  // Every move that a reload has dropped, in that order.
  pub readonly dropped: Frozen<List<DroppedMove>>,
  pub readonly opening_peak: Int,
  pub readonly cursor: Hour,
  // A job stays picked when it leaves the cursor's cell, so that it can be nudged further.
  pub readonly picked: Size? = none,
  pub readonly reply: Reply = :nothing,
  pub dialog: Dialog? = none,
}
  claim @file.schedule.has_jobs(@plan.jobs)
  claim every method { identical(@file.path, old @file.path) }
  claim every method except [reload] { identical(@file.schedule, old @file.schedule) }
  // A dropped move is never forgotten.
  claim every method { (old @dropped).is_prefix_of(@dropped) }
  claim every method except [reload] { identical(@dropped, old @dropped) }
  claim every method except [save, reload] { @file.versions == old @file.versions }
  claim if @picked is some(index) { index < @plan.jobs.size }
  // An offer is always for the picked job, and for the week as it is now.
  claim if @reply is :offer(index, suggestion) {
    @picked == index
      and index < @plan.jobs.size
      and advice.suggest(@plan, index) returns _
      and advice.suggest(@plan, index) == :move(suggestion)
  }
  // The reason for making none is never stale either.
  claim if @reply is :no_offer(index, obstacle) {
    @picked == index
      and index < @plan.jobs.size
      and advice.obstacle_to(@plan.jobs, index, @plan.peak()) == obstacle
  }

// The cursor starts on the worst pileup.
pub fn App.new(take path: Path, contents: [u8]) -> App {
  claim result.file.path == old path and result.file.is_freshly_read(contents)
  claim layout.describes(contents, result.plan.jobs)
  claim result.plan.is_unmoved() and result.picked is none and result.dropped.is_empty()

  file = ScheduleFile.new(path, contents)
  plan = Plan.new(file.schedule.jobs())
  proof revision_has_the_moved_jobs(file.schedule, plan.jobs, file.versions[0].shifts, contents)
  App {
    file,
    reply: :opened,
    dropped: Frozen.of([]),
    opening_peak: plan.peak(),
    cursor: plan.peak_minute() / minutes_per_hour,
    plan,
  }
}

pub fn App.perform(edit self, command: Command) {
  // Only a nudge, an undo or an accepted offer changes the week, and each does just what it says.
  claim match command {
    :nudge(minutes)
      if old @picked is some(index) and may_move(old @plan.jobs[index], wrap(minutes)) =>
        @plan.is_after_move(old @plan, index, wrap(minutes))
    :accept if old @reply is :offer(index, suggestion) =>
      @plan.is_after_move(old @plan, index, suggestion.later_by)
    :undo => @plan.is_after_undo(old @plan)
    else => @plan == old @plan
  }

  // No command moves a fixed job or changes a limit, and only an undo can take a job outside.
  claim every index, before in old @plan.jobs {
    @plan.jobs[index].limit == before.limit
      and (before.limit is not :fixed or @plan.jobs[index] == before)
      and (command is :undo or not fits(before) or fits(@plan.jobs[index]))
  }

  // Whatever came before it, Enter never raises the week's peak, and it gives the peak that was
  // offered.
  claim if command is :accept { @plan.peak() <= (old @plan).peak() }
  claim if command is :accept and old @reply is :offer(_, suggestion) {
    @plan.peak() == suggestion.peak
  }

  // There's an offer exactly when one was just asked for, and nothing is in the picked job's way.
  claim (@reply is :offer(_, _))
    == (command is :suggest
      and old @picked is some(index)
      and advice.obstacle_to(@plan.jobs, index, @plan.peak()) is none)
  claim command is :pick_next | :pick_previous | :pick_outside | :undo or @picked == old @picked

  // A search can be slower than a key repeats, so there's none unless it's asked for and its answer
  // isn't showing already.
  claim if command is not :suggest or (old @reply).is_advice() { advice.suggest never called }

  last_reply = replace(edit @reply, :nothing)
  match command {
    :look(hours) => @cursor = (@cursor + hours).floor_mod(hours_per_week)
    :look_at_peak => @look_at_next_peak()
    :pick_next => @pick(@plan.jobs_in(@cursor))
    :pick_previous => @pick(@plan.jobs_in(@cursor).reversed())
    :pick_outside => @pick_outside()
    :nudge(minutes) => @nudge(minutes)
    :undo => @undo()
    :suggest => if last_reply.is_advice() { @reply = last_reply } else { @suggest() }
    :accept => if last_reply is :offer(index, suggestion) { @plan.move(index, suggestion.later_by) }
  }
}

pub fn App.unsaved(self) -> List<Size> {
  claim every index in result { index < @plan.jobs.size }
  claim every index, each in @plan.jobs {
    result.has(index) == any version in @file.versions { version.shifts[index] != each.shift }
  }

  @file.unsaved(@plan.jobs)
}

pub fn App.save(edit self) {
  // It saves this week to this file, and keeps what that shows about the file.
  claim before ScheduleFile.save(file, jobs) {
    identical(file, old @file) and jobs == old @plan.jobs
  }

  claim @file.is_after_save(old @file, old @plan.jobs)

  // It warns unless it has just written this week to the file, or just read this week from it.
  claim @reply is :warning(_) or has_just_seen_in_file(old @file.path, old @plan.jobs)
  claim @plan == old @plan and not @reply.is_advice()

  job_count = @file.save(@plan.jobs) catch failure {
    @reply = :warning(:save_failed(failure))
    return
  }

  @reply = :note(if job_count == 0 { :nothing_to_save } else { :saved(job_count) })
}

// Whether the job at `now` is the one that `earlier` had at `was`, and has its unsaved move.
spec fn App.has_move_of(self, now: Int, earlier: App, was: Int) -> Bool {
  are_same_job(earlier.file.schedule.entries, was, @file.schedule.entries, now)
    and earlier.is_unsaved_move(was, @plan.jobs[now].starts, @plan.jobs[now].shift)
}

// Whether `later_by` is what's left of the job's move, if its new line has these starts. It's
// measured from a version of the file, or is nothing if the line has all of the move.
spec fn App.is_unsaved_move(self, index: Int, starts: [Minute], later_by: Minute) -> Bool {
  moved = @plan.jobs.get(index) else return false
  (any version in @file.versions { later_by == wrap(moved.shift - version.shifts[index]) })
    or (later_by == 0 and are_starts_later(moved.starts, starts, moved.shift))
}

// Whether this would move a job whose new line already has its moved times. Or else its line has
// the runs that it had here or in some version of the file, and this would take them elsewhere.
spec fn App.is_doubled_move(
  self,
  index: Int,
  first: Int,
  starts: [Minute],
  later_by: Minute,
) -> Bool {
  opaque
  moved = @plan.jobs.get(index) else return false
  entry = @file.schedule.entries.get(index) else return false
  has_moved_runs = are_starts_later(moved.starts, starts, moved.shift)
  has_saved_runs = any version in @file.versions {
    version.shifts.get(index) is some(shift) and are_starts_later(moved.starts, starts, shift)
  }

  is_there = has_moved_runs and first == (entry.timing.first + moved.shift) % 1440
  gets_there = are_starts_later(moved.starts, starts, wrap(moved.shift - later_by))
  later_by != 0 and (is_there or ((has_moved_runs or has_saved_runs) and not gets_there))
}

spec fn App.has_no_doubled_move_of(self, earlier: App) -> Bool {
  every was in 0..earlier.plan.jobs.size {
    every now, each in @plan.jobs {
      if are_same_job(earlier.file.schedule.entries, was, @file.schedule.entries, now) {
        not earlier.is_doubled_move(
          was,
          @file.schedule.entries[now].timing.first,
          each.starts,
          each.shift,
        )
      }
    }
  }
}

// Whether each job that has moved repeats its own unsaved move, and its limit allowed that.
spec fn App.has_only_moves_of(self, earlier: App) -> Bool {
  every now, each in @plan.jobs {
    each.shift == 0
      or (may_move(Job { ..each, shift: 0 }, each.shift)
        and any was in 0..earlier.plan.jobs.size { @has_move_of(now, earlier, was) })
  }
}

// Whether each job that's still known by its name has its unsaved move, unless its limit refused
// it.
spec fn App.has_all_possible_moves_of(self, earlier: App) -> Bool {
  every was in 0..earlier.plan.jobs.size {
    every now, each in @plan.jobs {
      if are_same_job(earlier.file.schedule.entries, was, @file.schedule.entries, now) {
        @has_move_of(now, earlier, was) or any later_by: Minute {
          earlier.is_unsaved_move(was, each.starts, later_by) and not may_move(each, later_by)
        }
      }
    }
  }
}

// Whether `dropped` has each job that was unsaved and doesn't have its move here, and the reply
// names just those in `dropped`.
spec fn App.reports_lost_moves_of(self, earlier: App, dropped: [DroppedMove]) -> Bool {
  :reloaded(_, names) = @reply else return false
  names == dropped.map(each => each.entry.name) and every was, each in earlier.plan.jobs {
    (every version in earlier.file.versions { version.shifts[was] == each.shift })
      or (any now in 0..@plan.jobs.size { @has_move_of(now, earlier, was) })
      or dropped.has(DroppedMove { entry: earlier.file.schedule.entries[was], shift: each.shift })
  }
}

spec fn found_a_change(known: [Version]) -> Bool {
  any storage.read_again(_) returned found {
    every version in known { version.contents != found }
  }
}

// Opens the file afresh if it has changed, and makes the unsaved moves again.
pub fn App.reload(edit self) {
  claim never uses files except [files.read]
  claim storage.read_again called
  claim before storage.read_again(path) { path == old @file.path }
  claim before App.new(path, contents) {
    last storage.read_again(from) returned found and from == path and found == contents
  }

  // If the file can't be read or hasn't changed, only the reply changes.
  claim found_a_change(old @file.versions) or identical(self, App { ..old self, reply: @reply })

  // Otherwise the text that was read is the only version, and a job with no shift has its times.
  claim if found_a_change(old @file.versions) {
    any storage.read_again(_) returned found { @file.is_freshly_read(found) }
  }

  claim if found_a_change(old @file.versions) {
    @has_only_moves_of(old self)
      and @has_all_possible_moves_of(old self)
      and @has_no_doubled_move_of(old self)
      and @reports_lost_moves_of(old self, @dropped[(old @dropped).size..])
      and @plan.has_a_step_for_each_moved_job()
      and @cursor == old @cursor
      and @picked is none
  }

  contents = storage.read_again(@file.path) catch e {
    @reply = :warning(:cannot_read(e))
    return
  }

  if @file.is_unchanged(contents) {
    @reply = :note(:file_unchanged)
    return
  }

  var fresh = App.new(@file.path, contents)
  fresh.cursor = @cursor
  dropped = fresh.repeat_moves_of(self)
  fresh.dropped = Frozen.of(@dropped[..] + dropped)
  self = fresh
}

// Makes here each unsaved move of `earlier` that can be made, and returns the rest.
fn App.repeat_moves_of(edit self, earlier: App) -> List<DroppedMove> {
  proved require @plan.is_unmoved()
  claim @has_only_moves_of(earlier)
  claim @has_all_possible_moves_of(earlier)
  claim @has_no_doubled_move_of(earlier)
  claim @reports_lost_moves_of(earlier, result)
  claim @plan.has_a_step_for_each_moved_job()

  old_indexes = identity.counterparts(@file.schedule.entries, earlier.file.schedule.entries)
  amounts: List<Minute> = List.filled_by(old_indexes.size, now => {
    was = old_indexes[now] else return 0
    earlier.unsaved_move(was, @file.schedule.entries[now].timing.first, @plan.jobs[now].starts)
  })

  @plan.move_each(amounts)

  new_indexes = identity.counterparts(earlier.file.schedule.entries, @file.schedule.entries)
  unsaved = earlier.unsaved()
  dropped = unsaved
    .filter(was => not (new_indexes[was] is some(now) and @plan.jobs[now].shift == amounts[now]))
    .map(was => DroppedMove {
      entry: earlier.file.schedule.entries[was],
      shift: earlier.plan.jobs[was].shift,
    })

  @reply = :reloaded(unsaved.size - dropped.size, dropped.map(each => each.entry.name))
  dropped
}

// How much of the job's move is left to make, if its new line has this first start and these runs.
// The line may have all of the move, or the part that a failed save wrote. Any other has none of
// it.
fn App.unsaved_move(self, index: Size, first: TimeOfDay, starts: [Minute]) -> Minute {
  claim @is_unsaved_move(index, starts, result)
  claim not @is_doubled_move(index, first, starts, result)

  moved = @plan.jobs[index]
  shifts = @file.versions.map(version => version.shifts[index]) + [moved.shift]

  // Most jobs haven't moved, and comparing runs is slow.
  if shifts.all(shift => shift == moved.shift) { return 0 }

  // `daily 00:00/1h` has the same runs an hour later, so the first start settles a tie.
  matching = shifts.filter(shift => moved.would_start_at(starts, shift))
  old_first = @file.schedule.entries[index].timing.first
  in_line = matching.last_where(shift => (old_first + shift) % minutes_per_day == first)
    else matching.first()
    else shifts[0]
  prove matching.is_empty() or matching.has(in_line)
  prove shifts.has(in_line)
  prove shifts.has(moved.shift)
    and every version in @file.versions { shifts.has(version.shifts[index]) }
  prove in_line == moved.shift or any version in @file.versions { version.shifts[index] == in_line }
  prove wrap(moved.shift - wrap(moved.shift - in_line)) == in_line
  wrap(moved.shift - in_line)
}

// The job's days and start as a save would write them, if it were `later_by` later than it is now.
pub fn App.timing_text(self, index: Size, later_by: Minute = 0) -> Text {
  timing = @file.schedule.entries[index].timing
  shift = wrap(@plan.jobs[index].shift + later_by)
  (days, start) = timing.words_after(shift)
  "{days} {start}"
}

fn App.look_at_next_peak(edit self) {
  peak = @plan.peak()
  loop {
    @cursor = (@cursor + 1) % hours_per_week
    if @plan.hour_peak(@cursor) == peak { return }
  }
}

// Picks the job that follows the picked one in this list, or else its first.
fn App.pick(edit self, listed: [Size]) {
  proved require @reply is :nothing, every index in listed { index < @plan.jobs.size }

  if listed.is_empty() {
    @reply = :warning(:no_job_in_hour)
    return
  }

  position = listed.find_where(index => @picked == index)
  @picked = listed[if position is some(at) { (at + 1) % listed.size } else { 0 }]
}

// Picks the next job that's outside its windows, and looks at its first run that doesn't fit.
fn App.pick_outside(edit self) {
  proved require @reply is :nothing

  index = @plan.next_outside(if @picked is some(picked) { picked + 1 } else { 0 }) else {
    @reply = :note(:no_job_outside)
    return
  }

  start = @plan.jobs[index].first_run_outside() else panic("the job is outside")
  @picked = index
  @cursor = start / minutes_per_hour
}

fn App.nudge(edit self, minutes: Int) {
  proved require @reply is :nothing

  index = @picked else return @ask_for_a_pick()
  refusal = @plan.jobs[index].refusal(wrap(minutes)) else return @plan.move(index, wrap(minutes))
  @reply = :warning(:not_moved(refusal))
}

fn App.suggest(edit self) {
  index = @picked else return @ask_for_a_pick()
  @reply = match advice.suggest(@plan, index) {
    :move(suggestion) => :offer(index, suggestion)
    :stay(obstacle) => :no_offer(index, obstacle)
  }
}

fn App.ask_for_a_pick(edit self) { @reply = :warning(:no_job_picked) }

fn App.undo(edit self) {
  proved require @reply is :nothing

  index = @plan.undo() else {
    @reply = :warning(:nothing_to_undo)
    return
  }

  @picked = index
  @reply = :note(:undone(index))
}
