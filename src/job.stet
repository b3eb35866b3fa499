// A recurring job, and the minutes at which it's running.
import ./limit { Limit, allowed_starts }
import ./week { Hour, Minute, minutes_per_hour, minutes_per_week, wrap }

pub type RunLength = Int where 1 <= it <= minutes_per_week

// They're in order, so that an hour's runs can be found without going through the rest.
pub type Starts = List<Minute> where it.is_sorted()

pub data Job {
  // When each run starts, before the job is moved. It's shared, as the UI copies jobs at each key.
  starts: Frozen<Starts>,
  length: RunLength,
  // How much later than `starts` every run has been moved.
  shift: Minute = 0,
  // Its windows stay put when the job moves.
  limit: Limit = :any_time,
}

// Whether a run is going at `minute`. It's over at the minute that it ends, and one that's still
// going when the week ends carries on into Monday.
pub spec fn covers(start: Minute, length: Int, minute: Minute) -> Bool {
  start <= minute < start + length or minute + minutes_per_week < start + length
}

// How many of these runs are going at `minute`.
pub spec fn going(starts: [Minute], length: Int, minute: Minute) -> Int {
  starts.count(start => covers(start, length, minute))
}

// A timing's last runs can wrap round to Monday, so its starts may be out of order.
pub fn in_order(starts: [Minute]) -> Starts {
  claim every length: RunLength, minute: Minute {
    going(result, length, minute) == going(starts, length, minute)
  }

  // allow(slow-guard): it's one more pass after the sort, each time that the file is read.
  starts.sorted()
}

// How many runs of the job are going at `minute`. The claims of the other modules rest on this.
pub spec fn running(job: Job, minute: Minute) -> Int {
  going(job.starts, job.length, (minute - job.shift).floor_mod(minutes_per_week))
}

// Returns how many runs are going at each minute of the week.
pub fn Job.profile(self) -> List<Int> {
  claim result.size == minutes_per_week
  claim every minute in 0..minutes_per_week { result[minute] == running(self, minute) }

  unmoved = count_going(@starts, @length)
  List.filled_by(minutes_per_week, minute => unmoved[wrap(minute - @shift)])
}

// Returns the job with every run this much later.
pub fn Job.moved(self, later_by: Minute) -> Job {
  claim every minute in 0..minutes_per_week {
    running(result, wrap(minute + later_by)) == running(self, minute)
  }

  Job { ..self, shift: wrap(@shift + later_by) }
}

// Whether `moved` has just the minutes that `starts` has, each `shift` later.
pub spec fn are_starts_later(starts: [Minute], moved: [Minute], shift: Minute) -> Bool {
  opaque
  every minute in 0..minutes_per_week { moved.has(wrap(minute + shift)) == starts.has(minute) }
}

// Whether the job's runs would start at just these minutes, if this were its shift.
pub fn Job.would_start_at(self, starts: [Minute], shift: Minute) -> Bool {
  claim result == are_starts_later(@starts, starts, shift)

  ours = marked(@starts)
  theirs = marked(starts)
  every minute in 0..minutes_per_week { theirs[wrap(minute + shift)] == ours[minute] }
}

// For each minute of the week, whether it's one of these.
fn marked(minutes: [Minute]) -> List<Bool> {
  claim result.size == minutes_per_week
  claim every minute in 0..minutes_per_week { result[minute] == minutes.has(minute) }

  var marks = List.filled(minutes_per_week, false)
  for minute in minutes { marks[minute] = true }
  marks
}

// Whether any run is going at some moment of this hour. Every frame asks this of every job, so it
// has to be quick at any hour, however many runs there are.
pub fn Job.runs_in(self, hour: Hour) -> Bool {
  claim result == any minute in hour * 60..(hour + 1) * 60 { running(self, minute) > 0 }

  if @starts.is_empty() { return false }

  // The runs are equally long, so only the last to start before the hour ends matters. It may be
  // the last of the week before.
  last_minute = wrap((hour + 1) * minutes_per_hour - 1 - @shift)
  started = @starts.partition_point(start => start <= last_minute)
  found = @starts[if started > 0 { started - 1 } else { @starts.size - 1 }]
  prove every other in @starts { wrap(last_minute - found) <= wrap(last_minute - other) }
  if not touches(wrap(found + @shift), @length, hour) { return false }

  // That run is going either as the hour begins, or when it starts.
  spec start = wrap(found + @shift)
  spec witness = if start / 60 == hour { start } else { hour * 60 }
  prove running(self, witness) > 0
  true
}

// When each of those runs starts, the earliest first.
pub fn Job.starts_of_runs_in(self, hour: Hour) -> List<Minute> {
  @starts
    .map(start => wrap(start + @shift))
    .filter(start => touches(start, @length, hour))
    .sorted_by(start => wrap(start - (hour + 1) * minutes_per_hour))
}

// Whether every run would lie within the job's windows, if it were this much later.
pub spec fn fits_if_moved(job: Job, later_by: Minute) -> Bool {
  every start in job.starts {
    job.limit.allows(wrap(start + job.shift + later_by), job.length)
  }
}

// A job that doesn't fit is outside. One with no windows always fits.
pub spec fn fits(job: Job) -> Bool { fits_if_moved(job, 0) }

// The harm that windows are there to prevent, in terms of what the grid counts.
pub proof fn fitting_job_never_runs_while_closed(job: Job, minute: Minute) {
  require fits(job), running(job, minute) > 0
  claim if job.limit is :windows(windows) { limit.is_open(windows, minute) }

  unmoved = wrap(minute - job.shift)
  if job.starts.first_where(start => covers(start, job.length, unmoved)) is some(start) {
    moved = wrap(start + job.shift)
    elapsed = wrap(unmoved - start)
    prove elapsed < job.length and wrap(moved + elapsed) == minute
  }
}

// When the first run that doesn't fit starts, counting from Monday 00:00.
pub fn Job.first_run_outside(self) -> Minute? {
  claim (result is none) == fits(self)
  claim if result is some(first) {
    not @limit.allows(first, @length)
      and (any start in @starts { wrap(start + @shift) == first })
      and every start in @starts {
        wrap(start + @shift) >= first or @limit.allows(wrap(start + @shift), @length)
      }
  }

  :windows(windows) = @limit else return none
  is_allowed = allowed_starts(windows, @length)
  @starts.map(start => wrap(start + @shift)).filter(start => not is_allowed[start]).min()
}

// For each move, by how much later it is, whether the job would fit after it.
pub fn Job.fitting_moves(self) -> List<Bool> {
  claim result.size == minutes_per_week
  claim every later_by in 0..minutes_per_week { result[later_by] == fits_if_moved(self, later_by) }

  :windows(windows) = @limit else return List.filled(minutes_per_week, true)
  is_allowed = allowed_starts(windows, @length)
  List.filled_by(
    minutes_per_week,
    later_by => @starts.all(start => is_allowed[wrap(start + @shift + later_by)]),
  )
}

// A fixed job may never move, and one that fits may only land where it still does.
pub spec fn may_move(job: Job, later_by: Minute) -> Bool {
  job.limit is not :fixed and (fits_if_moved(job, later_by) or not fits(job))
}

pub type Refusal = fixed | run_outside(start: Minute)

// Why the job can't be moved this much later, or none if it can.
pub fn Job.refusal(self, later_by: Minute) -> Refusal? {
  claim (result is none) == may_move(self, later_by)
  claim (result is some(:fixed)) == (@limit is :fixed)

  if @limit is :fixed { return :fixed }
  if @first_run_outside() is not none { return none }
  :run_outside(try @moved(later_by).first_run_outside())
}

fn touches(start: Minute, length: RunLength, hour: Hour) -> Bool {
  first = hour * minutes_per_hour
  first <= start < first + minutes_per_hour or wrap(first - start) < length
}

// This adds up starts and ends, so that its time doesn't depend on how long the runs are.
fn count_going(starts: [Minute], length: RunLength) -> List<Int> {
  claim result.size == minutes_per_week
  claim every minute in 0..minutes_per_week { result[minute] == going(starts, length, minute) }

  var changes = List.filled(minutes_per_week, 0), carried_over = 0
  for done, start in starts {
    invariant carried_over == going(starts[..done], length, minutes_per_week - 1)
    invariant every minute in 0..minutes_per_week {
      changes[minute]
        == going(starts[..done], length, minute) - going(starts[..done], length, wrap(minute - 1))
    }

    changes[start] += 1
    changes[wrap(start + length)] -= 1
    if start + length >= minutes_per_week { carried_over += 1 }
  }

  var counts = List<Int>(), count = carried_over
  for minute in 0..minutes_per_week {
    invariant counts.size == minute and count == going(starts, length, wrap(minute - 1))

    count += changes[minute]
    counts.push(count)
  }

  counts
}
