// The jobs as they've been moved so far, and how many are running at each minute.
import ./job { Job, fits, may_move, running }
import ./week { Hour, Minute, minutes_per_hour, minutes_per_week }

// How many runs of all these jobs are going at `minute`.
pub spec fn load_at(jobs: [Job], minute: Minute) -> Int { jobs.sum(each => running(each, minute)) }

// What it takes to undo a move.
pub data Step { index: Size, shift_before: Minute }

pub type Plan {
  pub readonly jobs: List<Job>,
  pub readonly load: List<Int>,
  // For each job, whether it's outside its windows. This is kept because every frame counts them.
  pub readonly is_outside: List<Bool>,
  pub readonly history: List<Step> = [],
}
  claim @load.size == minutes_per_week
  // The counts are never out of date.
  claim every minute in 0..minutes_per_week { @load[minute] == load_at(@jobs, minute) }
  claim @is_outside.size == @jobs.size
  claim every index, each in @jobs { @is_outside[index] == not fits(each) }
  claim every step in @history {
    step.index < @jobs.size and @jobs[step.index].limit is not :fixed
  }

pub fn Plan.new(take jobs: List<Job>) -> Plan {
  claim result.jobs == old jobs and result.history.is_empty()

  var load = List.filled(minutes_per_week, 0)
  for each in jobs {
    profile = each.profile()
    load = List.filled_by(minutes_per_week, minute => load[minute] + profile[minute])
  }

  is_outside = jobs.map(each => each.first_run_outside() is not none)
  Plan { jobs, load, is_outside }
}

pub fn Plan.outside_count(self) -> Int {
  claim result == @jobs.count(each => not fits(each))

  @is_outside.count(is_outside => is_outside)
}

// The first outside job from this position on, or else the first of all.
pub fn Plan.next_outside(self, from: Size) -> Size? {
  require from <= @jobs.size
  claim (result is none) == every each in @jobs { fits(each) }
  claim if result is some(found) {
    found < @jobs.size and not fits(@jobs[found]) and every index, each in @jobs {
      is_passed = if from <= found { from <= index < found } else { from <= index or index < found }
      if is_passed { fits(each) }
    }
  }

  if @is_outside[from..].find(true) is some(further) {
    from + further
  } else {
    @is_outside.find(true)
  }
}

// The most runs that are going at the same moment, in the whole week.
pub fn Plan.peak(self) -> Int {
  claim every minute in 0..minutes_per_week { load_at(@jobs, minute) <= result }
  claim any minute in 0..minutes_per_week { load_at(@jobs, minute) == result }

  @peak_between(0, minutes_per_week)
}

// The first minute at which the week is at its peak.
pub fn Plan.peak_minute(self) -> Minute { @load.find(@peak()) else panic("the peak is reached") }

// The peak of one cell of the grid.
pub fn Plan.hour_peak(self, hour: Hour) -> Int {
  claim every minute in hour * 60..(hour + 1) * 60 { load_at(@jobs, minute) <= result }
  claim any minute in hour * 60..(hour + 1) * 60 { load_at(@jobs, minute) == result }

  @peak_between(hour * minutes_per_hour, (hour + 1) * minutes_per_hour)
}

pub fn Plan.peak_between(self, first: Minute, end: Int) -> Int {
  require first < end <= minutes_per_week

  @load[first..end].max() else panic("the range isn't empty")
}

// The positions of the jobs behind one cell of the grid.
pub fn Plan.jobs_in(self, hour: Hour) -> List<Size> {
  claim every index, each in @jobs { result.has(index) == each.runs_in(hour) }
  claim every index in result { index < @jobs.size }

  var found = List<Size>()
  for index, each in @jobs {
    if each.runs_in(hour) { found.push(index) }
  }

  found
}

pub spec fn Plan.is_after_move(self, before: Plan, index: Size, later_by: Minute) -> Bool {
  index < before.jobs.size
    and @jobs == before.jobs.with_item_at(index, before.jobs[index].moved(later_by))
    and @history == before.history + [Step { index, shift_before: before.jobs[index].shift }]
}

pub fn Plan.move(edit self, index: Size, later_by: Minute) {
  require index < @jobs.size
  proved require may_move(@jobs[index], later_by)
  claim @is_after_move(old self, index, later_by)

  @history.push(Step { index, shift_before: @jobs[index].shift })
  @replace_job(index, @jobs[index].moved(later_by))
}

// A move by nothing would only leave something to undo.
pub spec fn is_made(job: Job, later_by: Minute) -> Bool {
  later_by != 0 and may_move(job, later_by)
}

pub spec fn Plan.is_unmoved(self) -> Bool {
  @history.is_empty() and every each in @jobs { each.shift == 0 }
}

// Whether undo would put back each moved job in one step, from the last to the first, and then
// stop.
pub spec fn Plan.has_a_step_for_each_moved_job(self) -> Bool {
  (every index, each in @jobs {
    (each.shift != 0) == any step in @history { step.index == index }
  })
    and every later, step in @history {
      step.shift_before == 0 and every earlier in 0..later { @history[earlier].index < step.index }
    }
}

// Moves each job in turn by its own amount, unless its limit refuses that.
pub fn Plan.move_each(edit self, amounts: [Minute]) {
  require amounts.size == @jobs.size
  proved require @is_unmoved()
  claim @jobs.size == amounts.size and every index, before in old @jobs {
    @jobs[index]
      == if is_made(before, amounts[index]) { before.moved(amounts[index]) } else { before }
  }

  claim @has_a_step_for_each_moved_job()

  for index, later_by in amounts {
    invariant @jobs.size == amounts.size and every at, before in old @jobs {
      @jobs[at]
        == if at < index and is_made(before, amounts[at]) {
          before.moved(amounts[at])
        } else {
          before
        }
    }

    if later_by != 0 and @jobs[index].refusal(later_by) is none { @move(index, later_by) }
  }
}

pub spec fn Plan.is_after_undo(self, before: Plan) -> Bool {
  step = before.history.last() else return self == before
  @jobs == before.jobs.with_item_at(step.index, Job {
    ..before.jobs[step.index],
    shift: step.shift_before,
  }) and @history + [step] == before.history
}

// Takes back the latest move. Returns which job that had moved, or none if there are no moves left.
pub fn Plan.undo(edit self) -> Size? {
  claim (result is none) == (old @history).is_empty()
  claim @is_after_undo(old self)

  step = try @history.pop()
  @replace_job(step.index, Job { ..@jobs[step.index], shift: step.shift_before })
  step.index
}

fn Plan.replace_job(edit self, index: Size, take replacement: Job) {
  require index < @jobs.size
  proved require replacement.limit is not :fixed

  before = @jobs[index].profile()
  after = replacement.profile()
  @load = List.filled_by(minutes_per_week, minute => @load[minute] - before[minute] + after[minute])
  @is_outside[index] = replacement.first_run_outside() is not none
  @jobs[index] = replacement
}

// This is only here for its claim. The history is restored too, so the claim extends to any number
// of moves followed by as many undos.
pub fn undo_reverses_a_move(plan: Plan, index: Size, later_by: Minute) -> Bool {
  require index < plan.jobs.size
  proved require may_move(plan.jobs[index], later_by)
  claim result

  var changed = copy plan
  changed.move(index, later_by)
  changed.undo() == index and changed == plan
}
