// What `r` must do with unsaved moves. This is only for claims, and none of it runs.
import ./carry_over { DroppedMove, Move }
import ./identity { are_same_job }
import ./job { Job, are_starts_later, may_move }
import ./schedule { Entry }
import ./schedule_file { ScheduleFile }
import ./week { Minute, wrap }

// The jobs before and after `r` read a changed file. Below, `was` is a job's position among the old
// ones, and `now` is its position among the new. A new job's shift is the move that `r` made.
pub spec data Reload {
  old_file: ScheduleFile,
  old_jobs: List<Job>,
  new_entries: List<Entry>,
  new_jobs: List<Job>,
}

// ## The rules

pub spec fn Reload.follows_the_rules(self, dropped: [DroppedMove]) -> Bool {
  @gives_no_job_another_move()
    and @keeps_every_move_that_is_allowed()
    and @makes_no_move_twice()
    and @records_every_move_that_is_not_kept(dropped)
}

// A job is moved only by the rest of its own move, and only if its new limit allows that.
spec fn Reload.gives_no_job_another_move(self) -> Bool {
  every now, each in @new_jobs {
    each.shift == 0
      or (may_move(Job { ..each, shift: 0 }, each.shift)
        and any was in 0..@old_jobs.size { @keeps_move(was, now) })
  }
}

// Each job that's still known by its name keeps its move, unless its new limit refuses that.
spec fn Reload.keeps_every_move_that_is_allowed(self) -> Bool {
  every was in 0..@old_jobs.size {
    every now, each in @new_jobs {
      if @is_same_job(was, now) {
        @keeps_move(was, now) or any later_by: Minute {
          is_rest_of(move_of(@old_file, @old_jobs, was), each.starts, later_by)
            and not may_move(each, later_by)
        }
      }
    }
  }
}

// No job is moved by a part of its move that its new line has already.
spec fn Reload.makes_no_move_twice(self) -> Bool {
  every was in 0..@old_jobs.size {
    every now, each in @new_jobs {
      if @is_same_job(was, now) {
        repeats_none_of(
          move_of(@old_file, @old_jobs, was),
          @new_entries[now].timing.first,
          each.starts,
          each.shift,
        )
      }
    }
  }
}

// Each job was saved, or keeps its move, or else is in `dropped` with its old line and its shift.
spec fn Reload.records_every_move_that_is_not_kept(self, dropped: [DroppedMove]) -> Bool {
  every was, each in @old_jobs {
    (every version in @old_file.versions { version.shifts[was] == each.shift })
      or (any now in 0..@new_jobs.size { @keeps_move(was, now) })
      or dropped.has(DroppedMove { entry: @old_file.schedule.entries[was], shift: each.shift })
  }
}

// ## Their terms

spec fn Reload.is_same_job(self, was: Int, now: Int) -> Bool {
  are_same_job(@old_file.schedule.entries, was, @new_entries, now)
}

spec fn Reload.keeps_move(self, was: Int, now: Int) -> Bool {
  @is_same_job(was, now)
    and is_rest_of(move_of(@old_file, @old_jobs, was), @new_jobs[now].starts, @new_jobs[now].shift)
}

pub spec fn move_of(file: ScheduleFile, jobs: [Job], index: Int) -> Move {
  Move {
    job: jobs[index],
    old_first: file.schedule.entries[index].timing.first,
    shifts_in_file: file.versions.map(version => version.shifts[index]),
  }
}

// Whether `later_by` is what's left of the move, for a new line whose runs have these starts. It's
// measured from a version of the old file, or is nothing if the line has the moved runs.
pub spec fn is_rest_of(move: Move, starts: [Minute], later_by: Minute) -> Bool {
  (any shift in move.shifts_in_file { later_by == wrap(move.job.shift - shift) })
    or (later_by == 0 and are_starts_later(move.job.starts, starts, move.job.shift))
}

// Whether a new line with this first start and these runs can be moved `later_by` later, without
// making any of the move a second time.
pub spec fn repeats_none_of(move: Move, first: Int, starts: [Minute], later_by: Minute) -> Bool {
  opaque
  if later_by == 0 { return true }

  // A line that has the whole move has to stay where it is.
  has_moved_runs = are_starts_later(move.job.starts, starts, move.job.shift)
  if has_moved_runs and first == (move.old_first + move.job.shift) % 1440 { return false }

  // One with runs that the job has had, on the screen or in the file, may only go to the moved
  // runs.
  has_saved_runs = any shift in move.shifts_in_file {
    are_starts_later(move.job.starts, starts, shift)
  }

  if has_moved_runs or has_saved_runs {
    return are_starts_later(move.job.starts, starts, wrap(move.job.shift - later_by))
  }

  // Any other line was given new times by an edit, so it has none of the move.
  true
}
