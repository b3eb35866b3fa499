// Carries unsaved moves over to a file that has been read again. reload_rules.stet has the rules.
import ./identity { are_same_job }
import ./job { Job }
import ./plan { Plan }
import ./reload_rules { Reload, is_rest_of, move_of, repeats_none_of }
import ./schedule { Entry }
import ./schedule_file { ScheduleFile }
import ./week { Minute, TimeOfDay, minutes_per_day, wrap }

// A job's line in the old file, and how far it had been moved from there.
pub data DroppedMove { entry: Entry, shift: Minute }

// A job as it had been moved, the first start in its old line, and its shift in each version of the
// old file.
pub data Move { job: Job, old_first: TimeOfDay, shifts_in_file: List<Minute> }

// Makes in the new file's plan each unsaved move that can be made, and returns the others.
pub fn carry_moves(
  old_file: ScheduleFile,
  old_jobs: [Job],
  new_entries: [Entry],
  edit plan: Plan,
) -> List<DroppedMove> {
  proved require old_file.schedule.has_jobs(old_jobs)
  proved require plan.is_unmoved() and plan.jobs.size == new_entries.size
  claim Reload { old_file, old_jobs, new_entries, new_jobs: plan.jobs }.follows_the_rules(result)
  claim plan.has_a_step_for_each_moved_job()

  amounts = amounts_to_move(old_file, old_jobs, new_entries, plan.jobs)
  plan.move_each(amounts)
  is_kept = List.filled_by(amounts.size, now => plan.jobs[now].shift == amounts[now])
  dropped_moves(old_file, old_jobs, new_entries, is_kept)
}

// How much later each new job has to be moved, if its limit allows.
fn amounts_to_move(
  old_file: ScheduleFile,
  old_jobs: [Job],
  new_entries: [Entry],
  new_jobs: [Job],
) -> List<Minute> {
  proved require old_file.schedule.has_jobs(old_jobs), new_jobs.size == new_entries.size
  claim result.size == new_jobs.size

  // A job that isn't known by its name stays put, and any other gets the rest of its own move.
  claim every now, amount in result {
    amount == 0 or any was in 0..old_jobs.size {
      are_same_job(old_file.schedule.entries, was, new_entries, now)
    }
  }

  claim every was in 0..old_jobs.size {
    every now, amount in result {
      if are_same_job(old_file.schedule.entries, was, new_entries, now) {
        move = move_of(old_file, old_jobs, was)
        is_rest_of(move, new_jobs[now].starts, amount)
          and repeats_none_of(move, new_entries[now].timing.first, new_jobs[now].starts, amount)
      }
    }
  }

  old_indexes = identity.counterparts(new_entries, old_file.schedule.entries)
  List.filled_by(old_indexes.size, now => {
    was = old_indexes[now] else return 0
    move = Move {
      job: old_jobs[was],
      old_first: old_file.schedule.entries[was].timing.first,
      shifts_in_file: old_file.versions.map(version => version.shifts[was]),
    }

    move.rest_for(new_entries[now].timing.first, new_jobs[now].starts)
  })
}

// The unsaved moves whose job isn't in the new file, or is there but doesn't keep its move.
fn dropped_moves(
  old_file: ScheduleFile,
  old_jobs: [Job],
  new_entries: [Entry],
  is_kept: [Bool],
) -> List<DroppedMove> {
  proved require old_file.schedule.has_jobs(old_jobs)
  claim every was, each in old_jobs {
    (every version in old_file.versions { version.shifts[was] == each.shift })
      or (any now, kept in is_kept {
        kept and are_same_job(old_file.schedule.entries, was, new_entries, now)
      })
      or result.has(DroppedMove { entry: old_file.schedule.entries[was], shift: each.shift })
  }

  new_indexes = identity.counterparts(old_file.schedule.entries, new_entries)
  old_file.unsaved(old_jobs)
    .filter(was => not (new_indexes[was] is some(now) and is_kept[now]))
    .map(was => DroppedMove { entry: old_file.schedule.entries[was], shift: old_jobs[was].shift })
}

// How much of the move is left to make, if the job's new line has this first start and these runs.
fn Move.rest_for(self, first: TimeOfDay, starts: [Minute]) -> Minute {
  require not @shifts_in_file.is_empty()
  claim is_rest_of(self, starts, result) and repeats_none_of(self, first, starts, result)

  // Most jobs haven't moved, and comparing runs is slow.
  if @shifts_in_file.all(shift => shift == @job.shift) { return 0 }

  // A line with other times has none of the move since the file was last read or saved.
  made = @shift_in_line(first, starts) else @shifts_in_file[0]
  wrap(@job.shift - made)
}

// The shift that the new line has already, out of those that the file may have had and the job's
// own.
fn Move.shift_in_line(self, first: TimeOfDay, starts: [Minute]) -> Minute? {
  matching = (@shifts_in_file + [@job.shift]).filter(shift => @job.would_start_at(starts, shift))

  // `daily 00:00/1h` has the same runs an hour later, so several shifts can match. The latest one
  // that also gives the line's first start is meant. If none does, the earliest is.
  exact = matching.last_where(shift => (@old_first + shift) % minutes_per_day == first)
  exact else matching.first()
}
