// What README.md means by a better start. This is only for claims, and none of it runs.
import ./job { Job, fits_if_moved, running }
import ./plan { load_at }
import ./week { Minute, minutes_per_week, wrap }

// A job's worst pileup, its time in pileups of that size, and its overlap with other jobs.
pub spec data Score { worst: Int, minutes_at_worst: Int, overlap: Int }

// This spells out the order, so that it doesn't depend on how a record's fields are arranged.
pub spec fn is_better(a: Score, b: Score) -> Bool {
  if a.worst != b.worst { return a.worst < b.worst }
  if a.minutes_at_worst != b.minutes_at_worst { return a.minutes_at_worst < b.minutes_at_worst }
  a.overlap < b.overlap
}

// How crowded one job would be if it were moved.
pub spec fn score_if_moved(jobs: [Job], index: Size, later_by: Minute) -> Score {
  require index < jobs.size

  minutes = range_list(0, minutes_per_week)
  own = minutes.map(minute => running(jobs[index], wrap(minute)))
  others = minutes.map(minute => load_at(jobs, wrap(minute)) - running(jobs[index], wrap(minute)))
  total(meetings(own, others, later_by, minutes_per_week))
}

// How many runs of the job, and of the others, are going in one minute.
pub spec data Meeting { own: Int, others: Int }

// A Meeting for each minute before `end` in which the job runs now, once that's `later_by` later.
pub spec fn meetings(own: [Int], others: [Int], later_by: Minute, end: Int) -> [Meeting] {
  require own.size == minutes_per_week, others.size == minutes_per_week, 0 <= end <= own.size

  if end == 0 { return [] }
  earlier = meetings(own, others, later_by, end - 1)
  if own[end - 1] <= 0 { return earlier }
  earlier + [Meeting { own: own[end - 1], others: others[wrap(end - 1 + later_by)] }]
}

spec fn largest_pileup(all: [Meeting]) -> Int {
  claim every each in all { each.own + each.others <= result }

  last = all.last() else return 0
  max(largest_pileup(all[..all.size - 1]), last.own + last.others)
}

pub spec fn total(all: [Meeting]) -> Score {
  worst = largest_pileup(all)
  Score {
    worst,
    minutes_at_worst: all.count(each => each.own + each.others == worst),
    overlap: all.sum(each => each.own * each.others),
  }
}

// How far a move is, by the shorter way round the week.
pub spec fn distance_of(later_by: Minute) -> Int { min(later_by, minutes_per_week - later_by) }

// Whether the move `a` is at least as good a choice as `b`: less crowded, or else nearer, or else
// later.
pub spec fn is_preferred(a: Minute, a_score: Score, b: Minute, b_score: Score) -> Bool {
  if a_score != b_score { return is_better(a_score, b_score) }
  if distance_of(a) != distance_of(b) { distance_of(a) < distance_of(b) } else { a <= b }
}

// Whether some move would leave this job less crowded, whatever its limit.
pub spec fn can_be_helped(jobs: [Job], index: Size) -> Bool {
  index < jobs.size and any later_by in 0..minutes_per_week {
    is_better(score_if_moved(jobs, index, later_by), score_if_moved(jobs, index, 0))
  }
}

// Whether one of those moves would also leave it within its windows.
pub spec fn can_be_helped_inside(jobs: [Job], index: Size) -> Bool {
  index < jobs.size and any later_by in 0..minutes_per_week {
    fits_if_moved(jobs[index], later_by)
      and is_better(score_if_moved(jobs, index, later_by), score_if_moved(jobs, index, 0))
  }
}
