// Finds a better start for one job, by trying every minute of the week.
import ./job { Job, running }
import ./plan { Plan, load_at }
import ./score {
  Score, can_be_helped, distance_of, is_better, is_preferred, meetings, score_if_moved,
}
import ./week { Minute, minutes_per_week, wrap }

// How crowded a job's runs are, all taken together. Less is better, and earlier fields come first.
pub data Crowding {
  // The largest pileup that the job is part of. Lowering this is what lowers the week's peak.
  worst: Int = 0,
  minutes_at_worst: Int = 0,
  // The minutes that it shares with other jobs, counted once for each of their runs.
  overlap: Int = 0,
}

pub Crowding is Ordered

// `peak` is the week's peak after the move.
pub data Suggestion { later_by: Minute, peak: Int, before: Crowding, after: Crowding }

// How many runs would be going at `minute` if one job were moved.
spec fn load_if_moved(jobs: [Job], index: Size, later_by: Minute, minute: Minute) -> Int {
  if index >= jobs.size { return 0 }
  load_at(jobs.with_item_at(index, jobs[index].moved(later_by)), minute)
}

spec fn stays_within(jobs: [Job], index: Size, later_by: Minute, limit: Int) -> Bool {
  every minute in 0..minutes_per_week { load_if_moved(jobs, index, later_by, minute) <= limit }
}

spec fn reaches(jobs: [Job], index: Size, later_by: Minute, limit: Int) -> Bool {
  any minute in 0..minutes_per_week { load_if_moved(jobs, index, later_by, minute) >= limit }
}

spec fn is_peak_if_moved(jobs: [Job], index: Size, later_by: Minute, peak: Int) -> Bool {
  stays_within(jobs, index, later_by, peak) and reaches(jobs, index, later_by, peak)
}

spec fn score_of(crowding: Crowding) -> Score {
  Score {
    worst: crowding.worst,
    minutes_at_worst: crowding.minutes_at_worst,
    overlap: crowding.overlap,
  }
}

// Returns the least crowded start, and of those the nearest, or none if that's the current one.
pub fn suggest(plan: Plan, index: Size) -> Suggestion? {
  require index < plan.jobs.size

  // A suggestion never raises the week's peak.
  claim if result is some(suggestion) {
    stays_within(plan.jobs, index, suggestion.later_by, suggestion.peak)
      and suggestion.peak <= plan.peak()
  }

  // No move of this job gives a lower peak than the suggested one, or if there's none, than now.
  claim every other in 0..minutes_per_week {
    reaches(plan.jobs, index, other, result?.peak else plan.peak())
  }

  // It says that nothing helps exactly when nothing does.
  claim (result is not none) == can_be_helped(plan.jobs, index)

  // A suggestion is a real gain, and its figures are true.
  claim if result is some(suggestion) {
    score_of(suggestion.before) == score_if_moved(plan.jobs, index, 0)
      and score_of(suggestion.after) == score_if_moved(plan.jobs, index, suggestion.later_by)
      and is_better(score_of(suggestion.after), score_of(suggestion.before))
  }

  // It's the nearest of the best.
  claim if result is some(suggestion) {
    every other in 0..minutes_per_week {
      is_preferred(
        suggestion.later_by,
        score_of(suggestion.after),
        other,
        score_if_moved(plan.jobs, index, other),
      )
    }
  }

  own = plan.jobs[index].profile()
  others = List.filled_by(minutes_per_week, minute => plan.load[minute] - own[minute])
  options = crowding_by_shift(own, others)
  later_by = nearest_best(options)
  peak_of_others = others.max() else panic("the week isn't empty")

  // The lowest `worst` gives the lowest peak, and staying put is one of the options.
  prove every shift in 0..minutes_per_week {
    is_peak_if_moved(plan.jobs, index, shift, max(peak_of_others, options[shift].worst))
  } by {
    peak_after_move(plan.jobs, index, own, others, shift, peak_of_others, options[shift].worst)
  }

  prove plan.peak() == max(peak_of_others, options[0].worst)

  spec minutes = range_list(0, minutes_per_week)
  prove own == minutes.map(minute => running(plan.jobs[index], wrap(minute)))
  prove others == minutes.map(
    minute => load_at(plan.jobs, wrap(minute)) - running(plan.jobs[index], wrap(minute))
  )

  if later_by == 0 { return none }

  after = options[later_by]
  Suggestion { later_by, peak: max(peak_of_others, after.worst), before: options[0], after }
}

// Of two that are as good and as near, it's the later start.
fn nearest_best(options: [Crowding]) -> Minute {
  require options.size == minutes_per_week
  claim every option in options { options[result].worst <= option.worst }
  claim every other in 0..minutes_per_week {
    is_preferred(result, score_of(options[result]), other, score_of(options[other]))
  }

  var best: Minute = 0
  for distance in 1..=minutes_per_week / 2 {
    invariant distance_of(best) < distance

    // Nearer starts were tried first, so only a less crowded one can take the best one's place.
    invariant every other in 0..minutes_per_week {
      if distance_of(other) < distance {
        is_preferred(best, score_of(options[best]), other, score_of(options[other]))
      }
    }

    if options[distance] < options[best] { best = distance }
    if options[minutes_per_week - distance] < options[best] { best = minutes_per_week - distance }
  }

  best
}

// Whether `worst` is the largest pileup that the job would be part of, or 0 if it never runs.
spec fn is_worst(own: [Int], others: [Int], later_by: Minute, worst: Int) -> Bool {
  own.size == minutes_per_week
    and others.size == minutes_per_week
    and every minute in 0..minutes_per_week {
      if own[minute] > 0 { own[minute] + others[wrap(minute + later_by)] <= worst }
    }
    and (worst == 0 or any minute in 0..minutes_per_week {
      own[minute] + others[wrap(minute + later_by)] == worst
    })
}

// `own` counts the job's runs at each minute, and `others` counts everything else's.
fn crowding_by_shift(own: [Int], others: [Int]) -> List<Crowding> {
  require own.size == minutes_per_week, others.size == minutes_per_week
  claim result.size == minutes_per_week
  claim every later_by in 0..minutes_per_week {
    is_worst(own, others, later_by, result[later_by].worst)
  }

  claim every later_by in 0..minutes_per_week {
    score_of(result[later_by]) == score.total(meetings(own, others, later_by, minutes_per_week))
  }

  var options = List.filled(minutes_per_week, Crowding {})
  for minute, runs in own {
    invariant every shift in 0..minutes_per_week {
      score_of(options[shift]) == score.total(meetings(own, others, shift, minute))
    }

    if runs <= 0 { continue }
    for later_by in 0..minutes_per_week {
      invariant every shift in 0..minutes_per_week {
        score_of(options[shift]) == score.total(
          meetings(own, others, shift, if shift < later_by { minute + 1 } else { minute })
        )
      }

      options[later_by].add_minute(runs, others[wrap(minute + later_by)])
    }
  }

  options
}

fn Crowding.add_minute(edit self, own_runs: Int, other_runs: Int) {
  pileup = own_runs + other_runs
  if pileup > @worst { (@worst, @minutes_at_worst) = (pileup, 0) }
  if pileup == @worst { @minutes_at_worst += 1 }
  @overlap += own_runs * other_runs
}

// After a move, the peak is either a pileup that the job is part of, or the other jobs' own.
proof fn peak_after_move(
  jobs: [Job],
  index: Size,
  own: [Int],
  others: [Int],
  later_by: Minute,
  peak_of_others: Int,
  worst: Int,
) {
  require index < jobs.size, is_worst(own, others, later_by, worst)
  require every minute in 0..minutes_per_week {
    own[minute] == running(jobs[index], minute)
      and others[minute] == load_at(jobs, minute) - own[minute]
  }

  require others.max() == peak_of_others
  claim is_peak_if_moved(jobs, index, later_by, max(peak_of_others, worst))

  prove every minute in 0..minutes_per_week {
    load_if_moved(jobs, index, later_by, minute) == own[wrap(minute - later_by)] + others[minute]
  }

  prove stays_within(jobs, index, later_by, max(peak_of_others, worst))
  prove reaches(jobs, index, later_by, peak_of_others)

  // A job with no runs has a `worst` of 0, which any minute reaches.
  prove load_if_moved(jobs, index, later_by, 0) >= 0
}
