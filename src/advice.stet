// Finds a better start for one job, by trying every minute of the week.
import ./job { Job, fits, fits_if_moved, running }
import ./plan { Plan, load_at }
import ./score {
  Score, can_be_helped, can_be_helped_inside, distance_of, is_better, is_preferred, meetings,
  score_if_moved,
}
import ./week { Minute, minutes_per_week, wrap }

// How crowded a job's runs are, all taken together. Less is better, and earlier fields come first.
pub data Crowding {
  // The largest pileup that the job is part of. Lowering this is what lowers the week's peak.
  worst: Int = 0,
  minutes_at_worst: Int = 0,
  // The minutes that it shares with other jobs, counted once for each of their runs.
  overlap: Int = 0,
}

pub Crowding is Ordered

// `peak` is the week's peak after the move.
pub data Suggestion { later_by: Minute, peak: Int, before: Crowding, after: Crowding }

// Why there's no suggestion. The last two are only for a job that's outside its windows.
pub type Obstacle = fixed | nothing_helps | windows_in_the_way | nothing_fits | peak_would_rise

pub type Advice = move(Suggestion) | stay(Obstacle)

// How many runs would be going at `minute` if one job were moved.
spec fn load_if_moved(jobs: [Job], index: Size, later_by: Minute, minute: Minute) -> Int {
  if index >= jobs.size { return 0 }
  load_at(jobs.with_item_at(index, jobs[index].moved(later_by)), minute)
}

spec fn stays_within(jobs: [Job], index: Size, later_by: Minute, peak: Int) -> Bool {
  every minute in 0..minutes_per_week { load_if_moved(jobs, index, later_by, minute) <= peak }
}

spec fn reaches(jobs: [Job], index: Size, later_by: Minute, peak: Int) -> Bool {
  any minute in 0..minutes_per_week { load_if_moved(jobs, index, later_by, minute) >= peak }
}

spec fn is_peak_if_moved(jobs: [Job], index: Size, later_by: Minute, peak: Int) -> Bool {
  stays_within(jobs, index, later_by, peak) and reaches(jobs, index, later_by, peak)
}

spec fn score_of(crowding: Crowding) -> Score {
  Score {
    worst: crowding.worst,
    minutes_at_worst: crowding.minutes_at_worst,
    overlap: crowding.overlap,
  }
}

// What keeps this job from getting an offer in a week with this peak, if anything does.
pub spec fn obstacle_to(jobs: [Job], index: Size, peak: Int) -> Obstacle? {
  require index < jobs.size

  job = jobs[index]
  if job.limit is :fixed { return :fixed }
  if fits(job) {
    if can_be_helped_inside(jobs, index) { return none }
    return if can_be_helped(jobs, index) { :windows_in_the_way } else { :nothing_helps }
  }

  if every later_by in 0..minutes_per_week { not fits_if_moved(job, later_by) } {
    return :nothing_fits
  }

  is_possible = any later_by in 0..minutes_per_week {
    fits_if_moved(job, later_by) and stays_within(jobs, index, later_by, peak)
  }

  if is_possible { none } else { :peak_would_rise }
}

// Finds the least crowded of the starts at which the job fits, and of those the nearest.
pub fn suggest(plan: Plan, index: Size) -> Advice {
  require index < plan.jobs.size

  spec job = plan.jobs[index]

  // A suggestion never moves a fixed job, and always fits.
  claim if result is :move(suggestion) {
    job.limit is not :fixed and fits_if_moved(job, suggestion.later_by)
  }

  // A suggestion never raises the week's peak.
  claim if result is :move(suggestion) {
    stays_within(plan.jobs, index, suggestion.later_by, suggestion.peak)
      and suggestion.peak <= plan.peak()
  }

  // No move that the job's limit allows gives a lower peak than the suggested one, or if there's
  // none, than now.
  spec lowest_peak = if result is :move(suggestion) { suggestion.peak } else { plan.peak() }
  claim job.limit is :fixed or every other in 0..minutes_per_week {
    if fits_if_moved(job, other) { reaches(plan.jobs, index, other, lowest_peak) }
  }

  // There's a suggestion exactly when nothing is in its way, and otherwise the reason is true.
  claim match result {
    :move(_) => obstacle_to(plan.jobs, index, plan.peak()) is none
    :stay(obstacle) => obstacle_to(plan.jobs, index, plan.peak()) == obstacle
  }

  // A suggestion is a real gain unless it brings the job inside, and its figures are true.
  claim if result is :move(suggestion) {
    score_of(suggestion.before) == score_if_moved(plan.jobs, index, 0)
      and score_of(suggestion.after) == score_if_moved(plan.jobs, index, suggestion.later_by)
      and (is_better(score_of(suggestion.after), score_of(suggestion.before)) or not fits(job))
  }

  // It's the nearest of the best that fit.
  claim if result is :move(suggestion) {
    every other in 0..minutes_per_week {
      if fits_if_moved(job, other) {
        is_preferred(
          suggestion.later_by,
          score_of(suggestion.after),
          other,
          score_if_moved(plan.jobs, index, other),
        )
      }
    }
  }

  if plan.jobs[index].limit is :fixed { return :stay(:fixed) }

  own = plan.jobs[index].profile()
  others = List.filled_by(minutes_per_week, minute => plan.load[minute] - own[minute])
  options = crowding_by_shift(own, others)
  best = nearest_best(options, plan.jobs[index].fitting_moves())
  peak_of_others = others.max() else panic("the week isn't empty")

  // The lowest `worst` gives the lowest peak, and staying put is one of the options.
  prove every shift in 0..minutes_per_week {
    is_peak_if_moved(plan.jobs, index, shift, max(peak_of_others, options[shift].worst))
  } by {
    peak_after_move(plan.jobs, index, own, others, shift, peak_of_others, options[shift].worst)
  }

  prove plan.peak() == max(peak_of_others, options[0].worst)

  spec minutes = range_list(0, minutes_per_week)
  prove own == minutes.map(minute => running(plan.jobs[index], wrap(minute)))
  prove others == minutes.map(
    minute => load_at(plan.jobs, wrap(minute)) - running(plan.jobs[index], wrap(minute))
  )

  later_by = best else return :stay(:nothing_fits)
  before = options[0]
  if later_by == 0 {
    return :stay(
      if options.any(option => option < before) { :windows_in_the_way } else { :nothing_helps }
    )
  }

  after = options[later_by]
  peak = max(peak_of_others, after.worst)
  if peak > plan.peak() { return :stay(:peak_would_rise) }
  :move(Suggestion { later_by, peak, before, after })
}

// Of two that are as good and as near, it's the later start. It's none if no move fits.
fn nearest_best(options: [Crowding], is_fitting: [Bool]) -> Minute? {
  require options.size == minutes_per_week, is_fitting.size == minutes_per_week
  claim if result is some(best) { is_fitting[best] }
  claim every other in 0..minutes_per_week {
    if is_fitting[other] {
      result is some(best)
        and options[best].worst <= options[other].worst
        and is_preferred(best, score_of(options[best]), other, score_of(options[other]))
    }
  }

  var best: Minute = 0
  for distance in 1..=minutes_per_week / 2 {
    invariant distance_of(best) < distance

    // Nearer starts were tried first, so only a less crowded one can take a fitting one's place.
    invariant every other in 0..minutes_per_week {
      if distance_of(other) < distance and is_fitting[other] {
        is_fitting[best]
          and is_preferred(best, score_of(options[best]), other, score_of(options[other]))
      }
    }

    later = distance
    earlier = minutes_per_week - distance
    if is_fitting[later] and (not is_fitting[best] or options[later] < options[best]) {
      best = later
    }

    if is_fitting[earlier] and (not is_fitting[best] or options[earlier] < options[best]) {
      best = earlier
    }
  }

  if is_fitting[best] { best } else { none }
}

// Whether `worst` is the largest pileup that the job would be part of, or 0 if it never runs.
spec fn is_worst(own: [Int], others: [Int], later_by: Minute, worst: Int) -> Bool {
  own.size == minutes_per_week
    and others.size == minutes_per_week
    and every minute in 0..minutes_per_week {
      if own[minute] > 0 { own[minute] + others[wrap(minute + later_by)] <= worst }
    }
    and (worst == 0 or any minute in 0..minutes_per_week {
      own[minute] + others[wrap(minute + later_by)] == worst
    })
}

// `own` counts the job's runs at each minute, and `others` counts everything else's.
fn crowding_by_shift(own: [Int], others: [Int]) -> List<Crowding> {
  require own.size == minutes_per_week, others.size == minutes_per_week
  claim result.size == minutes_per_week
  claim every later_by in 0..minutes_per_week {
    is_worst(own, others, later_by, result[later_by].worst)
  }

  claim every later_by in 0..minutes_per_week {
    score_of(result[later_by]) == score.total(meetings(own, others, later_by, minutes_per_week))
  }

  var options = List.filled(minutes_per_week, Crowding {})
  for minute, runs in own {
    invariant every shift in 0..minutes_per_week {
      score_of(options[shift]) == score.total(meetings(own, others, shift, minute))
    }

    if runs <= 0 { continue }
    for later_by in 0..minutes_per_week {
      invariant every shift in 0..minutes_per_week {
        score_of(options[shift]) == score.total(
          meetings(own, others, shift, if shift < later_by { minute + 1 } else { minute })
        )
      }

      options[later_by].add_minute(runs, others[wrap(minute + later_by)])
    }
  }

  options
}

fn Crowding.add_minute(edit self, own_runs: Int, other_runs: Int) {
  pileup = own_runs + other_runs
  if pileup > @worst { (@worst, @minutes_at_worst) = (pileup, 0) }
  if pileup == @worst { @minutes_at_worst += 1 }
  @overlap += own_runs * other_runs
}

// After a move, the peak is either a pileup that the job is part of, or the other jobs' own.
proof fn peak_after_move(
  jobs: [Job],
  index: Size,
  own: [Int],
  others: [Int],
  later_by: Minute,
  peak_of_others: Int,
  worst: Int,
) {
  require index < jobs.size, is_worst(own, others, later_by, worst)
  require every minute in 0..minutes_per_week {
    own[minute] == running(jobs[index], minute)
      and others[minute] == load_at(jobs, minute) - own[minute]
  }

  require others.max() == peak_of_others
  claim is_peak_if_moved(jobs, index, later_by, max(peak_of_others, worst))

  prove every minute in 0..minutes_per_week {
    load_if_moved(jobs, index, later_by, minute) == own[wrap(minute - later_by)] + others[minute]
  }

  prove stays_within(jobs, index, later_by, max(peak_of_others, worst))
  prove reaches(jobs, index, later_by, peak_of_others)

  // A job with no runs has a `worst` of 0, which any minute reaches.
  prove load_if_moved(jobs, index, later_by, 0) >= 0
}
