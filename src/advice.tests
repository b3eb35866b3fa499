import ./fixtures { job_at, plain_load }
import ./job { RunLength }

fn suggested_shift(take jobs: List<Job>) -> Minute? { suggest(Plan.new(jobs), 0)?.later_by }

test "the nearest free time is suggested, in either direction" {
  expect suggested_shift([job_at([120], 30), job_at([120], 10)]) == 10
  expect suggested_shift([job_at([120], 10), job_at([120], 30)]) == wrap(-10)
}

test "a tie goes to the later start" {
  expect suggested_shift([job_at([120], 10), job_at([120], 10)]) == 10
}

test "a move that would suit one run isn't suggested if another would hit a pileup" {
  pileup = job_at([1590], 60)
  expect suggested_shift([job_at([120, 1560], 30), job_at([120], 10), pileup, pileup]) == wrap(-30)
}

test "a move may cross the end of the week" {
  expect suggested_shift([job_at([0], 10), job_at([0], 100)]) == wrap(-10)
  expect suggested_shift([job_at([10070], 10), job_at([10000], 90)]) == 20
}

test "a job can leave a small pileup, though the week's peak is elsewhere" {
  far = job_at([5000], 10)
  plan = Plan.new([job_at([120], 30), job_at([120], 10), far, far, far])
  expect suggest(plan, 0) is some(Suggestion { later_by: 10, peak: 3, .. })
}

test "nothing helps a job that's alone, or that meets the same load everywhere" {
  expect suggested_shift([job_at([120], 10), job_at([130], 10)]) is none
  expect suggested_shift([job_at([120], 10), job_at([0], 10080)]) is none
  expect suggested_shift([job_at([0, 5], 10)]) is none
}

// A job's crowding after each possible move, by README.md's words.
fn plain_crowdings(job: Job, others: [Int]) -> List<(Int, Int, Int)> {
  var busy = List<(Int, Int)>()
  for minute, runs in plain_load([job]) {
    if runs > 0 { busy.push((minute, runs)) }
  }

  List.filled_by(10080, later_by => {
    pileups = busy.map(((minute, runs)) => runs + others[(minute + later_by) % 10080])
    worst = pileups.max() else 0
    overlap = busy.sum(((minute, runs)) => runs * others[(minute + later_by) % 10080])
    (worst, pileups.count(pileup => pileup == worst), overlap)
  })
}

// The week's peak, and how many minutes are spent at it.
fn plain_peak(jobs: [Job]) -> (Int, Int) {
  load = plain_load(jobs)
  peak = load.max() else 0
  (peak, load.count(count => count == peak))
}

fn check_suggestion(job: Job, others: List<Job>) {
  crowdings = plain_crowdings(job, plain_load(others))
  ranks = List.filled_by(10080, later_by => (crowdings[later_by], min(later_by, 10080 - later_by)))
  best = ranks.find_min_by(rank => rank)
  suggestion = suggest(Plan.new([job] + others), 0)
  expect suggestion?.later_by == if best == 0 { none } else { best }

  Suggestion { later_by, peak, before, after } = suggestion else return
  expect (before.worst, before.minutes_at_worst, before.overlap) == crowdings[0]
  expect (after.worst, after.minutes_at_worst, after.overlap) == crowdings[later_by]

  // What helps one job mustn't keep the server at its peak for longer.
  new_peak = plain_peak([Job { ..job, shift: (job.shift + later_by) % 10080 }] + others)
  expect peak == new_peak.0 and new_peak <= plain_peak([job] + others)
}

type ShortRun = Int where 1 <= it <= 4
type Period = Int where 2 <= it <= 9

test "a suggestion is the nearest of the least crowded starts" (
  starts: [Period; 2],
  length: ShortRun,
  shift: Minute,
  background: [(Period, ShortRun); 3],
) {
  // The other jobs repeat all week, so that there's seldom a free time to escape to.
  job = job_at([starts[0], starts[0] + starts[1]], length, shift)
  others = background.map(((period, each_length)) => {
    job_at(List.filled_by(10080 / period, run => wrap(run * period)), each_length)
  })

  check_suggestion(job, others)
}

type Starts = List<Minute> where 1 <= it.size <= 7
type MediumRun = Int where 1 <= it <= 90

test "the best start is found for a job with several longer runs, among jobs of any length" (
  starts: Starts,
  length: MediumRun,
  shift: Minute,
  background: [(Starts, RunLength); 3],
) {
  set_time_limit(120s)
  hourly = job_at(List.filled_by(168, hour => wrap(hour * 60)), 25)
  others = background.map(((each_starts, each_length)) => job_at(each_starts, each_length))
  check_suggestion(job_at(starts, length, shift), others + [hourly])
}

test "the best start is found for runs that last days, overlap each other and pass the week's end" {
  set_time_limit(120s)
  nightly = job_at(List.filled_by(7, day => wrap(day * 1440 + 120)), 200)
  check_suggestion(job_at([9000, 9900], 2000), [nightly, job_at([100, 4000], 700)])
}
