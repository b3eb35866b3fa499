import ./fixtures { job_at, plain_load, plain_open, window_on, with_windows }
import ./job { RunLength }
import ./limit { Window }

fn suggested_shift(take jobs: List<Job>) -> Minute? {
  match suggest(Plan.new(jobs), 0) {
    :move(suggestion) => suggestion.later_by
    :stay(obstacle) => {
      expect obstacle is :nothing_helps
      none
    }
  }
}

test "the nearest free time is suggested, in either direction" {
  expect suggested_shift([job_at([120], 30), job_at([120], 10)]) == 10
  expect suggested_shift([job_at([120], 10), job_at([120], 30)]) == wrap(-10)
}

test "a tie goes to the later start" {
  expect suggested_shift([job_at([120], 10), job_at([120], 10)]) == 10
}

test "a move that would suit one run isn't suggested if another would hit a pileup" {
  pileup = job_at([1590], 60)
  expect suggested_shift([job_at([120, 1560], 30), job_at([120], 10), pileup, pileup]) == wrap(-30)
}

test "a move may cross the end of the week" {
  expect suggested_shift([job_at([0], 10), job_at([0], 100)]) == wrap(-10)
  expect suggested_shift([job_at([10070], 10), job_at([10000], 90)]) == 20
}

test "a job can leave a small pileup, though the week's peak is elsewhere" {
  far = job_at([5000], 10)
  plan = Plan.new([job_at([120], 30), job_at([120], 10), far, far, far])
  expect suggest(plan, 0) is :move(Suggestion { later_by: 10, peak: 3, .. })
}

test "nothing helps a job that's alone, or that meets the same load everywhere" {
  expect suggested_shift([job_at([120], 10), job_at([130], 10)]) is none
  expect suggested_shift([job_at([120], 10), job_at([0], 10080)]) is none
  expect suggested_shift([job_at([0, 5], 10)]) is none
}

// A job's crowding after each possible move, by README.md's words.
fn plain_crowdings(job: Job, others: [Int]) -> List<(Int, Int, Int)> {
  var busy = List<(Int, Int)>()
  for minute, runs in plain_load([job]) {
    if runs > 0 { busy.push((minute, runs)) }
  }

  List.filled_by(10080, later_by => {
    pileups = busy.map(((minute, runs)) => runs + others[(minute + later_by) % 10080])
    worst = pileups.max() else 0
    overlap = busy.sum(((minute, runs)) => runs * others[(minute + later_by) % 10080])
    (worst, pileups.count(pileup => pileup == worst), overlap)
  })
}

// The week's peak, and how many minutes are spent at it.
fn plain_peak(jobs: [Job]) -> (Int, Int) {
  load = plain_load(jobs)
  peak = load.max() else 0
  (peak, load.count(count => count == peak))
}

fn check_suggestion(job: Job, others: List<Job>) {
  crowdings = plain_crowdings(job, plain_load(others))
  ranks = List.filled_by(10080, later_by => (crowdings[later_by], min(later_by, 10080 - later_by)))
  best = ranks.find_min_by(rank => rank)
  advice = suggest(Plan.new([job] + others), 0)
  :move(Suggestion { later_by, peak, before, after }) = advice else {
    expect best == 0 and advice is :stay(:nothing_helps)
    return
  }

  expect best != 0 and later_by == best
  expect (before.worst, before.minutes_at_worst, before.overlap) == crowdings[0]
  expect (after.worst, after.minutes_at_worst, after.overlap) == crowdings[later_by]

  // What helps one job mustn't keep the server at its peak for longer.
  new_peak = plain_peak([Job { ..job, shift: (job.shift + later_by) % 10080 }] + others)
  expect peak == new_peak.0 and new_peak <= plain_peak([job] + others)
}

type ShortRun = Int where 1 <= it <= 4
type Period = Int where 2 <= it <= 9

test "a suggestion is the nearest of the least crowded starts" (
  starts: [Period; 2],
  length: ShortRun,
  shift: Minute,
  background: [(Period, ShortRun); 3],
) {
  // The other jobs repeat all week, so that there's seldom a free time to escape to.
  job = job_at([starts[0], starts[0] + starts[1]], length, shift)
  others = background.map(((period, each_length)) => {
    job_at(List.filled_by(10080 / period, run => wrap(run * period)), each_length)
  })

  check_suggestion(job, others)
}

type Starts = List<Minute> where 1 <= it.size <= 7
type MediumRun = Int where 1 <= it <= 90

test "the best start is found for a job with several longer runs, among jobs of any length" (
  starts: Starts,
  length: MediumRun,
  shift: Minute,
  background: [(Starts, RunLength); 3],
) {
  set_time_limit(120s)
  hourly = job_at(List.filled_by(168, hour => wrap(hour * 60)), 25)
  others = background.map(((each_starts, each_length)) => job_at(each_starts, each_length))
  check_suggestion(job_at(starts, length, shift), others + [hourly])
}

test "the best start is found for runs that last days, overlap each other and pass the week's end" {
  set_time_limit(120s)
  nightly = job_at(List.filled_by(7, day => wrap(day * 1440 + 120)), 200)
  check_suggestion(job_at([9000, 9900], 2000), [nightly, job_at([100, 4000], 700)])
}

// What b should say of a job with these windows, by README.md's words: how much later, or why not.
fn plain_advice(job: Job, windows: [Window], others: List<Job>) -> (Int?, Obstacle?) {
  (own, open, rest) = (plain_load([job]), plain_open(windows), plain_load(others))
  moves = List.filled_by(10080, later_by => Int(later_by))
  busy = moves.filter(minute => own[minute] > 0)
  fitting = moves.filter(later_by => busy.all(minute => open[(minute + later_by) % 10080]))
  if fitting.is_empty() { return (none, :nothing_fits) }

  peak = plain_peak([job] + others).0
  harmless = fitting.filter(
    later_by => busy.all(minute => own[minute] + rest[(minute + later_by) % 10080] <= peak)
  )
  crowdings = plain_crowdings(job, rest)
  best = harmless.min_by(later_by => (crowdings[later_by], min(later_by, 10080 - later_by)))
    else return (none, :peak_would_rise)

  if best != 0 { return (best, none) }
  (none, if crowdings.min() == crowdings[0] { :nothing_helps } else { :windows_in_the_way })
}

type Nearby = Int where 0 <= it <= 12
type Gap = Int where 1 <= it <= 8

// Everything is within minutes of the week's end, so that each of the answers is common.
test "with windows, the advice is that of a plain search of the starts that fit" (
  start: Nearby,
  repeat: Gap?,
  length: ShortRun,
  shift: Nearby,
  openings: [(Nearby, Gap); 2],
  background: [(Nearby, Gap); 3],
) {
  set_time_limit(120s)
  var starts: List<Minute> = [wrap(start - 6 - shift)]
  if repeat is some(gap) { starts.push(wrap(starts[0] + gap)) }

  windows =
    openings.map(((at, minutes)) => window_on([wrap(at - 6) / 1440], wrap(at - 6) % 1440, minutes))
  job = with_windows(job_at(starts, length, shift), windows)
  others = background.map(((at, minutes)) => job_at([wrap(at - 6)], minutes))
  (later_by, obstacle) = plain_advice(job, windows, others)
  match suggest(Plan.new([job] + others), 0) {
    :move(suggestion) => expect suggestion.later_by == later_by
    :stay(found) => expect found == obstacle
  }
}
