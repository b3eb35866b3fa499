import ./fixtures { job_at, plain_load }

fn suggested_shift(take jobs: List<Job>) -> Minute? { suggest(Plan.new(jobs), 0)?.later_by }

test "the nearest free time is suggested, in either direction" {
  expect suggested_shift([job_at([120], 30), job_at([120], 10)]) == 10
  expect suggested_shift([job_at([120], 10), job_at([120], 30)]) == wrap(-10)
}

test "a tie goes to the later start" {
  expect suggested_shift([job_at([120], 10), job_at([120], 10)]) == 10
}

test "a move that would suit one run isn't suggested if another would hit a pileup" {
  pileup = job_at([1590], 60)
  expect suggested_shift([job_at([120, 1560], 30), job_at([120], 10), pileup, pileup]) == wrap(-30)
}

test "a move may cross the end of the week" {
  expect suggested_shift([job_at([0], 10), job_at([0], 100)]) == wrap(-10)
  expect suggested_shift([job_at([10070], 10), job_at([10000], 90)]) == 20
}

test "a job can leave a small pileup, though the week's peak is elsewhere" {
  far = job_at([5000], 10)
  plan = Plan.new([job_at([120], 30), job_at([120], 10), far, far, far])
  expect suggest(plan, 0) is some(Suggestion { later_by: 10, peak: 3, .. })
}

test "nothing helps a job that's alone, or that meets the same load everywhere" {
  expect suggested_shift([job_at([120], 10), job_at([130], 10)]) is none
  expect suggested_shift([job_at([120], 10), job_at([0], 10080)]) is none
  expect suggested_shift([job_at([0, 5], 10)]) is none
}

// A job's crowding by README.md's words, from the load with it and without it.
fn plain_crowding(job: Job, others: [Int], later_by: Int) -> (Int, Int, Int) {
  var runs_at = Map<Int, Int>()
  for start in job.starts {
    for elapsed in 0..job.length {
      runs_at.increment((start + job.shift + later_by + elapsed) % 10080)
    }
  }

  pileups = runs_at.map((minute, runs) => runs + others[minute])
  worst = pileups.max() else 0
  (
    worst,
    pileups.count(pileup => pileup == worst),
    runs_at.map((minute, runs) => runs * others[minute]).sum(),
  )
}

type ShortRun = Int where 1 <= it <= 4
type Period = Int where 2 <= it <= 9

test "a suggestion is the nearest of the least crowded starts" (
  starts: [Period; 2],
  length: ShortRun,
  shift: Minute,
  background: [(Period, ShortRun); 3],
) {
  // The other jobs repeat all week, so that there's seldom a free time to escape to.
  job = job_at([starts[0], starts[0] + starts[1]], length, shift)
  others = background.map(((period, each_length)) => {
    job_at(List.filled_by(10080 / period, run => wrap(run * period)), each_length)
  })

  load = plain_load(others)
  ranks = List.filled_by(
    10080,
    later_by => (plain_crowding(job, load, later_by), min(later_by, 10080 - later_by)),
  )
  best = ranks.find_min_by(rank => rank)
  expect suggested_shift([job] + others) == if best == 0 { none } else { best }
}
