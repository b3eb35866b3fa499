import ./fixtures { job_at, plain_open, window_on, with_windows }
import ./limit { Window }

fn busy_minutes(job: Job) -> List<Int> {
  var minutes = List<Int>()
  for minute, count in job.profile() {
    if count > 0 { minutes.push(minute) }
  }

  minutes
}

test "a run is over at the minute that it ends" {
  expect busy_minutes(job_at([120], 3)) == [120, 121, 122]
}

test "a run carries on past midnight, and past the end of the week" {
  expect busy_minutes(job_at([1439], 2)) == [1439, 1440]
  expect busy_minutes(job_at([10078], 2)) == [10078, 10079]
  expect busy_minutes(job_at([10078], 4)) == [0, 1, 10078, 10079]
}

test "a run that takes all week is always going, once" {
  expect job_at([each(0, 5000, 10079)], 10080).profile().all(count => count == 1)
}

test "runs of one job that overlap each count" {
  expect job_at([0, 2], 3).profile()[..6] == [1, 1, 2, 1, 1, 0]
}

test "a shift moves every run" {
  expect busy_minutes(job_at([0, 1440], 1, shift: 10075)) == [1435, 10075]
}

test "an hour has the runs that start in it or carry on into it" {
  job = job_at([30, 10050, 60, 10020], 60)
  expect job.starts_of_runs_in(0) == [10050, 30]
  expect job.runs_in(1) and not job.runs_in(2) and not job.runs_in(166)
}

fn fits_in(take windows: List<Window>, start: Minute, length: RunLength) -> Bool {
  with_windows(job_at([start], length), windows).first_run_outside() is none
}

test "a run may start as its window opens, and end as it closes" {
  window = window_on([0], 60, 30)
  expect fits_in([window], 60, 30) and fits_in([window], 89, 1)
  expect not fits_in([window], 59, 2) and not fits_in([window], 60, 31)
  expect not fits_in([window], 90, 1)
}

test "windows that touch or overlap join, but not across a minute's gap" {
  (opens, is_joined) = each((80, true), (90, true), (91, false))
  expect fits_in([window_on([0], opens, 60), window_on([0], 60, 30)], 70, 50) == is_joined
}

test "windows join across midnight and the week's end" {
  expect fits_in([window_on([5, 6], 0, 1440)], 7200, 2880)
  expect fits_in([window_on([6], 0, 1440), window_on([0], 0, 210)], 10050, 240)
  expect fits_in([window_on([6], 1320, 480)], 0, 360)
  expect not fits_in([window_on([6], 0, 1440)], 10050, 31)
}

test "a run that takes all week fits only if the windows never close" {
  (length, start) = (each(1439, 1440), each(0, 5000, 10079))
  expect fits_in([window_on([0, 1, 2, 3, 4, 5, 6], 120, length)], start, 10080) == (length == 1440)
}

test "a job with no windows is never outside" {
  expect Job { ..job_at([0], 10080), limit: each(:any_time, :fixed) }.first_run_outside() is none
}

type Windows = List<Window> where 1 <= it.size <= 6
type ShortRun = Int where 1 <= it <= 2000

test "the first run outside is the earliest with a minute in no window" (
  windows: Windows,
  starts: [Minute; 3],
  length: ShortRun,
  shift: Minute,
) {
  open = plain_open(windows)
  var outside = List<Int>()
  for start in starts {
    for minute in start + shift..start + shift + length {
      if not open[minute % 10080] { outside.push((start + shift) % 10080) }
    }
  }

  job = with_windows(job_at(copy starts[..], length, shift), windows)
  expect job.first_run_outside() == outside.min()
}
