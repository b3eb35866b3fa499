import ./fixtures { job_at }

fn busy_minutes(job: Job) -> List<Int> {
  var minutes = List<Int>()
  for minute, count in job.profile() {
    if count > 0 { minutes.push(minute) }
  }

  minutes
}

test "a run is over at the minute that it ends" {
  expect busy_minutes(job_at([120], 3)) == [120, 121, 122]
}

test "a run carries on past midnight, and past the end of the week" {
  expect busy_minutes(job_at([1439], 2)) == [1439, 1440]
  expect busy_minutes(job_at([10078], 2)) == [10078, 10079]
  expect busy_minutes(job_at([10078], 4)) == [0, 1, 10078, 10079]
}

test "a run that takes all week is always going, once" {
  expect job_at([each(0, 5000, 10079)], 10080).profile().all(count => count == 1)
}

test "runs of one job that overlap each count" {
  expect job_at([0, 2], 3).profile()[..6] == [1, 1, 2, 1, 1, 0]
}

test "a shift moves every run" {
  expect busy_minutes(job_at([0, 1440], 1, shift: 10075)) == [1435, 10075]
}

test "an hour has the runs that start in it or carry on into it" {
  job = job_at([30, 10050, 60, 10020], 60)
  expect job.starts_of_runs_in(0) == [10050, 30]
  expect job.runs_in(1) and not job.runs_in(2) and not job.runs_in(166)
}
