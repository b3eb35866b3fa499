// What the tests of several modules share.
import ./job { Job, RunLength }
import ./limit { Window, WindowLength }
import ./week { Minute, TimeOfDay }

pub fn job_at(starts: [Minute], length: RunLength, shift: Minute = 0) -> Job {
  Job { starts: Frozen.of(starts.sorted()), length, shift }
}

// A slow and obvious count of the runs at each minute, which calls none of the program's code.
pub fn plain_load(jobs: [Job]) -> List<Int> {
  var load = List.filled(7 * 24 * 60, 0)
  for each in jobs {
    for start in each.starts {
      for elapsed in 0..each.length { load[(start + each.shift + elapsed) % load.size] += 1 }
    }
  }

  load
}

// Monday is day 0.
pub fn window_on(days: [Int], opens: TimeOfDay, length: WindowLength) -> Window {
  var is_on_day = [false; 7]
  for day in days { is_on_day[day] = true }
  Window { is_on_day, opens, length }
}

pub fn with_windows(job: Job, take windows: List<Window>) -> Job {
  Job { ..job, limit: :windows(Frozen.of(windows)) }
}

// Whether each minute of the week is in one of the windows. This is as plain as `plain_load`.
pub fn plain_open(windows: [Window]) -> List<Bool> {
  var open = List.filled(7 * 24 * 60, false)
  for window in windows {
    for day, is_on in window.is_on_day {
      if not is_on { continue }
      for elapsed in 0..window.length { open[(day * 1440 + window.opens + elapsed) % 10080] = true }
    }
  }

  open
}
