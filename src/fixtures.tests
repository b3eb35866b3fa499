// What the tests of several modules share.
import ./job { Job, RunLength }
import ./week { Minute }

pub fn job_at(take starts: List<Minute>, length: RunLength, shift: Minute = 0) -> Job {
  Job { starts: Frozen.of(starts), length, shift }
}

// A slow and obvious count of the runs at each minute, which calls none of the program's code.
pub fn plain_load(jobs: [Job]) -> List<Int> {
  var load = List.filled(7 * 24 * 60, 0)
  for each in jobs {
    for start in each.starts {
      for elapsed in 0..each.length { load[(start + each.shift + elapsed) % load.size] += 1 }
    }
  }

  load
}
