// The state of the interface, and what the user can do to it. It knows nothing about the screen.
import ./plan { Plan }
import ./schedule { Schedule }
import ./week { Hour, hours_per_week, minutes_per_hour }

pub type App {
  pub readonly file_name: Text,
  pub readonly schedule: Frozen<Schedule>,
  // Its jobs are in the order of the schedule's entries.
  pub readonly plan: Plan,
  pub readonly opening_peak: Int,
  pub readonly cursor: Hour,
}

// The cursor starts on the worst pileup.
pub fn App.new(file_name: Str, contents: [u8]) -> App {
  schedule = Schedule.parse(contents)
  plan = Plan.new(schedule.jobs())
  App {
    file_name,
    schedule: Frozen.of(schedule),
    opening_peak: plan.peak(),
    cursor: plan.peak_minute() / minutes_per_hour,
    plan,
  }
}

// The cursor goes round the week, as the jobs do.
pub fn App.move_cursor(edit self, hours: Int) {
  @cursor = (@cursor + hours).floor_mod(hours_per_week)
}
