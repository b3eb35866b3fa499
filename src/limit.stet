// When a job may run.
import ./week { Minute, TimeOfDay, minutes_per_day, minutes_per_week, wrap }

pub type WindowLength = Int where 1 <= it <= minutes_per_day

// It opens on each of its days, and may stay open into the next.
pub data Window { is_on_day: [Bool; 7], opens: TimeOfDay, length: WindowLength }

// The windows are shared, as the UI copies jobs at each key.
pub type Limit = any_time | fixed | windows(Frozen<List<Window>>)

pub spec fn Window.is_open_at(self, minute: Minute) -> Bool {
  any day in 0..7 {
    @is_on_day[day] and (minute - day * 1440 - @opens).floor_mod(10080) < @length
  }
}

// Windows that touch or overlap join, since it doesn't matter which of them is open.
pub spec fn is_open(windows: [Window], minute: Minute) -> Bool {
  any window in windows { window.is_open_at(minute) }
}

pub spec fn are_open(windows: [Window], start: Int, length: Int) -> Bool {
  every minute in start..start + length { is_open(windows, wrap(minute)) }
}

// Whether a run lies within the windows from start to end. Only windows can leave a run outside.
pub spec fn Limit.allows(self, start: Minute, length: Int) -> Bool {
  :windows(windows) = self else return true
  are_open(windows, start, length)
}

// For each minute of the week, whether a run of this length may start then.
pub fn allowed_starts(windows: [Window], length: Int) -> List<Bool> {
  require 1 <= length <= minutes_per_week
  claim result.size == minutes_per_week
  claim every start in 0..minutes_per_week { result[start] == are_open(windows, start, length) }

  open = open_minutes(windows)
  first_closed = open.find(false) else return open

  // Going backward, this is the next closed minute. At first that's in the following week.
  var closes = minutes_per_week + first_closed
  var allowed = List.filled(minutes_per_week, false)
  for start in reverse 0..minutes_per_week {
    invariant start <= closes and not open[wrap(closes)]
    invariant every minute in start..closes { open[wrap(minute)] }
    invariant every later in start..minutes_per_week {
      allowed[later] == are_open(windows, later, length)
    }

    if not open[start] { closes = start }
    allowed[start] = start + length <= closes
  }

  allowed
}

fn open_minutes(windows: [Window]) -> List<Bool> {
  claim result.size == minutes_per_week
  claim every minute in 0..minutes_per_week { result[minute] == is_open(windows, minute) }

  var open = List.filled(minutes_per_week, false)
  for window in windows { window.mark(edit open) }

  open
}

// Sets the minutes at which this window is open, and leaves the rest.
fn Window.mark(self, edit open: [Bool]) {
  require open.size == minutes_per_week
  claim every minute in 0..minutes_per_week {
    open[minute] == ((old open)[minute] or @is_open_at(minute))
  }

  for day, is_on in @is_on_day {
    if not is_on { continue }

    opens = day * minutes_per_day + @opens
    closes = opens + @length
    open[opens..min(closes, minutes_per_week)].fill(true)
    if closes > minutes_per_week { open[..closes - minutes_per_week].fill(true) }
  }
}
