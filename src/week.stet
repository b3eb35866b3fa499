// The week as a circle of minutes. Minute 0 is Monday 00:00, and Sunday 23:59 is followed by it.
import ./grammar

pub const minutes_per_hour = 60
pub const hours_per_day = 24
pub const days_per_week = 7
pub const hours_per_week = days_per_week * hours_per_day
pub const minutes_per_day = hours_per_day * minutes_per_hour
pub const minutes_per_week = days_per_week * minutes_per_day

pub type Minute = Int where 0 <= it < minutes_per_week

// Goes round the week as many times as it takes, in either direction.
pub fn wrap(minutes: Int) -> Minute {
  // Other claims call this, so it has one of its own.
  claim (minutes - result) % (7 * 24 * 60) == 0

  minutes.floor_mod(minutes_per_week)
}

expect wrap(-1) == 10079 and wrap(10080) == 0 and wrap(61) == 61

// One cell of the grid. Hour 0 is Monday from 00:00 to 00:59.
pub type Hour = Int where 0 <= it < hours_per_week

// Minutes since midnight.
pub type TimeOfDay = Int where 0 <= it < minutes_per_day

pub const day_names: [Str; 7] = ["Mon", "Tue", "Wed", "Thu", "Fri", "Sat", "Sun"]

// Such as "02:05".
pub fn clock_text(minute: Minute) -> Text {
  claim grammar.time_of(result) == minute % 1440
  claim every byte in result.bytes { '0' <= byte <= ':' }

  time = minute % minutes_per_day
  proof number_reads_back(time / 60, 2)
  proof number_reads_back(time % 60, 2)
  "{(time / minutes_per_hour).zero_pad(2)}:{(time % minutes_per_hour).zero_pad(2)}"
}

// Such as "Tue 02:05".
pub fn moment_text(minute: Minute) -> Text {
  "{day_names[minute / minutes_per_day]} {clock_text(minute)}"
}

expect moment_text(0) == "Mon 00:00" and moment_text(10079) == "Sun 23:59"

// Describes a shift by the shorter way round the week, such as "1h5m earlier".
pub fn shift_text(shift: Minute) -> Text {
  is_later = shift <= minutes_per_week / 2
  minutes = if is_later { shift } else { minutes_per_week - shift }
  "{minutes_text(minutes)} {if is_later { "later" } else { "earlier" }}"
}

// Such as "1d2h5m".
pub fn minutes_text(minutes: Int) -> Text {
  var text = ""
  if minutes >= minutes_per_day { text.add("{minutes / minutes_per_day}d") }
  hours = minutes % minutes_per_day / minutes_per_hour
  if hours > 0 { text.add("{hours}h") }
  if minutes % minutes_per_hour > 0 or minutes == 0 { text.add("{minutes % minutes_per_hour}m") }
  text
}

expect shift_text(5) == "5m later" and shift_text(wrap(-65)) == "1h5m earlier"
expect minutes_text(0) == "0m" and minutes_text(60) == "1h" and minutes_text(1441) == "1d1m"
