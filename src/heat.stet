// The color for each number of jobs.
import extra/tui { Style }

fn shade(background: u8, text: u8) -> Style {
  Style { background: :numbered(background), color: :numbered(text) }
}

const black: u8 = 16
const white: u8 = 231
const idle = shade(234, 240)
const worse_than_before = shade(201, black)

// From dark blue, through green and yellow, to red. The last orange is a dark one, since a 16-color
// terminal would show a bright one as the same red, or as the same yellow as the shade before it.
const ramp = [
  shade(17, 110),
  shade(24, white),
  shade(30, white),
  shade(71, black),
  shade(184, black),
  shade(214, black),
  shade(130, black),
  shade(160, white),
]

// So that a quiet week isn't drawn in red.
const least_for_red = 4

// The scale follows the peak that the file had when it was last read, and not the current one, so
// that the grid cools as the week gets flatter.
pub fn hottest_count(peak_as_read: Int) -> Int { max(peak_as_read, least_for_red) }

pub fn style(count: Int, peak_as_read: Int) -> Style {
  hottest = hottest_count(peak_as_read)
  if count == 0 { return idle }
  if count > hottest { return worse_than_before }

  // Rounding up keeps the coolest shade for a job that runs alone.
  ramp[((count - 1) * (ramp.size - 1)).ceil_div(hottest - 1)]
}

test "up to a peak of 8, each count has its own color" {
  peak = each(0..=8)
  for count in 0..=peak { expect style(count, peak) != style(count + 1, peak) }
}

test "the scale's ends are one job and the peak as it was read" {
  peak = each(4, 9, 1000)
  expect style(1, peak) == ramp[0] and style(2, peak) != ramp[0] and style(peak, peak) == ramp[7]
}
