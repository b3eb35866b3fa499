import ./fixtures { job_at, plain_load, window_on, with_windows }
import ./job { RunLength }

test "jobs that only share an hour, or run back to back, aren't a pileup" {
  plan = Plan.new([job_at([120], 10), job_at([130], 10), job_at([170], 10)])
  expect plan.hour_peak(1) == 0 and plan.hour_peak(2) == 1 and plan.hour_peak(3) == 0
}

test "one minute in common is a pileup" {
  expect Plan.new([job_at([120], 11), job_at([130], 10)]).hour_peak(2) == 2
}

test "a run from Sunday night meets one on Monday morning" {
  plan = Plan.new([job_at([10050], 45), job_at([10], 5)])
  expect plan.hour_peak(167) == 1 and plan.hour_peak(0) == 2 and plan.peak() == 2
}

test "an empty week has no peak, and nothing to undo" {
  var plan = Plan.new([])
  expect plan.peak() == 0 and plan.undo() is none
}

test "each job is moved by its own amount if its limit allows, and undone from the last" {
  free = job_at([120], 60)
  fitting = with_windows(free, [window_on([0], 120, 65)])
  outside = with_windows(free, [window_on([5], 120, 65)])
  unmoved = Plan.new([free, free, Job { ..free, limit: :fixed }, fitting, fitting, outside])
  var plan = copy unmoved
  plan.move_each([10079, 0, 5, 5, 6, 6])
  expect plan.jobs.map(each => each.shift) == [10079, 0, 0, 5, 0, 6]
  expect plan.load == plain_load(plan.jobs)
  expect plan.undo() == 5 and plan.undo() == 3 and plan.undo() == 0 and plan == unmoved
}

type Action = move(which: u8, later_by: Minute) | undo

test "the counts match a plain model through moves and undos" (
  shapes: [([Minute; 2], RunLength); 3],
  actions: List<Action>,
) {
  var plan = Plan.new(shapes.map(((starts, length)) => job_at(copy starts[..], length)))
  var past = List<Plan>()
  for action in actions {
    match action {
      :move(which, later_by) => {
        past.push(plan)
        plan.move(which % 3, later_by)
      }
      :undo => {
        expect (plan.undo() is none) == past.is_empty()
        if past.pop() is some(earlier) { expect plan == earlier }
      }
    }

    expect plan.load == plain_load(plan.jobs)
  }
}
