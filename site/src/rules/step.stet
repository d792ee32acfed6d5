// A short stretch of the day. Time is kept in whole milliseconds, so rates come out the same on any
// screen.

// The springs stay steady, and nothing happens twice, in a step of up to this long.
pub const longest_step_ms = 8

pub data Step { start_ms: Int, end_ms: Int }

pub fn Step.seconds(self) -> F64 { F64(@end_ms - @start_ms) / 1000.0 }

// The seconds since dawn.
pub fn Step.clock(self) -> F64 { F64(@end_ms) / 1000.0 }

// Whether something that happens once in each period falls in this step.
pub fn Step.has_beat(self, period_ms: Int) -> Bool {
  // A quicker beat could fall twice in one step, and one of the two would be lost.
  proved require period_ms >= longest_step_ms
  claim never panics

  @end_ms / period_ms > @start_ms / period_ms
}

pub fn steps(start_ms: Int, end_ms: Int) -> List<Step> {
  // The steps cover the time with no gap and no overlap.
  claim result.is_empty() == (end_ms <= start_ms)
  claim if start_ms < end_ms {
    result[0].start_ms == start_ms and result[result.size - 1].end_ms == end_ms
  }

  claim every i in 1..result.size { result[i].start_ms == result[i - 1].end_ms }
  claim every step in result { 0 < step.end_ms - step.start_ms <= longest_step_ms }

  var all = List<Step>()
  for at in start_ms..end_ms by longest_step_ms {
    all.push(Step { start_ms: at, end_ms: min(at + longest_step_ms, end_ms) })
  }

  all
}

test "a beat comes as often however time is cut up" (cut: u8) {
  expect (steps(0, cut) + steps(cut, 700)).count(step => step.has_beat(70)) == 10
}
