// Trouble that a test tries at each point of a step in turn.
//
// A step gains and loses file operations as the code changes. So a sweep has to begin inside its
// step and end beyond it, and the test fails if it has drifted off.

// `at` is this run's point, from 0 to `last`.
pub data Sweep { at: Int, last: Int }

// Runs the rest of the test once for each point.
pub fn sweep_up_to(last: Int) -> Sweep { Sweep { at: each(0..=last), last } }

pub fn Sweep.check(self, has_trouble_come: Bool) {
  if @at == 0 { expect has_trouble_come }
  if @at == @last { expect not has_trouble_come }
}
