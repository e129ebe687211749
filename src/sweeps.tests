// Trouble that a test tries at each point of a step in turn.
//
// A step gains and loses file operations as the code changes. So a sweep has to begin inside its
// step and end beyond it, and the test fails if it has drifted off.
import sim

// `at` is this run's point, from 0 to `last`.
pub data Sweep { at: Int, last: Int }

// Runs the rest of the test once for each point.
pub fn sweep_up_to(last: Int) -> Sweep { Sweep { at: each(0..=last), last } }

pub fn Sweep.check(self, has_trouble_come: Bool) {
  if @at == 0 { expect has_trouble_come }
  if @at == @last { expect not has_trouble_come }
}

// What a program can be paused in. Each takes fewer file operations than this.
pub table Stretch | max_operations: Int {
  reading_a_save  | 30
  command         | 50
  rebuild         | 240
  run_with_once   | 300
}

// Runs `scene` once for each file operation of the stretch. Just before that one, the simulated
// programs are paused while `action` runs. Its result is none if the scene ended first.
pub fn pause_at_each_operation<A, B>(
  stretch: Stretch,
  scene: concurrent fn() -> A,
  action: concurrent fn() -> B,
) -> (A, B?) {
  sweep = sweep_up_to(stretch.max_operations - 1)
  (outcome, interruption) = sim.pause_at_file_operation(sweep.at + 1, 5s, scene, _ => action())
  sweep.check(interruption is not none)
  (outcome, interruption)
}
