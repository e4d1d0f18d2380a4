// Plays a scene over and over, and pauses its work one file operation later each time.
import sim
import ./scenes { with_project }

pub type Pause { operation: Int, goes_on: Bool = false }

// Runs the scene in a new project for each file operation, and once more when its work is too short
// to be paused. So no operation is left out.
pub fn at_every_file_operation(scene: fn(edit Pause)) {
  var operation = 0
  loop {
    operation += 1
    var pause = Pause { operation }
    with_project(() => scene(edit pause))
    if not pause.goes_on { break }
  }

  expect operation > 1
}

// Runs `work`, and `meanwhile` while that's paused. `meanwhile` is told which process is paused,
// and has no result if the work ended first.
pub fn Pause.during<A, B>(
  edit self,
  work: concurrent fn() -> A,
  meanwhile: concurrent fn(Int) -> B,
) -> (A, B?) {
  results = sim.pause_at_file_operation(@operation, 5s, work, meanwhile)
  Log.line("the pause was at file operation {@operation}")
  @goes_on = results.1 is not none
  results
}

// Like `during`, but kills the process. Returns false too if the work ended first.
pub fn Pause.kill_during<A>(edit self, work: concurrent fn() -> A) -> (A, Bool) {
  (result, killed) = @during(work, process => sim.kill(process))
  (result, killed is not none)
}

// For a scene that concerns only the first part of its work, once that's over.
pub fn Pause.skip_the_rest(edit self) { @goes_on = false }
