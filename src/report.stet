// What a command has to say. It's printed once the command's turn is over, so that a slow reader
// holds nobody up.
import io
import ./dxf
import ./project { Refusal }

pub data Report {
  lines: List<Text> = [],
  // Things that somebody has to attend to.
  warnings: List<Text> = [],
}

// Does some work, and returns the reason if it fails.
pub fn failure_of(work: fn() fails Refusal | io.Error | dxf.Problem) -> Text? {
  work() catch e {
    return match e {
      Refusal(refusal) => refusal.message
      io.Error(error) => error.unquoted()
      dxf.Problem(problem) => copy problem.message
    }
  }

  none
}
