// What a command has to say. It's printed once the command's turn is over, so that a slow reader
// holds nobody up.
import io
import ./dxf
import ./project { Refusal }
import ./slips { Slip }

pub data Report {
  lines: List<Text> = [],
  // Things that somebody has to attend to.
  warnings: List<Text> = [],
}

// Does some work, and returns the reason if it fails.
pub fn failure_of(work: fn() fails Refusal | io.Error | dxf.Problem) -> Text? {
  work() catch e {
    return match e {
      Refusal(refusal) => refusal.message
      io.Error(error) => error.unquoted()
      dxf.Problem(problem) => copy problem.message
    }
  }

  none
}

// Says which slips these are, as in "slips 2 to 5".
pub fn slips_text(slips: [Slip]) -> Text {
  match slips {
    [] => "no slips"
    [only] => "slip {only.number}"
    [first, .., last] => "slips {first.number} to {last.number}"
  }
}
