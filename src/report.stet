// What a command has to say. It's printed once the command's turn is over, so that a slow reader
// holds nobody up.

pub data Report {
  lines: List<Text> = [],
  // Things that somebody has to attend to.
  warnings: List<Text> = [],
}
