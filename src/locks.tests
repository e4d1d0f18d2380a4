test "the holder is told from a waiter, and from another disk's file" {
  listing = [
    "1: FLOCK  ADVISORY  WRITE 11 08:01:77 0 EOF",
    "1: -> FLOCK  ADVISORY  WRITE 12 fe:00:77 0 EOF",
    "2: FLOCK  ADVISORY  WRITE 13 fe:00:77 0 EOF",
  ].join("\n")

  expect locking_pid(listing, 0xfe00, 77) == 13
  expect locking_pid(listing, 0xfe00, 78) is none
}
