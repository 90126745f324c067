fn status(mask: Str) -> Text {
  "Name:\tSigIgn:\nSigBlk:\tffffffffffffffff\nSigIgn:\t{mask}\n"
}

test "both signals have to be ignored" {
  expect are_ignored(status("0000000000300000")) and are_ignored(status("ffffffffffffffff"))
  for mask in ["0000000000000000", "0000000000100000", "0000000000200000", "ffffffffffcfffff"] {
    expect not are_ignored(status(mask))
  }
}

test "a status that can't be understood is a failure, or the supervisor would exec forever" {
  expect are_ignored("Name:\tmain\n") fails _
  expect are_ignored(status("none")) fails _
}
