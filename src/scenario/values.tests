test "a range with three dots isn't read as ending in a fraction" {
  expect complaint("at 1s network delay 10ms...9s")
    == "expected two dots between the times, not 10ms...9s"
}

test "however two times are joined, the range is from one to the other or is refused" {
  marks: List<Text> = ["", ".", "-", "+", ",", "=", "…"]
  joint = "{each(marks)}{each(marks)}{each(marks)}"
  delay = parse_delay("10ms{joint}9s") catch _ {
    expect joint != ".."
    return
  }

  expect delay == Delay { shortest: 10ms, longest: 9s }
}
