import ../rules/samples { marked }

test "feedback gives the verdict, the gap and the difference" {
  remarks = marked(:color, [0, 1, 17], "yyn").map(feedback)
  expect remarks.map(said => said.headline) == [
    "Right, with nothing in between.",
    "Right, with 1 slide in between.",
    "Missed, with 17 slides in between.",
  ]
  expect remarks[2].aside == "The clue was its color: coral, not crimson."
}
