expect Tally { right: 2, asked: 3 }.percent() == 67
expect Tally { right: 1, asked: 8 }.percent() == 13
expect Tally { right: 0, asked: 0 }.percent() == 0

test "the likely range is Wilson's 80% interval" {
  (low, high) = Tally { right: 5, asked: 6 }.likely_range()
  expect low.is_near(0.575, 0.001) and high.is_near(0.949, 0.001)
}

test "the likely range holds the accuracy, and stays between 0 and 1" (right: u8, wrong: u8) {
  score = Tally { right, asked: Int(right) + wrong }
  (low, high) = score.likely_range()
  expect 0.0 <= low.round_to(9) <= score.accuracy() <= high.round_to(9) <= 1.0
}

// A pool has at most 51 cards, each with 12 questions on a feature.
test "a score is clearly weak just when Wilson's 95% interval ends under 75%" {
  for asked in 1..=612 {
    for right in 0..=asked {
      (n, p, z) = (F64(asked), F64(right) / F64(asked), 1.959964)
      spread = z * (p * (1.0 - p) / n + z * z / (4.0 * n * n)).sqrt()
      top = (p + z * z / (2.0 * n) + spread) / (1.0 + z * z / n)
      expect Tally { right, asked }.is_clearly_weak() == (top < 0.75)
    }
  }
}
