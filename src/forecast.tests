test filling {
  1000, 2000, 280       => :after_days(100)
  1000, 2009, 280       => :after_days(100)
  1000, 1001, 280       => :after_days(0)
  1000, 1000, 280       => :already_full
  1000, 999, 0          => :already_full
  1000, 2000, 0         => :not_filling
  0, Int.max_value(), 1 => :after_days(i128(Int.max_value()) * 28)
}

test "a family that's being cleaned up counts only in the worst case" {
  expect Gain.of(Growth { finding: :turning_over, pace: 9 }) == Gain { expected: 0, worst: 9 }
  expect Gain.of(Growth { finding: :trickling, pace: 9 }) == Gain { expected: 9, worst: 9 }
}

test "a day stands out if it has 20 files, and over twice the worst case's" {
  expect Gain {}.is_outpaced_by(20) and not Gain {}.is_outpaced_by(19)
  expect Gain { worst: 15 * 28 - 1 }.is_outpaced_by(30)
  expect not Gain { worst: 15 * 28 }.is_outpaced_by(30)
}
