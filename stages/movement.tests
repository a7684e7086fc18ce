test "the movement is what floats give, to their own precision" (
  slope: u32,
  extra: u32,
  weight: u32,
) {
  yardstick = Yardstick { weight: Int(weight) + 1, tallest: 1 << 30 }
  wobble = i128(slope / 2) * (slope / 2) * yardstick.weight + extra
  plain = (F64(wobble) / F64(yardstick.weight)).sqrt() / F64(2 * yardstick.tallest)
  expect yardstick.typical_movement(wobble).is_near(plain, 1e-15 * plain + 1e-18)
}
