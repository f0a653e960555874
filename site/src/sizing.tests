test "a heavier word is never smaller" (a: u16, b: u16, scale: u8) {
  (lighter, heavier) = (F64(min(a, b)) / 65535.0, F64(max(a, b)) / 65535.0)
  expect smallest_size <= size_for(lighter, F64(scale)) <= size_for(heavier, F64(scale))
}

test "the heaviest word is as large as the scale, and one of half its weight is plainly smaller" {
  expect size_for(1.0, 120.0).is_near(120.0, 0.001)
  expect 60.0 < size_for(0.5, 120.0) < 90.0
}
