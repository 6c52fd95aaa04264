test "a rough amount is rounded up, so that a little isn't nothing" {
  expect [0, 1, 1250, 1251].map(rough_liters) == ["0 L", "10 L", "1,250 L", "1,260 L"]
}
