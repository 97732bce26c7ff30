test "a try is closer only if it beats her usual one, and a whole trick is always whole" {
  expect [49, 50, 51].map(closeness => compare(closeness, 50)) == [:no_closer, :no_closer, :closer]
  expect compare(100, 100) == :whole
}
