test "the usual delay follows a lasting change" {
  expect usual([2, 2, 2, 2, 2, 2, 2, 2, 20, 20, 20]) == 2
  expect usual([2, 2, 2, 2, 2, 2, 2, 2, 20, 20, 20, 20]) == 20
}
