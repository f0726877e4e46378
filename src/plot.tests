test "figures part evenly, keep their order and stay in the room" {
  expect spread([20, 80], [10, 10], 2, 0, 100) == [15, 75]
  expect spread([52, 50], [10, 10], 2, 0, 100) == [52, 40]
  expect spread([99, 100], [10, 10], 2, 0, 100) == [78, 90]
  expect spread([0, 0], [10, 10], 2, 0, 21) is none
}
