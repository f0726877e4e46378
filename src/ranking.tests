import ./samples

fn names_in_order(values: [Amount], best: Best) -> Text {
  ranking = Ranking(samples.measured(["A", "B", "C", "D"]), values, best)
  ranking.order.map(category => ranking.standings[category].name.text).join(", ")
}

test "equal values keep the brief's order and share a place" {
  expect names_in_order([9, -2, 14, 9], :highest) == "1. C, 2. A, 2. D, 4. B"
  expect names_in_order([9, -2, 14, 9], :lowest) == "1. B, 2. A, 2. D, 4. C"
  expect names_in_order([0, 0, 0, 0], each(Best.all)) == "1. A, 1. B, 1. C, 1. D"
}

test "the least difference between the largest values counts" {
  most = numbers.max_amount
  expect names_in_order([most - 1, -most, most, 1 - most], :highest) == "1. C, 2. A, 3. D, 4. B"
}

test "a place is one more than the number of better values" (values: List<i8>, best: Best) {
  ranking =
    Ranking(List.filled(values.size, Measured("A")), values.map(value => Amount(value)), best)
  for category, own in values {
    better = values.count(value => if best is :highest { value > own } else { value < own })
    expect ranking.standings[category].place == better + 1
    expect ranking.order[better + values[..category].count(value => value == own)] == category
  }
}
