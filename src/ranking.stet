// Puts a chart's categories in order, and gives each its place.
import ./font { Measured }
import ./numbers { Amount }

// Which value comes first.
pub type Best = highest | lowest

// How one category did. Its name starts with its place, as in "5. London".
pub data Standing { place: Int, name: Measured }

pub type Ranking {
  pub readonly best: Best,
  pub readonly order: List<Int>,           // Positions in the chart's categories, the best first.
  pub readonly standings: List<Standing>,  // One for each of the chart's categories.
}

// Equal values keep their order and share a place: 1, 2, 2, 4.
pub fn Ranking.new(categories: [Measured], values: [Amount], best: Best) -> Ranking {
  scores = values.map(value => if best is :lowest { Int(value) } else { -value })
  sorted = scores.sorted()
  standings = List.filled_by(categories.size, category => {
    place = 1 + sorted.partition_point(score => score < scores[category])
    Standing { place, name: Measured(categories[category].text, lead: "{place}. ") }
  })

  order = List.filled_by(categories.size, category => category)
  Ranking { best, order: order.sorted_by(category => standings[category].place), standings }
}
