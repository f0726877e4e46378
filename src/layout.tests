import ./samples
import ./typography

fn in_full(width: Int, height: Int) -> Layout? {
  space = samples.usual_space(samples.size(width, height))
  try_arrangements(samples.sales(), Detail.full(2), space, typography.natural(space.largest(), 10))
}

test "a poster has its title on top, and a banner has it at the side" {
  expect in_full(600, 900)?.arrangement.title == :top
  expect in_full(1200, 250)?.arrangement.title is some(:column_with_footer(_))
}

test "no arrangement fits everything into a phone banner" { expect in_full(320, 50) is none }

test "every place for the title is tried with every place for the legend and the figures" {
  legend: Edge? = each(none, :top, :bottom, :right)
  title = each(Title.top, :column_with_footer(25), :column_over_footer(64))
  wanted = Arrangement { title, legend, figures: each(Position.all), form: each(Form.all) }
  expect arrangements(has_legend: legend is not none).has(wanted)
}

test "notes may squeeze the data to a seventh of the room, and no further" {
  space = samples.usual_space(samples.size(600, 600))
  var chart = samples.sales(), field = space.largest()
  loop {
    chart.notes.push("One more note.")
    step = samples.steps(chart).first_where(each => each.stage is :thin_ticks) else panic("no step")
    arrangement = Arrangement { title: :top, legend: :top, figures: :beside, form: :stacked }
    candidate = Content(chart, step)
        .attempt(space, arrangement, Typography(10, 100, 10)) catch NoRoom {} {
      break
    }

    field = candidate.frame?.field else panic("it has a plot")
  }

  // Each note takes 12 px.
  expect 7 * field.width() * (field.height() - 12) < space.largest().area() <= 7 * field.area()
}
