// The set order in which detail is given up. Each stage includes all those before it.
import ./numbers { Style }

pub type Stage =
  | everything
  | three_digits
  | two_digits
  | thin_ticks
  | small_text
  | fewer_notes  // This one repeats, and drops the last note each time.
  | short_headline
  | fewer_categories  // This one comes once for each category that a ranking can spare.
  | no_axes
  | key_series_only
  | two_bars
  | no_plot
  | no_headline

pub type Detail {
  pub readonly stage: Stage,
  pub readonly notes_kept: Size,
  pub readonly notes_given: Size,
  pub readonly categories_dropped: Size,
  pub readonly spare_categories: Size,  // How many may be dropped in all.
}
  // No note goes before numbers, ticks and text size have, and every note goes before anything
  // else.
  claim @notes_kept <= @notes_given
  claim if Int(@stage) < Int(Stage.fewer_notes) { @notes_kept == @notes_given }
  claim if Int(@stage) > Int(Stage.fewer_notes) { @notes_kept == 0 }
  // No category goes before the short headline has been tried, and all the spare ones go before the
  // axes.
  claim if Int(@stage) < Int(Stage.fewer_categories) { @categories_dropped == 0 }
  claim if @stage is :fewer_categories { 0 < @categories_dropped <= @spare_categories }
  claim if Int(@stage) > Int(Stage.fewer_categories) { @categories_dropped == @spare_categories }

pub fn Detail.full(notes_given: Size, spare_categories: Size = 0) -> Detail {
  claim result.notes_given == notes_given and result.spare_categories == spare_categories
  claim every other: Detail { not other.comes_before(result) }

  Detail {
    stage: :everything,
    notes_kept: notes_given,
    notes_given,
    categories_dropped: 0,
    spare_categories,
  }
}

pub fn Detail.has_reached(self, stage: Stage) -> Bool { Int(@stage) >= Int(stage) }

// Whether it's an earlier step than `later`, for the same number of notes and spare categories.
pub spec fn Detail.comes_before(self, later: Detail) -> Bool {
  @notes_given == later.notes_given
    and @spare_categories == later.spare_categories
    and (Int(@stage) < Int(later.stage)
      or (@stage == later.stage and @notes_kept > later.notes_kept)
      or (@stage == later.stage and @categories_dropped < later.categories_dropped))
}

// Gives up one more thing, if there's anything left to give up.
pub fn Detail.reduced(self) -> Detail? {
  claim (result is none) == (@stage is :no_headline)
  claim if result is some(next) {
    (Int(next.stage) == Int(@stage) + 1 and next.notes_kept == @notes_kept)
      or (next.stage == @stage and next.notes_kept == @notes_kept - 1)
      or (next.stage == @stage and next.categories_dropped == @categories_dropped + 1)
      or (@spare_categories == 0 and @stage is :short_headline and next.stage is :no_axes)
  }

  // No step is skipped.
  claim if result is some(next) {
    every other: Detail {
      other.comes_before(next) == (other == self or other.comes_before(self))
    }
  }

  if @stage is :fewer_notes and @notes_kept > 0 {
    return Detail { ..self, notes_kept: @notes_kept - 1 }
  }

  if @stage is :short_headline | :fewer_categories {
    if @categories_dropped == @spare_categories { return Detail { ..self, stage: :no_axes } }
    return Detail { ..self, stage: :fewer_categories, categories_dropped: @categories_dropped + 1 }
  }

  Detail { ..self, stage: try Stage.all.get(Int(@stage) + 1) }
}

pub const shortest_numbers: Style = :short(2)

pub fn Detail.number_style(self) -> Style {
  match @stage {
    :everything => :full
    :three_digits => :short(3)
    else => shortest_numbers
  }
}

test "numbers go first, then ticks, then the notes one by one" {
  var steps = List<Text>(), detail = Detail.full(2)
  loop {
    steps.push("{detail.stage.name} {detail.notes_kept}")
    detail = detail.reduced() else break
  }

  expect steps == [
    "everything 2", "three_digits 2", "two_digits 2", "thin_ticks 2", "small_text 2",
    "fewer_notes 2", "fewer_notes 1", "fewer_notes 0", "short_headline 0", "no_axes 0",
    "key_series_only 0", "two_bars 0", "no_plot 0", "no_headline 0",
  ]
}

test "categories go one by one, after the short headline and before the axes" {
  var steps = List<Text>(), detail = Detail.full(0, spare_categories: 2)
  while not detail.has_reached(:no_axes) {
    detail = detail.reduced() else panic("the axes aren't last")
    steps.push("{detail.stage.name} {detail.categories_dropped}")
  }

  expect steps.last_items(4)
    == ["short_headline 0", "fewer_categories 1", "fewer_categories 2", "no_axes 2"]
}
