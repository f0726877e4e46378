// Fits the chart to one size, giving up detail in order until some arrangement works.
//
// `fit` takes the steps in order. The search at one step has four levels, and each calls the next:
// - `try_step` falls back on the last resort, if it's the last step.
// - `try_headlines` tries the short headline, where the step allows it, and then the full one.
// - `try_text_sizes` tries the natural sizes of text, and then smaller ones if the step allows it.
// - `layout.try_arrangements` tries each place for the title, the legend and the key figures.
import ./blocks
import ./chart { AdSize, Chart }
import ./detail { Detail }
import ./drawing { Drawing }
import ./font { Font }
import ./last_resort
import ./layout { Arrangement, Layout }
import ./margin
import ./palette
import ./preflight { Ad }
import ./space { NoRoom, Space }
import ./typography

// An ad, and how it came about. `space` is the room inside the margin that it was given.
pub data Composition { ad: Ad, space: Space, detail: Detail, arrangement: Arrangement }

pub table Refusal        | reason: Str {
  no_free_space          | "the margins and reserved areas leave no room for text"
  no_room_for_source     | "the source note doesn't fit"
  no_room_for_comparison | "the key comparison doesn't fit with the source note"
}

pub type Outcome = made(Composition) | refused(Refusal)

fn try_text_sizes(chart: Chart, detail: Detail, space: Space, min_text: Int) -> Layout? {
  // Text is only made smaller at its step or later, and only if no natural size fits.
  claim if space.largest() returns room {
    if layout.try_arrangements(chart, detail, space, typography.natural(room, min_text))
        is some(natural) {
      result == natural
    } else if detail.has_reached(:small_text) {
      result == layout.try_arrangements(chart, detail, space, typography.shrunken(room, min_text))
    } else {
      result is none
    }
  }

  room = space.largest() catch NoRoom {} { return none }
  found = layout.try_arrangements(chart, detail, space, typography.natural(room, min_text))
  if found is not none or not detail.has_reached(:small_text) { return found }
  layout.try_arrangements(chart, detail, space, typography.shrunken(room, min_text))
}

// A short headline may have a wider word than the full one, so the full one is tried next.
fn try_headlines(chart: Chart, detail: Detail, space: Space, min_text: Int) -> Layout? {
  // From its step until the headline is dropped, the short one is used wherever it fits. Anywhere
  // else, the layout is what it would be with no short headline.
  claim if detail.has_reached(:short_headline)
      and detail.stage is not :no_headline
      and try_text_sizes(chart, detail, space, min_text) is some(short) {
    result == short
  } else {
    result == try_text_sizes(chart.without_short_headline(), detail, space, min_text)
  }

  tries_short = chart.short_headline is not none
    and detail.has_reached(:short_headline)
    and not detail.has_reached(:no_headline)
  if tries_short and try_text_sizes(chart, detail, space, min_text) is some(found) { return found }
  try_text_sizes(chart.without_short_headline(), detail, space, min_text)
}

// The last step searches harder, but only where the size would otherwise be refused.
fn try_step(chart: Chart, detail: Detail, space: Space, min_text: Int) -> Layout? {
  claim if try_headlines(chart, detail, space, min_text) is not none
      or detail.stage is not :no_headline {
    result == try_headlines(chart, detail, space, min_text)
  }

  found = try_headlines(chart, detail, space, min_text)
  if found is not none or detail.stage is not :no_headline { return found }

  // The search reads no headline, but the prover doesn't know that. With the short one left out, a
  // chart that has one makes the same call as a chart that doesn't, which is what
  // `short_headline_does_no_harm` relies on.
  last_resort.search(chart.without_short_headline(), space, min_text)
}

// The room that all of a size's steps get. As in `try_step`, the short headline is left out only
// for the proof.
fn space_for(chart: Chart, size: AdSize) -> Space {
  Space(size, margin.choose(chart.without_short_headline(), size))
}

fn why_refused(chart: Chart, space: Space, min_text: Int) -> Refusal {
  _ = space.largest() catch NoRoom {} { return :no_free_space }

  var scratch = Drawing {}
  font = Font { size: min_text }
  _ = space.center(
    edit scratch,
    width => blocks.paragraph(:source, chart.source, font, palette.muted, width),
  ) catch NoRoom {} {
    return :no_room_for_source
  }

  :no_room_for_comparison
}

spec fn is_step_of(chart: Chart, step: Detail) -> Bool {
  step.notes_given == chart.notes.size and step.spare_categories == chart.spare_categories()
}

pub fn fit(chart: Chart, size: AdSize) -> Outcome {
  // An ad is of the size that was asked for, and has the true message to the chart's decimals, or
  // else to at least two digits.
  claim if result is :made(composition) {
    composition.ad.size == size
      and preflight.tells_message(composition.ad.drawing, chart, composition.detail.number_style())
      and composition.detail.number_style() is :full | :short(2..=3)
  }

  // A key figure's minus sign is on the line with its digits.
  claim if result is :made(composition) { preflight.keeps_signs(composition.ad.drawing, chart) }

  // With decimals, the key figures don't depend on the size or on the step that it stopped at.
  claim if chart.decimals is not none and result is :made(composition) {
    composition.ad.key_labels == chart.key_labels(:full)
  }

  // A ranking's bars have their names and true places, and no other chart runs sideways.
  claim if result is :made(composition) {
    preflight.tells_ranking(composition.ad.drawing, chart, composition.ad.name_side)
      and (chart.kind is :ranking(_) or composition.ad.name_side is :below)
  }

  // It stops at the first step that fits, and the ad is that step's layout.
  claim if result is :made(composition) {
    is_step_of(chart, composition.detail)
      and composition.space == space_for(chart, size)
      and try_step(chart, composition.detail, space_for(chart, size), size.min_text)?.drawing
        == composition.ad.drawing
  }

  claim every step: Detail {
    if result is :made(composition) and step.comes_before(composition.detail) {
      try_step(chart, step, space_for(chart, size), size.min_text) is none
    }
  }

  // A size is refused only once every step has failed.
  claim every step: Detail {
    if result is :refused(_) and is_step_of(chart, step) {
      try_step(chart, step, space_for(chart, size), size.min_text) is none
    }
  }

  // It did try each of those steps, so a proof may compare two runs.
  claim space_for(chart, size) returns _
  claim every step: Detail {
    if is_step_of(chart, step)
        and not (result is :made(composition) and composition.detail.comes_before(step)) {
      try_step(chart, step, space_for(chart, size), size.min_text) returns _
    }
  }

  space = space_for(chart, size)
  var detail = Detail.full(chart.notes.size, chart.spare_categories())
  loop {
    // Every step so far has failed.
    invariant every step: Detail {
      if step.comes_before(detail) {
        try_step(chart, step, space, size.min_text) returns _
          and try_step(chart, step, space, size.min_text) is none
      }
    }

    if try_step(chart, detail, space, size.min_text) is some(found) {
      ad = preflight.approve(chart, size, detail.number_style(), found.drawing) catch fault {
        panic("the layout broke a rule: {fault}")
      }

      return :made(Composition { ad, space, detail, arrangement: found.arrangement })
    }

    detail = detail.reduced() else return :refused(why_refused(chart, space, size.min_text))
  }
}

// Adding a short headline to a brief never makes a size stop at a later step, or be refused.
pub proof fn short_headline_does_no_harm(chart: Chart, size: AdSize) {
  claim if fit(chart.without_short_headline(), size) returns :made(without)
      and fit(chart, size) returns outcome {
    outcome is :made(composition) and not without.detail.comes_before(composition.detail)
  }
}

// With decimals, a key figure reads the same in every size that's made.
pub proof fn key_figures_agree(chart: Chart, one: AdSize, other: AdSize) {
  require chart.decimals is not none
  claim if fit(chart, one) returns :made(first) and fit(chart, other) returns :made(second) {
    every side, label in first.ad.key_labels {
      first.ad.drawing.says(:key_value(side), label)
        and second.ad.drawing.says(:key_value(side), label)
    }
  }
}
