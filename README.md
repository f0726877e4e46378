# chartfit

Recomposes one chart for banners, posters and phone screens. It gives up detail in a set order, and
refuses a size that can't hold the key comparison and the source note.

    stet build
    tmp/main examples/sales.json tmp/ads

That saves NAME.svg for each size, and contact-sheet.svg, which previews them all and lists what
each gave up. It prints the same list, which includes:

    leaderboard 728×90: Title at the left, legend at the right
      Shortened $1,284,500 to $1.3M
      Shortened $962,300 to $962K
      Shortened the axis numbers
      Thinned value ticks from 7 to 4
    micro-bar 88×31: REFUSED: the source note doesn't fit at 10 px
    19 sizes made, 1 refused

It exits with 0 if every size was made, 1 if any was refused (as the sample's last is, on purpose),
2 if the brief can't be used, and 3 if the output couldn't be written.

## The brief
It's a JSON file, like [examples/sales.json](examples/sales.json). Lengths are whole pixels.

| Field | What it is |
|-|-|
| `headline`, `source` | The headline and the source note. |
| `categories` | The names along the bottom axis. |
| `series` | Each has a `name`, its `values`, one for each category, and optionally a CSS `color`. |
| `comparison` | The two key values, each named by its `series` and `category`. |
| `sizes` | Each has a `name`, `width` and `height`. It may have its own `min_text`, and a list of `reserved` areas, each with `x`, `y`, `width` and `height` from the top left. |
| `notes` | Optional. Minor notes, the most important first. |
| `short_headline` | Optional. A headline for tight sizes. |
| `kind` | Optional. `"lines"`, the default, or `"bars"`. |
| `prefix`, `suffix` | Optional. What goes around each number, such as `"$"` or `"%"`. |
| `min_text` | Optional. The smallest text size, 10 by default. |

## The order of sacrifices
At each step it tries every arrangement: the title on top or at the left, the legend above, below or
at the right, and the key figures beside or above the plot. It stops at the first step where one fits.

1. Shorten numbers to three digits, and then two. Close key values keep the digits that they need.
2. Thin the ticks and the category labels, down to two. Each label that's left stays centered on its
   data, and a short mark joins it to the plot.
3. Make the text smaller, down to the minimum.
4. Drop the minor notes, last first.
5. Use the short headline.
6. Drop the axes.
7. Drop the series that aren't compared, and the legend.
8. Reduce the plot to two bars, and then drop it.
9. Drop the headline.

## What's proved, checked and tested
**Proved**
- Rounding keeps two different key values different and in the same order, and keeps the gap between
  them within a quarter of the real one. Writing the rounded numbers as text is only tested.
- The steps above come one at a time, and no note is released for dropping before its step. That the
  layout follows the steps is only tested.

**Checked on every ad,** before any file is written. It's proved that no ad can skip the first two
checks. If a check fails, that's a bug, and the program stops.
- No text is below the minimum, and the box of every text and mark is inside the ad and outside the
  reserved areas.
- Each line of every category name is centered, within a pixel, on that category's bars or points.
- Both key values, their captions and the whole source note are there.
- Different key values have different labels, and no text covers other text.

**Only tested:** measuring those boxes, plotting the data, choosing an arrangement, not refusing a size
that has ample room, keeping the axes where two names can stand, the marks that join thinned names to
the plot, listing every sacrifice, reading the brief, and writing the SVGs and the files.

Text is measured as Arial, and by estimate outside Western alphabets. The SVG holds each line to its
measured width with `textLength`. Browsers honor that, but some drawing programs may not.
