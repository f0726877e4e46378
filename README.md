# chartfit

Recomposes one chart for banners, posters and phone screens. It gives up detail in a set order, and
refuses a size that can't hold the key comparison and the source note.

    stet build
    tmp/main examples/sales.json tmp/ads

That saves NAME.svg for each size, and contact-sheet.svg, which previews them all and lists what
each gave up. It prints the same list, which includes:

    leaderboard 728×90: Title at the left, legend at the right
      Shortened $1,284,500 to $1.3M
      Shortened $962,300 to $962K
      Shortened the axis numbers
      Thinned value ticks from 7 to 4
    micro-bar 88×31: REFUSED: the source note doesn't fit at 10 px
    19 sizes made, 1 refused

It exits with 0 if every size was made, 1 if any was refused (as the sample's last is, on purpose),
2 if the brief can't be used, and 3 if the output couldn't be written.

## The brief
It's a JSON file, like [examples/sales.json](examples/sales.json). Lengths are whole pixels.

| Field | What it is |
|-|-|
| `headline`, `source` | The headline and the source note. |
| `categories` | The names along the bottom axis, or those that a ranking puts in order. |
| `series` | Each has a `name`, its `values`, one for each category, and optionally a CSS `color`. |
| `comparison` | The two key values, each named by its `series` and `category`. |
| `sizes` | Each has a `name`, `width` and `height`. It may have its own `min_text`, and a list of `reserved` areas, each with `x`, `y`, `width` and `height` from the top left. |
| `notes` | Optional. Minor notes, the most important first. |
| `short_headline` | Optional. A headline for tight sizes. |
| `kind` | Optional. `"lines"`, the default, `"bars"` or `"ranking"`. |
| `best` | Optional, and only for a ranking. `"highest"`, the default, or `"lowest"`. |
| `prefix`, `suffix` | Optional. What goes around each number, such as `"$"` or `"%"`. |
| `decimals` | Optional. The key figures' decimal places, a whole number from 0 to 4. |
| `min_text` | Optional. The smallest text size, 10 by default. |

A color whose WCAG contrast ratio against white is under 1.2 is a mistake in the brief, since its series
couldn't be seen. So `#ebebeb` is refused, and `#eaeaea` is allowed.

Data outside the key comparison is faded halfway to white. But nothing fades in any of a brief's ads,
legends included, if any series' faded color would be within 0.07, as a distance in Oklab, of a key series'
own color. A series doesn't count against itself, or against one that shares its color. So `#333` stays as it
is beside a key series in `#999`. That isn't listed as a sacrifice.

## Rankings
A ranking is a bar chart in which every bar keeps its name. Its categories are sorted by their exact
values in the first key value's series, best first, and each name follows its place, as in "5. London".
Equal values keep the brief's order and share a place: 1, 2, 2, 4.

Each step tries the bars upright and sideways, and the printed arrangement doesn't say which won.
Sideways, the best is at the top, and the names stand either left of the plot or just above their bars.
The key figures stand at the right, or one above the plot and one below, each with a pointer to its bar.

## The order of sacrifices
At each step it tries every arrangement: the title on top or at the left, the legend above, below or
at the right, and the key figures beside or above the plot. It stops at the first step where one fits.

1. Shorten numbers to three digits, and then two. Close key values keep the digits that they need.
   With `decimals`, only the axis numbers are shortened.
2. Thin the ticks and the category labels, down to two. Each label that's left stays centered on its
   data, and a short mark joins it to the plot. A ranking's names are never thinned.
3. Make the text smaller, down to the minimum.
4. Drop the minor notes, last first.
5. Use the short headline. From here on, each step tries the short one first, and then the full one if no
   arrangement fits with the short. An ad that shows the full one doesn't list this sacrifice.
6. Drop a ranking's categories one at a time, the last in the ranking first, and never a key value's. The
   others keep their places, and the value axis keeps its range.
7. Drop the axes. A ranking drops only its value axis, and keeps its names.
8. Drop the series that aren't compared, and the legend.
9. Reduce the plot to two bars, and then drop it. From here on, a ranking is drawn as any other chart is.
10. Drop the headline.

Ticks and text size are cut only as far as the layout needs, so they may come back once a later step has
made room.

### Before a size is refused
If no arrangement fits at the last step, it tries every width of the source note and of the key figures,
with the source below the figures or to their left. An ad's margin is usually an 18th of its shorter side.
Where even that search fails inside it, the size takes its steps with a narrower margin, at its edges and
around its reserved areas. That's the widest one at which the search succeeds, down to 3 px.

## How numbers are written
They're written the English way, with K, M, B or T where that saves at least two digits, as in
"1.3M units". Those letters are turned off by:
- a suffix that starts with a letter, in any script
- a suffix whose first run of letters, after a space or any symbol but a slash, is thousand, million,
  billion or trillion, a plural of those, or k, m, mn or bn, in upper or lower case. So "$1,284 million"
  and "1,284 €m" stay as they are, but "1,284 €/m²" may get a K.
- a prefix that runs from right to left

A prefix that ends with a digit is a mistake in the brief. So is a suffix that continues the number,
such as ",000": one that starts with a digit, or with a separator and then a digit. The separators are
the comma, the point, the apostrophes ' and ’, and the plain, no-break, thin and narrow no-break spaces.

### The key figures' decimals
With `decimals`, the two key figures have that many places, and read the same in every size. At 2, 92.4 is
"£92.40". They get no K, M, B or T, so a size that's short of room gives up something else, or is refused.
The axis numbers and the plot still go by the exact values.

A value with more places is rounded, with halves going away from zero, and has no minus sign if that makes
it zero. Every size that's made lists it, as in "Rounded £3.456 to £3.46". Added zeros aren't listed.

Different key values never get the same label. Where they would, both get the fewest extra places that tell
them apart, in every size. So at 2, 74.9912 and 74.9938 are "£74.991" and "£74.994". Every size that's made
lists that first, as "Raised decimals from 2 to 3 to tell the key values apart".

## How text is set
All text keeps the brief's own characters, in the ads and on the list, apart from spare spaces. Spellings
that Unicode calls equivalent, such as é and an e with a combining accent, match in the comparison, count as
repeats and take the same room.

In the source note and the minor notes, a word that's too wide for a line of its own, such as a web
address, may break after a slash or a hyphen. It never breaks after its first character or just before
a slash, and no character is added or lost. A piece that's still too wide doesn't fit. A word that fits
on a line stays whole, and so do the words of all other text.

A key figure's minus sign, its prefix and its digits share one line, in the ad and on its list. Where they
can't, the size goes on to later steps, or is refused. A figure may still break in its suffix, and one with
no minus sign in its prefix too.

Where the first letter of a headline, a note, the source, a caption or a name runs from right to left, as in
Hebrew or Arabic, each of its lines is ordered from the right, even one that starts with a Latin word. No
character is added. Number labels are always ordered from the left.

## What's proved, checked and tested
**Proved.** The proofs start at the brief as it was read, and stop at the drawing and its list, before
either is written out. They don't show that a run finishes.

These are about the labels as text. That an ad shows its key labels is checked on every ad, as below.
- A number's label reads back as exactly that number, to someone who knows the prefix and the suffix.
- Two different key values get different labels, and the larger value reads as larger.
- Without `decimals`, a key label is exact, or within 0.5% at three digits and 5% at two. The gap between
  the two labels is within a quarter of the real one.
- With `decimals`, a key label is its value rounded to that many places, with halves going away from zero,
  and has no K, M, B or T. It has more places only where two different key values would look alike.
- With `decimals`, a key label is the same in every size that's made, though its lines may break
  differently.

These are about the steps.
- A size skips no step, stops at the first where an arrangement fits, and is refused only if none fits at
  any step. That covers just the arrangements that the program tries, inside the margin that it chose.
- The harder search is only used at the last step, and never replaces an arrangement that fits.
- No step before their own allows notes or a ranking's categories to be dropped.
- Adding a short headline to a brief never makes a size stop at a later step, or be refused.

These are about the list of sacrifices.
- A key value that was shortened or rounded is listed, with its exact label and the one in the ad.
- Each note, and the full headline, is in the ad or on the list.
- A series that isn't plotted is listed. For a key series, the loss of the plot is listed instead.
- If no value tick is left, the axes are listed, or just the value axis if a ranking still has its plot.
- Each category of a ranking is named in the plot or in a key value's caption, or is on the list.

**Checked on every ad,** before any file is written. It's proved that no ad can skip these checks. If
one fails, that's a bug, and the program stops.
- No text is below the minimum, and the box of every text and mark is inside the ad and outside the
  reserved areas.
- No two texts' boxes share a pixel.
- Each line of every category name is centered, within a pixel, on that category's bars or points. Or
  else, in a ranking, every name is left of the plot and centered on its bars' height, or every name is
  just above its bars and nearer to them than to any others.
- Every bar in a ranking's plot has its category's whole name and its true place among all the brief's
  categories, in ranking order. No place is alone on a line, and both key values have their bars, though
  a value that's tiny beside the largest gets a bar of no length.
- Both key values' labels, their captions and the whole source note are there, space for space, and each
  line is marked to run the way of its whole text.
- A key figure's minus sign is on the line with its digits.

**Only tested**
- What those checks and the list rely on: measuring the boxes, matching broken lines to their text, and
  telling which way a text runs.
- Which words are broken, and where. Also that the contact sheet's list keeps each minus sign with its digits.
- How a number looks: where its commas go, that a zero has no minus sign, that shortening saves room, and
  that K, M, B and T are turned off as described above. Also that each tick gets its own label.
- That the steps are in the order given above, and that each gives up just what it says.
- Which arrangements there are, and whether one fits.
- That a size isn't refused if less room is enough, and that its margin is only narrowed if no step fits
  inside the usual one.
- That the headline, the notes, the legend and the names run the right way.
- That no series fades into a key value's color, and that fading only stops where one would.
- That the picture is true: each value stands where the axis says, each pointer leads to its own key
  figure, the legend has the data's colors, and no text is too pale to read.
- That a ranking's bars are evenly thick and evenly spaced, and that no bar or pointer crosses its text.
- Choosing among the arrangements that fit, not refusing a size that has ample room, keeping the axes
  where two names or a lone one can stand, and the marks that join thinned names to the plot.
- The rest of the list: raised decimals, shortened axis numbers, thinned ticks and names, smaller text and
  the legend.
- The list's order and wording, that it has nothing extra, such as added zeros, and that all of it reaches
  the contact sheet and can be read there.
- Reading the brief, which includes refusing a unit that runs into its number or a color that's too pale.
  Also that it keeps the brief's own characters, and that their spelling changes nothing else.
- Writing the SVGs and the files. The scripts in test/ check the saved SVGs with none of the program's
  code: the message, the names and places, and where every text, bar, line, dot and mark is.

## Limits
### Room
- A refused size may still have room for a layout by hand, because the program keeps to these bounds:
  - The margin is never under 3 px, and the gaps between texts aren't narrowed.
  - The two key figures stay together in one free rectangle, in the same form and wrapped to the same width.
  - The source note is one rectangle too, and never stands above the figures or to their right.
  - A source note beside the key figures gets at most 64% of the width.
- More room can cost a size more detail, such as its headline.
- A headline with a word that's too wide costs the plot too, unless the short headline fits.

### Numbers
- 99.9% may be shortened to "100%". That's listed as a sacrifice, and `decimals` prevents it.
- The suffixes " B", " Mio." and " crore" still get a K, as in "$21K Mio.".
- A loss that's typed into a headline, a note or a name, such as "−CHF 5", may break at a space. A no-break
  space keeps it together.

### Text
- Text is measured as Arial, and by estimate for rarer symbols and outside Western alphabets. The SVG holds
  each line to its measured width with `textLength`, which can squeeze or stretch such text. Browsers honor
  that, but some drawing programs may not.
- Thai breaks only at spaces.
- Arabic and Hebrew lines stand where English ones would, so a paragraph is flush left.
- U+FFFE and U+FFFF, which no SVG can hold, are saved as U+FFFD.

### Files and speed
- A folder that's written as `ads/.` can't be used, and the program exits with 3. Write `ads` or `ads/`.
- A size that's renamed, or taken out of the brief, leaves its old ad in the folder.
- Many long notes, or thousands of ranked categories, are slow. Either can take minutes.
