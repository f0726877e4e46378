# chartfit

chartfit is for a designer who has to deliver one chart in many sizes, such as banners, posters and phone
screens. You describe the chart and its sizes in a JSON file, the brief, and it lays out an ad for each size.
Where a size is short of room, it gives up detail in a set order, and lists each of those sacrifices. It never
gives up the message, which is the two key values that the chart compares and the source note. A size that
can't hold those is refused.

## Making ads
Save this as brief.json in the project's folder.

```json
{
  "headline": "Sales rose by a third",
  "source": "Source: Northwind accounts",
  "notes": ["Returns are not counted."],
  "kind": "bars",
  "prefix": "$",
  "categories": ["2025", "2026"],
  "series": [{"name": "Sales", "values": [962300, 1284500]}],
  "comparison": [{"series": "Sales", "category": "2025"}, {"series": "Sales", "category": "2026"}],
  "sizes": [
    {"name": "box", "width": 300, "height": 250},
    {"name": "banner", "width": 320, "height": 50},
    {"name": "micro-bar", "width": 88, "height": 31}
  ]
}
```

Build the program with `stet build`. Then run it with the brief and a folder for the ads.

```sh
tmp/main brief.json tmp/ads
```

It prints how each size was arranged and what it gave up, or why it was refused.

```text
box 300×250: Title on top
  Nothing given up
banner 320×50: Title at the left
  Shortened $962,300 to $962K
  Shortened $1,284,500 to $1.3M
  Made text smaller (the smallest is 10 px)
  Dropped the note “Returns are not counted.”
  Dropped the axes
micro-bar 88×31: REFUSED: the source note doesn't fit at 10 px
2 sizes made, 1 refused
```

The folder now has box.svg and banner.svg. It also has contact-sheet.svg, which previews the ads and has the
same list.

The program exits with 0 if every size was made, and with 1 if any was refused, as here. It exits with 2 if the
brief can't be used, and with 3 if the output couldn't be written.

## The brief
A brief has these fields, and its lengths are whole pixels. [examples/sales.json](examples/sales.json) is a
larger one, with three series, twenty sizes and areas that are reserved for logos.

| Field | What it is |
|-|-|
| `headline`, `source` | The headline and the source note. |
| `categories` | The names along the bottom axis, or those that a ranking puts in order. |
| `series` | Each has a `name`, its `values`, one for each category, and optionally a CSS `color`. |
| `comparison` | The two key values, each named by its `series` and `category`. |
| `sizes` | Each has a `name`, `width` and `height`. It may have its own `min_text`, and a list of `reserved` areas, each with `x`, `y`, `width` and `height` from the top left. |
| `notes` | Optional. Minor notes, the most important first. |
| `short_headline` | Optional. A headline for tight sizes. |
| `kind` | Optional. `"lines"`, the default, `"bars"` or `"ranking"`. |
| `best` | Optional, and only for a ranking. `"highest"`, the default, or `"lowest"`. |
| `prefix`, `suffix` | Optional. What goes around each number, such as `"$"` or `"%"`. |
| `decimals` | Optional. The key figures' decimal places, a whole number from 0 to 4. |
| `min_text` | Optional. The smallest text size, 10 by default. |

## Colors
An ad is white. A color whose WCAG contrast ratio against white is under 1.2 is a mistake in the brief, since
its series couldn't be seen. So `#ebebeb` is refused, and `#eaeaea` is allowed. Series may share a color.

Data outside the key comparison is faded halfway to white. But nothing fades in any of a brief's ads,
legends included, if any series' faded color would be within 0.07, as a distance in Oklab, of a key series'
own color. A series doesn't count against itself, or against one that shares its color. So `#333` stays as it
is beside a key series in `#999`. That isn't listed as a sacrifice.

## Rankings
A ranking is a bar chart in which every bar keeps its name. Its categories are sorted by their exact
values in the first key value's series, best first, and each name follows its place, as in "5. London".
Equal values keep the brief's order and share a place: 1, 2, 2, 4.

Each step below tries the bars upright and sideways, and the printed arrangement doesn't say which won.
Sideways, the best is at the top, and the names stand either left of the plot or just above their bars.
The key figures stand at the right, or one above the plot and one below, each with a pointer to its bar.

## The order of sacrifices
A size starts with the whole chart, and then takes the steps below. At each, the program tries every
arrangement: the title on top or at the left, the legend above, below or at the right, and the key figures
beside or above the plot. (A key figure is a key value with its caption.) It stops at the first step where one
fits.

1. Shorten numbers to three digits, and then two. Close key values keep the digits that they need.
   With `decimals`, only the axis numbers are shortened.
2. Thin the ticks and the category labels, down to two. Each label that's left stays centered on its
   data, and a short mark joins it to the plot. A ranking's names are never thinned.
3. Make the text smaller, down to the minimum.
4. Drop the minor notes, last first.
5. Use the short headline. From here on, each step tries the short one first, and then the full one if no
   arrangement fits with the short. An ad that shows the full one doesn't list this sacrifice.
6. Drop a ranking's categories one at a time, the last in the ranking first, and never a key value's. The
   others keep their places, and the value axis keeps its range.
7. Drop the axes. A ranking drops only its value axis, and keeps its names.
8. Drop the series that aren't compared, and the legend.
9. Reduce the plot to two bars, and then drop it. From here on, a ranking is drawn as any other chart is.
10. Drop the headline.

Each step keeps the sacrifices of those before it, with two exceptions. The full headline may come back, as
step 5 says. Ticks and text size are cut only as far as the layout needs, so they may come back once a later
step has made room.

### Before a size is refused
If no arrangement fits at the last step, it tries every width of the source note and of the key figures,
with the source below the figures or to their left. An ad's margin is usually an 18th of its shorter side.
Where even that search fails inside it, the size takes its steps with a narrower margin, at its edges and
around its reserved areas. That's the widest one at which the search succeeds, down to 3 px.

## How numbers are written
Numbers are written the English way, with K, M, B or T where that saves at least two digits, as in
"1.3M units". Those letters are turned off by:
- a suffix that starts with a letter, in any script
- a suffix whose first run of letters, after a space or any symbol but a slash, is thousand, million,
  billion or trillion, a plural of those, or k, m, mn or bn, in upper or lower case. So "$1,284 million"
  and "1,284 €m" stay as they are, but "1,284 €/m²" may get a K.
- a prefix that runs from right to left

A prefix that ends with a digit is a mistake in the brief. So is a suffix that continues the number,
such as ",000": one that starts with a digit, or with a separator and then a digit. The separators are
the comma, the point, the apostrophes ' and ’, and the plain, no-break, thin and narrow no-break spaces.

### The key figures' decimals
With `decimals`, the two key figures have that many places, and read the same in every size. At 2, 92.4 is
"£92.40". They get no K, M, B or T, so a size that's short of room gives up something else, or is refused.
The axis numbers and the plot still go by the exact values.

A value with more places is rounded, with halves going away from zero, and has no minus sign if that makes
it zero. Every size that's made lists it, as in "Rounded £3.456 to £3.46". Added zeros aren't listed.

Different key values never get the same label. Where they would, both get the fewest extra places that tell
them apart, in every size. So at 2, 74.9912 and 74.9938 are "£74.991" and "£74.994". Every size that's made
lists that first, as "Raised decimals from 2 to 3 to tell the key values apart".

## How text is set
All text keeps the brief's own characters, in the ads and on the list, apart from spare spaces. Spellings
that Unicode calls equivalent, such as é and an e with a combining accent, match in the comparison, count as
repeats and take the same room.

In the source note and the minor notes, a word that's too wide for a line of its own, such as a web
address, may break after a slash or a hyphen. It never breaks after its first character or just before
a slash, and no character is added or lost. A piece that's still too wide doesn't fit. A word that fits
on a line stays whole, and so do the words of all other text.

A key figure's minus sign, its prefix and its digits share one line, in the ad and on its list. Where they
can't, the size goes on to later steps, or is refused. A figure may still break in its suffix, and one with
no minus sign in its prefix too.

Where the first letter of a headline, a note, the source, a caption or a name runs from right to left, as in
Hebrew or Arabic, each of its lines is ordered from the right, even one that starts with a Latin word. No
character is added. Number labels are always ordered from the left.

## What's proved, checked and tested
### Proved
The compiler proves these rules for every brief. The proofs start at the brief as it was read, and stop at the
drawing and its list, before either is written out. They don't show that a run finishes.

These are about the labels as text. That an ad shows its key labels is checked on every ad, as below.
- A number's label reads back as exactly that number, to someone who knows the prefix and the suffix.
- Two different key values get different labels, and the larger value reads as larger.
- Without `decimals`, a key label is exact, or within 0.5% at three digits and 5% at two. The gap between
  the two labels is within a quarter of the real one.
- With `decimals`, a key label is its value rounded to that many places, with halves going away from zero,
  and has no K, M, B or T. It has more places only where two different key values would look alike.
- With `decimals`, a key label is the same in every size that's made, though its lines may break
  differently.

These are about the steps.
- A size skips no step, stops at the first where an arrangement fits, and is refused only if none fits at
  any step. That covers just the arrangements that the program tries, inside the margin that it chose.
- The harder search is only used at the last step, and never replaces an arrangement that fits.
- No step before their own allows notes or a ranking's categories to be dropped.
- Adding a short headline to a brief never makes a size stop at a later step, or be refused.

These are about the list of sacrifices.
- A key value that was shortened or rounded is listed, with its exact label and the one in the ad.
- Each note, and the full headline, is in the ad or on the list.
- A series that isn't plotted is listed. For a key series, the loss of the plot is listed instead.
- If no value tick is left, the axes are listed, or just the value axis if a ranking still has its plot.
- Each category of a ranking is named in the plot or in a key value's caption, or is on the list.

### Checked on every ad
The program checks each finished ad before it writes any file. It's proved that no ad can skip these checks. If
one fails, that's a bug, and the program stops.
- No text is below the minimum, and the box of every text and mark is inside the ad and outside the
  reserved areas.
- No two texts' boxes share a pixel.
- Each line of every category name is centered, within a pixel, on that category's bars or points. Or
  else, in a ranking, every name is left of the plot and centered on its bars' height, or every name is
  just above its bars and nearer to them than to any others.
- Every bar in a ranking's plot has its category's whole name and its true place among all the brief's
  categories, in ranking order. No place is alone on a line, and both key values have their bars, though
  a value that's tiny beside the largest gets a bar of no length.
- Both key values' labels, their captions and the whole source note are there, space for space, and each
  line is marked to run the way of its whole text.
- A key figure's minus sign is on the line with its digits.

### Only tested
The rest is tested on examples and on random briefs, and isn't proved.

The checks and the list above rely on three jobs that are only tested: measuring the boxes, matching broken
lines to their text, and telling which way a text runs. So are the rules below.

These are about the brief and the files.
- A brief is read as described, and a unit that runs into its number or a color that's too pale is refused.
- The brief's own characters are kept, and their spelling changes nothing else.
- The SVGs show what was laid out, and the files are saved as described. The scripts in test/ check the saved
  SVGs with none of the program's code. They read the message, the names and places, and where every text, bar,
  line, dot and mark is.

These are about numbers and text.
- A number has its commas in the right places, a zero has no minus sign, and shortening saves room.
- K, M, B and T are turned off as described above, and each tick gets its own label.
- Words are broken only where they may be, and the contact sheet's list keeps each minus sign with its digits.
- The headline, the notes, the legend and the names run the right way.

These are about the steps and the layout.
- The steps are in the order given above, and each gives up just what it says.
- The program tries the arrangements given above, judges whether each fits, and chooses among those that do.
- A size isn't refused if it has ample room, or if less room is enough. Its margin is only narrowed if no step
  fits inside the usual one.
- The axes are kept where two names, or a lone one, can stand. A mark joins each thinned name to the plot.

These are about the picture.
- Each value stands where the axis says, and each pointer leads to its own key figure.
- The legend has the data's colors, and no text is too pale to read.
- No series fades into a key value's color, and fading only stops where one would.
- A ranking's bars are evenly thick and evenly spaced, and none of its bars or pointers crosses text.

These are about the list of sacrifices.
- It also has raised decimals, shortened axis numbers, thinned ticks and names, smaller text and a dropped
  legend.
- It has the right order and wording, and nothing extra, such as added zeros.
- All of it reaches the contact sheet, and can be read there.

## Limits
### Room
- A refused size may still have room for a layout by hand, because the program keeps to these bounds:
  - The margin is never under 3 px, and the gaps between texts aren't narrowed.
  - The two key figures stay together in one free rectangle, in the same form and wrapped to the same width.
  - The source note is one rectangle too, and never stands above the figures or to their right.
  - A source note beside the key figures gets at most 64% of the width.
- More room can cost a size more detail, such as its headline.
- A headline with a word that's too wide costs the plot too, unless the short headline fits.

### Numbers
- 99.9% may be shortened to "100%". That's listed as a sacrifice, and `decimals` prevents it.
- The suffixes " B", " Mio." and " crore" still get a K, as in "$21K Mio.".
- A loss that's typed into a headline, a note or a name, such as "−CHF 5", may break at a space. A no-break
  space keeps it together.

### Text
- Text is measured as Arial, and by estimate for rarer symbols and outside Western alphabets. The SVG holds
  each line to its measured width with `textLength`, which can squeeze or stretch such text. Browsers honor
  that, but some drawing programs may not.
- Thai breaks only at spaces.
- Arabic and Hebrew lines stand where English ones would, so a paragraph is flush left.
- U+FFFE and U+FFFF, which no SVG can hold, are saved as U+FFFD.

### Files and speed
- A folder that's written as `ads/.` can't be used, and the program exits with 3. Write `ads` or `ads/`.
- A size that's renamed, or taken out of the brief, leaves its old ad in the folder.
- Many long notes, or thousands of ranked categories, are slow. Either can take minutes.

## Working on the program
`stet test` runs the tests, `stet test --scripts` adds the scripts in test/, and `stet prove` proves the claims.
[NOTES.md](NOTES.md) has the rules that every change must keep.

The code is in src/. main.stet reads the brief with brief.stet, and hands each size to compose.stet, which
takes the steps. layout.stet arranges an ad, plot.stet fits and draws its plot, and preflight.stet checks the
result. Then sacrifices.stet lists what it gave up, and svg.stet and sheet.stet write it out.

A module's tests are beside it, and those in src/end_to_end/ run the whole command, with a file for each
subject. The scripts run the built program through test/helpers/, and judge its files with test/checks/.
