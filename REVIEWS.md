# Reviews
Each review describes the program at its commit. Of their bugs, only the folder that ends in `/.` is still open.

## 2027-01-08, at 09e22e8

### What I tried
- About 7,500 random briefs in eight sizes each, with every kind of chart, ties, zeros, losses, logos and
  several scripts. None panicked. On 4,500, my own check of the SVGs found no lost source, no text that was
  too small or in a reserved area, and no wrong or unlisted rounding with `decimals`. On the other 3,000,
  no pointer crossed text. I also looked at four contact sheets and some forty ads in Chromium.
- Odd numbers and text, and briefs that were cut short, doubled, piped in or in the output's way. Links in
  the folder, two runs at once, a full standard output, and sizes from 1 to 1,000,000 px.

### Bugs, worst first
Each starts from this brief.

    {"headline": "Profit fell", "source": "Source: accounts", "prefix": "CHF ",
     "categories": ["2025", "2026"], "series": [{"name": "Profit", "values": [1284500, -962300]}],
     "comparison": [{"series": "Profit", "category": "2025"}, {"series": "Profit", "category": "2026"}],
     "sizes": [{"name": "ad", "width": 300, "height": 600}]}

1. **A loss is parted from its minus sign.**
   - Input: the brief as it is.
   - Right: "−CHF 962,300" keeps its sign on the line with its digits. The spec protects the key
     comparison, and README.md said that a number's unit doesn't split it on the page.
   - Got: the two figures stand side by side as below, so the large digits read as two profits. The list
     says "Nothing given up". Three of the sample's sizes do this, and `decimals` doesn't help.

         CHF         −CHF
         1,284,500   962,300

2. **A size is refused for a small logo, but made for a larger one that covers it.**
   - Input: the prefix "£", "Yorkshire and the Humber" for both "2025"s, and the source "Source: Office for
     National Statistics, Retail Sales Index, 2026". The size is 300×50, and reserves
     `{"x": 0, "y": 15, "width": 50, "height": 19}`.
   - Right: an ad. With `{"x": 0, "y": 0, "width": 50, "height": 50}` reserved instead, the program makes
     one, and that ad keeps clear of the smaller area too.
   - Got: "REFUSED: the key comparison doesn't fit with the source note at 10 px". It's rare: I found it in
     2 of 24,000 random sizes that had a logo.

3. **Some characters of the source note are replaced.**
   - Input: the source `"Source: \ufa19\ufa10"`, which are forms of two kanji that Japanese names use.
   - Right: those characters. Rule 1 of NOTES.md says "character for character".
   - Got: U+795E and U+585A, the common forms, with "Nothing given up". Unicode calls them equivalent, but
     a name's owner may not.

### For the owner to decide
These follow from limits that README.md or NOTES.md gives, or break no rule, but could hurt a user.
- **Mixed Hebrew and Latin text is out of order.** In the source `מקור: סקר Nielsen לשנת 2026.`, the two
  Hebrew parts change sides, so the note reads "for 2026 Nielsen Source: survey". A right-to-left mark in
  the brief is refused as a control character.
- **`decimals` can invent a gap** (open question 2). 1.49 and 1.5 at 0 are "1" and "2", beside a flat line.
- **Extra places aren't flagged** (open question 1). 99.5 and 100 at 0 are "99.5" and "100.0", with
  "Nothing given up", so the designer isn't told that `decimals` was overruled.
- **Other scale words still get a K.** The suffixes " B", " Mio." and " crore" give "$21K B", "$21K Mio."
  and "$21K crore" at 320×50. B is one of the program's own letters.
- **A prefix can still change how a number reads.** "+" makes −5 "−+5", "." makes 50 ".50", and "1," makes
  it "1,50".
- **One long word in the headline costs the plot.** "Kfz-Haftpflichtversicherung wird teurer" leaves
  120×600 almost blank, with no headline and no plot. That is listed.
- **A long Thai name costs a tower.** The source `ที่มา: สำนักงานสภาพัฒนาการเศรษฐกิจและสังคมแห่งชาติ` gets
  160×600 refused.
- **Key bars can be invisible.** A ranking of 900,000, 1,200 and 600 that compares the last two draws both
  0 px high at 300×250, with "Nothing given up". A faded `#eaeaea` can hardly be seen either.
- **A renamed size leaves its old ad** in the folder, with no warning, so old numbers could be shipped.
- **Very long rankings are slow.** In the sample's sizes, 2,000 categories took 3 s, 10,000 took 51 s and
  20,000 took 219 s, with other runs going on. Lines of 50,000 took 1 s.

## 2027-01-08, a second review, at 6f59a25
The code is as it was at the review above, so its three bugs are still open. I looked where it didn't.

### What I tried
- 4,500 random briefs in ten sizes each, with joiners, combining marks, odd spaces and Korean jamo, or with
  minimum text from 1 to 3,000 px, and up to twelve series and six logos. None panicked, and every SVG parsed.
- Rule 12: 500 briefs without `decimals` gave the same bytes as a build of 30b93bf, in 17 sizes each. Another
  500 passed test/check_ads.py.
- One change at a time to the first 500: no logo, a lower minimum, a shorter headline or source, and the
  comparison turned around. Only the first two ever cost a note or more (see below).
- Colors in many CSS forms and in pairs, JSON's forms of numbers, markup as text, ways to spell the folder,
  links, pipes and folders in an ad's place, and a limit on a file's size.
- Times for many notes, series, logos and sizes. I also looked at some fifty ads in Chromium.

### Bugs, worst first
Each starts from this brief.

    {"headline": "Sales are up", "source": "Source: accounts", "kind": "bars",
     "categories": ["Q1", "Q2", "Q3", "Q4"],
     "series": [{"name": "2025", "color": "#999", "values": [40, 45, 50, 55]},
                {"name": "2026", "color": "#333", "values": [70, 75, 80, 90]}],
     "comparison": [{"series": "2025", "category": "Q4"}, {"series": "2026", "category": "Q4"}],
     "sizes": [{"name": "ad", "width": 300, "height": 250}]}

1. **One series is drawn in another's color.**
   - Input: the brief as it is, with last year in gray and this year in charcoal.
   - Right: a reader can tell whose each bar is, or else the designer is told. NOTES.md lets series share a
     color, but these were given two that are far apart. README.md has the picture tested as true.
   - Got: 2026's bars for Q1 to Q3 are `#999999`. That's the color of the bar marked "55 2025, Q4", and
     there's no legend, so by color 2025 reads as 70, 75, 80, 55. The list says "Nothing given up".
   - Also: compare 2025's Q1 with its Q4 instead. With `"lines"`, both lines and both squares of the legend
     are `#999999`. With `"ranking"`, the two key bars of 2025 have the color that the legend gives to 2026.

2. **A folder whose path ends in `/.` can't be used.** This one is minor, and loses nothing.
   - Input: `tmp/main brief.json ads/.`, where ads exists.
   - Right: the ads are saved there, as they are for `ads`, `ads/`, `ads/..` and `.`.
   - Got: exit 3, nothing saved, and `"(an invalid path, such as one with a name that's empty, . or .., or
     contains a slash)": the path or the operation is invalid`.

### For the owner to decide
- **99.9% becomes "100%".** With the suffix "%" and the key values 90 and 99.9, five of the sample's sizes
  say "100%", which is a different promise in an ad. It's listed, and `decimals` prevents it.
- **Many notes are slow.** The sample takes 0.2 s. With Japanese notes of 88 characters, five took 8 s, ten
  37 s and twenty 130 s. Twenty English ones of 211 characters took 35 s. A thousand series took 44 s, with
  other runs going on.
- **More room can cost more.** The sample at 180×150 uses the short headline, but keeps the full one if
  `{"x": 140, "y": 0, "width": 40, "height": 20}` is reserved. Taking the logos away cost a note or more in 39
  of 8,500 random sizes, some of them the axes. Lowering the minimum from 10 to 9 cost a note in one.
- **A link to another file in the folder stops the run halfway.** If b.svg links to a.svg and both are sizes,
  it exits with 3, after it has replaced a.svg and removed the contact sheet. A link out of the folder is
  caught before anything is saved.
