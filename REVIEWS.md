# Reviews

## 2027-01-08, at 09e22e8

### What I tried
- About 7,500 random briefs in eight sizes each, with every kind of chart, ties, zeros, losses, logos and
  several scripts. None panicked. On 4,500, my own check of the SVGs found no lost source, no text that was
  too small or in a reserved area, and no wrong or unlisted rounding with `decimals`. On the other 3,000,
  no pointer crossed text. I also looked at four contact sheets and some forty ads in Chromium.
- Odd numbers and text, and briefs that were cut short, doubled, piped in or in the output's way. Links in
  the folder, two runs at once, a full standard output, and sizes from 1 to 1,000,000 px.

### Bugs, worst first
Each starts from this brief.

    {"headline": "Profit fell", "source": "Source: accounts", "prefix": "CHF ",
     "categories": ["2025", "2026"], "series": [{"name": "Profit", "values": [1284500, -962300]}],
     "comparison": [{"series": "Profit", "category": "2025"}, {"series": "Profit", "category": "2026"}],
     "sizes": [{"name": "ad", "width": 300, "height": 600}]}

1. **A loss is parted from its minus sign.**
   - Input: the brief as it is.
   - Right: "−CHF 962,300" keeps its sign on the line with its digits. The spec protects the key
     comparison, and README.md said that a number's unit doesn't split it on the page.
   - Got: the two figures stand side by side as below, so the large digits read as two profits. The list
     says "Nothing given up". Three of the sample's sizes do this, and `decimals` doesn't help.

         CHF         −CHF
         1,284,500   962,300

2. **A size is refused for a small logo, but made for a larger one that covers it.**
   - Input: the prefix "£", "Yorkshire and the Humber" for both "2025"s, and the source "Source: Office for
     National Statistics, Retail Sales Index, 2026". The size is 300×50, and reserves
     `{"x": 0, "y": 15, "width": 50, "height": 19}`.
   - Right: an ad. With `{"x": 0, "y": 0, "width": 50, "height": 50}` reserved instead, the program makes
     one, and that ad keeps clear of the smaller area too.
   - Got: "REFUSED: the key comparison doesn't fit with the source note at 10 px". It's rare: I found it in
     2 of 24,000 random sizes that had a logo.

3. **Some characters of the source note are replaced.**
   - Input: the source `"Source: \ufa19\ufa10"`, which are forms of two kanji that Japanese names use.
   - Right: those characters. Rule 1 of NOTES.md says "character for character".
   - Got: U+795E and U+585A, the common forms, with "Nothing given up". Unicode calls them equivalent, but
     a name's owner may not.

### For the owner to decide
These follow from limits that README.md or NOTES.md gives, or break no rule, but could hurt a user.
- **Mixed Hebrew and Latin text is out of order.** In the source `מקור: סקר Nielsen לשנת 2026.`, the two
  Hebrew parts change sides, so the note reads "for 2026 Nielsen Source: survey". A right-to-left mark in
  the brief is refused as a control character.
- **`decimals` can invent a gap** (open question 2). 1.49 and 1.5 at 0 are "1" and "2", beside a flat line.
- **Extra places aren't flagged** (open question 1). 99.5 and 100 at 0 are "99.5" and "100.0", with
  "Nothing given up", so the designer isn't told that `decimals` was overruled.
- **Other scale words still get a K.** The suffixes " B", " Mio." and " crore" give "$21K B", "$21K Mio."
  and "$21K crore" at 320×50. B is one of the program's own letters.
- **A prefix can still change how a number reads.** "+" makes −5 "−+5", "." makes 50 ".50", and "1," makes
  it "1,50".
- **One long word in the headline costs the plot.** "Kfz-Haftpflichtversicherung wird teurer" leaves
  120×600 almost blank, with no headline and no plot. That is listed.
- **A long Thai name costs a tower.** The source `ที่มา: สำนักงานสภาพัฒนาการเศรษฐกิจและสังคมแห่งชาติ` gets
  160×600 refused.
- **Key bars can be invisible.** A ranking of 900,000, 1,200 and 600 that compares the last two draws both
  0 px high at 300×250, with "Nothing given up". A faded `#eaeaea` can hardly be seen either.
- **A renamed size leaves its old ad** in the folder, with no warning, so old numbers could be shipped.
- **Very long rankings are slow.** In the sample's sizes, 2,000 categories took 3 s, 10,000 took 51 s and
  20,000 took 219 s, with other runs going on. Lines of 50,000 took 1 s.
