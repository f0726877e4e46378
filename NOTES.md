# Notes

## Open questions about the spec
1. Should a loss that the designer types into a headline, a note or a name, such as "−CHF 5", stay on one
   line too? For now an ad may break that text at any space, so it needs a no-break space.
2. Should the noncharacters U+FFFE and U+FFFF be a mistake in the brief? No SVG can hold them, so for now
   they're saved as U+FFFD. Every other character is kept.

## Rules that must always hold
1. Every ad shows both key values, what they are, and the whole source note, character for character and
   in reading order, however its lines are broken. Otherwise that size is refused, and has no file.
2. Two different key values never get the same label, and rounding never turns their order around. This
   outranks `decimals`: both figures get the fewest extra places that tell them apart, and every size that's
   made lists that, once and first.
3. No text in an ad is smaller than the minimum. Only its height counts.
4. Nothing enters a reserved area or leaves the ad, and no text covers other text.
5. Detail is given up in one set order, and only until things fit. The order is strict, so an
   early sacrifice doesn't come back once a later one has made room. A size gives up the axes, the
   other series, the plot and the headline before it's refused.
   - Ticks and text size are an exception. From their steps on, they're cut only as far as the layout
     needs, so an ad that drops a long note may have all its ticks and full-size text.
   - The full headline is another. From the short headline's step until the headline is dropped, each
     step tries the short one first, and then the full one if no arrangement fits with the short.
   - A ranking's names are never thinned. After the short headline and before the axes, it drops
     categories one at a time, the last in the ranking first. Dropping its axes takes only the value axis.
6. The contact sheet lists everything that each size gave up.
7. Each line of every category name is centered, within a pixel, on its bar, its group of bars or its
   points. Where a ranking's bars run sideways, a name instead stands left of the plot, centered on its
   bars' height within a pixel, or just above its bars, nearer to them than to any others. One ad uses
   only one of those ways.
8. Adding a short headline to a brief never makes a size stop at a later step, or be refused.
9. Every bar in a ranking's plot has its category's whole name and its true place among all the brief's
   categories, in ranking order, whatever was dropped.
10. Every category of a ranking is in the ad or on its list of sacrifices, and a key value's is never
    dropped.
11. With `decimals`, a key figure reads the same in every size that's made. No step shortens it, and if it
    was rounded, every one of those sizes lists that. Added zeros aren't a sacrifice.
12. A brief without `decimals` gives the same ads and the same list as it did before there was such a field.
    The rules on fading, minus signs, reading order, refusals and the brief's own characters outrank this.
13. Fading never gives one series the color of another's key value.
14. A minus sign that the program writes is always on the line with its digits, even on the contact sheet.
15. A size isn't refused if less room is enough: if a smaller size is made, or one that reserves more. Trying
    harder for that never makes a size stop at a later step.

## Other rules
- The designer sets the minimum text size, for the whole job or for one size.
- The short headline is tried at every size of text, down to the minimum, before the full one is.
- A comparison is two values of the chart, each named by its series and its category. Captions spell those
  as `series` and `categories` do.
- A short headline that only respells the full one is ignored.
- A category's name takes one or two lines. One that can't be centered doesn't fit, and thinning may
  leave it out of lines or bars, even if it's a key value's.
- A category's name may not use the margin. It may reach under the value labels and the key figures, but
  stays inside the rectangle that the plot shares with them.
- Thinned names are evenly spaced from the first key value's category. Failing that, any two that can
  stand in place above a large enough plot are shown, rather than give up the axes.
- Where names are thinned, a short mark below the plot joins each one to its category.
- A dotted pointer joins each key value in a plot to its own figure. An arrangement where it would have
  to cross the value labels doesn't fit.
- None of a ranking's bars or pointers crosses text, and its grid lines leave out the names in their way.
- Sideways rows are all the same height, so if one name takes two lines, each row has room for two.
- A name left of the plot is set flush right. One above its bars reaches the zero line, where they start.
- Series may share a color.
- The value axis always includes zero.
- `decimals` may distort the gap between the key values, since the rounding is listed: 1.4 and 1.6 at 0 are
  "1" and "2".
- A value has at most four decimal places, and is within ±100 trillion. A length is at most
  1,000,000 px. Anything else is a mistake in the brief, as is an unknown field or a repeated name.
- A whole number, such as `decimals` or a length, has no point or exponent, so 2.0 is a mistake.
- A digit of any script counts where a prefix or a suffix would run into its number.
- A suffix's scale word counts after a space of any kind, or any symbol but a slash. A digit isn't a
  symbol, so "/100m" keeps its K, and ⁄, ∕ and ／ are slashes too. The word may be in mixed case.
- A prefix may end with a digit and then a separator, as "Q1 " and "1," do.
- Only a series' given color is judged for contrast, and not its faded form.
- A word that's broken starts on the line before, if its first piece fits there. Only the plain / and -
  allow a break, and not a dash or another kind of hyphen.
- A caption is one text, so its series' name, if that has a letter, decides which way all of it runs. A line
  of the list is English, and runs from the left even where it quotes Hebrew.
- Text in the brief can't have line breaks, and a run of spaces in it counts as one, even in a prefix or
  a suffix.
- An ad is white, and keeps a margin at its edges and around each reserved area. A narrowed margin isn't
  listed as a sacrifice, and a refusal's reason goes by the narrowest one.
- A plot doesn't count as fitting if its data gets less than a seventh of the largest free rectangle,
  or if a bar would be under 2 px thick. The bars under a name together need half its text's size.
- There's a legend only if some series isn't in the comparison, since the key figures name their own.
- A size's name is its file's name: letters, digits, - and _, distinct whatever the case, and not
  "contact-sheet". A reserved area has to be inside its size.
- A refused size's file from an earlier run is removed. Files of sizes that are no longer in the brief
  are left alone.
- Nothing is saved if one of the files would be the brief itself, or is a link out of the folder.
- A run that stops while saving leaves no contact sheet. Two runs into one folder take turns.
- The contact sheet scales large ads down, so text in those previews may be below the minimum.
