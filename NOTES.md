# Notes

## Open questions about the spec
There are none.

## Rules that must always hold
1. Every ad shows both key values, what they are, and the whole source note, character for character and
   in reading order, however its lines are broken. Otherwise that size is refused, and has no file. A minus
   sign that the program writes is always on the line with its digits, even on the contact sheet.
2. Two different key values never get the same label, and rounding never turns their order around. This
   outranks `decimals`.
3. With `decimals`, a key figure reads the same in every size that's made. No step shortens it.
4. No text in an ad is smaller than the minimum. Only its height counts.
5. Nothing enters a reserved area or leaves the ad, and no text covers other text.
6. Detail is given up in the order that README.md gives, and only until things fit. A size takes every step
   before it's refused. An early sacrifice doesn't come back once a later one has made room, apart from the
   exceptions that README.md gives.
7. The contact sheet lists everything that each size gave up. That includes each category of a ranking that
   isn't in the ad, each key figure that was rounded, and decimals that were raised.
8. Each line of every category name is centered, within a pixel, on its bar, its group of bars or its
   points. Where a ranking's bars run sideways, a name instead stands left of the plot, centered on its
   bars' height within a pixel, or just above its bars, nearer to them than to any others. One ad uses
   only one of those ways.
9. Every bar in a ranking's plot has its category's whole name and its true place among all the brief's
   categories, in ranking order, whatever was dropped. A key value's category is never dropped.
10. Fading never gives one series the color of another's key value.
11. Adding a short headline to a brief never makes a size stop at a later step, or be refused.
12. A size isn't refused if less room is enough: if a smaller size is made, or one that reserves more. Trying
    harder for that never makes a size stop at a later step.

## Other rules
### The brief
- A value has at most four decimal places, and is within ±100 trillion. A length is at most
  1,000,000 px. Anything else is a mistake in the brief, as is an unknown field or a repeated name.
- A whole number, such as `decimals` or a length, has no point or exponent, so 2.0 is a mistake.
- Text in the brief can't have line breaks, and a run of spaces in it counts as one, even in a prefix or
  a suffix.
- A size's name is its file's name: letters, digits, - and _, distinct whatever the case, and not
  "contact-sheet". A reserved area has to be inside its size.
- Only a series' given color is judged for contrast, and not its faded form.

### Numbers
- `decimals` may distort the gap between the key values, since the rounding is listed: 1.4 and 1.6 at 0 are
  "1" and "2".
- A digit of any script counts where a prefix or a suffix would run into its number.
- A prefix may end with a digit and then a separator, as "Q1 " and "1," do.
- A suffix's scale word counts after a space of any kind, and in mixed case. It doesn't count after a digit,
  so "/100m" keeps its K, or after ⁄, ∕ or ／, which are slashes too.

### Text
- The short headline is tried at every size of text, down to the minimum, before the full one is.
- A short headline that only respells the full one is ignored.
- A caption spells its series and its category as `series` and `categories` do, and not as `comparison` does.
- A caption is one text, so its series' name, if that has a letter, decides which way all of it runs. A line
  of the list is English, and runs from the left even where it quotes Hebrew.
- A word that's broken starts on the line before, if its first piece fits there. Only the plain / and -
  allow a break, and not a dash or another kind of hyphen.

### The plot
- The value axis always includes zero.
- A plot doesn't count as fitting if its data gets less than a seventh of the largest free rectangle,
  or if a bar would be under 2 px thick. The bars under a name together need half its text's size.
- There's a legend only if some series isn't in the comparison, since the key figures name their own.
- A dotted pointer joins each key value in a plot to its own figure. An arrangement where it would have
  to cross the value labels doesn't fit.
- A category's name takes one or two lines. One that can't be centered doesn't fit, and thinning may
  leave it out of lines or bars, even if it's a key value's.
- A category's name may not use the margin. It may reach under the value labels and the key figures, but
  stays inside the rectangle that the plot shares with them.
- Thinned names are evenly spaced from the first key value's category. Failing that, any two that can
  stand in place above a large enough plot are shown, rather than give up the axes.
- A ranking's grid lines leave out the names in their way.
- Sideways rows are all the same height, so if one name takes two lines, each row has room for two.
- A name left of the plot is set flush right. One above its bars reaches the zero line, where they start.

### The ads and their files
- A narrowed margin isn't listed as a sacrifice, and a refusal's reason goes by the narrowest one.
- A refused size's file from an earlier run is removed.
- Nothing is saved if one of the files would be the brief itself, or is a link out of the folder.
- A run that stops while saving leaves no contact sheet. Two runs into one folder take turns.
- The contact sheet scales large ads down, so text in those previews may be below the minimum.
