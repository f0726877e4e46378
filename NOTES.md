# Notes

## Open questions about the spec
- May more than numbers, ticks and minor notes be given up? The spec protects only the key
  comparison and the source note. So before a size is refused, it also gives up the axes, the other
  series, the plot and, last of all, the headline.
- Does an early sacrifice come back once a later one has made room? No, the order is strict. A size
  that thins its ticks has short numbers too, and one that can't hold the headline has no plot.
- Who sets the minimum text size? The designer does, for the whole job or for one size.
- What is a comparison? It's two values of the chart, each named by its series and its category.

## Rules that must always hold
1. Every ad shows both key values, what they are, and the whole source note. Otherwise that size is
   refused, and has no file.
2. Two different key values never get the same label, and rounding never turns their order around.
3. No text in an ad is smaller than the minimum.
4. Nothing enters a reserved area or leaves the ad, and no text covers other text.
5. Detail is given up in one set order, and only until things fit.
6. The contact sheet lists everything that each size gave up.

## Other rules
- The value axis always includes zero.
- A value has at most four decimal places, and is within ±100 trillion. A length is at most
  1,000,000 px. Anything else is a mistake in the brief, as is an unknown field or a repeated name.
- Numbers are written the English way, with K, M, B and T. A suffix that starts with a letter turns
  those letters off.
- Words are never cut or hyphenated. Text in the brief can't have line breaks.
- An ad is white, and keeps a margin at its edges and around each reserved area.
- A plot doesn't count as fitting if its data gets less than a seventh of the largest free rectangle,
  or if a bar would be under 2 px wide.
- There's a legend only if some series isn't in the comparison, since the key figures name their own.
- A size's name is its file's name: letters, digits, - and _, distinct whatever the case, and not
  "contact-sheet". A reserved area has to be inside its size.
- A refused size's file from an earlier run is removed. Files of sizes that are no longer in the brief
  are left alone.
- A run that stops while saving leaves no contact sheet. Two runs into one folder take turns.
- The contact sheet scales large ads down, so text in those previews may be below the minimum.
