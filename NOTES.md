# Notes

## Open questions about the spec
- May more than numbers, ticks and minor notes be given up? The spec protects only the key
  comparison and the source note. So before a size is refused, it also gives up the axes, the other
  series, the plot and, last of all, the headline.
- Who sets the minimum text size? The designer does, for the whole job or for one size.
- What is a comparison? It's two values of the chart, each named by its series and its category.

## Rules that must always hold
1. Every ad shows both key values, what they are, and the whole source note. Otherwise that size is
   refused, and has no file.
2. Two different key values never get the same label, and rounding never turns their order around.
3. No text in an ad is smaller than the minimum.
4. Nothing enters a reserved area or leaves the ad, and no text covers other text.
5. Detail is given up in one set order, and only until things fit.
6. The contact sheet lists everything that each size gave up.
