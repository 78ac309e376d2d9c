# Notes

## Open questions about the spec
None.

## Rules that must always hold
1. Ink bounds, in whole font units, are exactly those of a plain scan, and so are the counts of clipped lines and glyphs, tall strings and wide lines.
2. A recommended setting never clips a glyph that I supplied.
3. My text is never made smaller than its minimum size, and never outgrows its component's limits.
4. Languages on a shared row always have the same baseline.
5. I'm only told that a row can't fit when no setting within all my limits would hold it, and it fits once I raise them to the figures given.
6. I'm told every string that my design would have clipped, or that's too tall at its line height, whatever row it's on.
7. If every slot of a row keeps its design's font size and line height, no other string is named.
8. Had I left out the named strings, every slot of their row would have kept its design's font size and line height.
9. At a recommended setting, all the lines of every string fit in its component's greatest height.
10. A step never changes any slot's font size or baseline.
11. A slot whose component has no step gets the same advice, whatever its neighbors' steps.
12. If all of a candidate's counts are zero, it clips no glyph at the top or bottom, no line is too wide, and no string is too tall.
13. All the counts of a recommended setting are zero.

## Other rules
- A box that has height but no width is ink.
- Ink that just touches the edge of its line box isn't clipped.
- The baseline is always inside the line box, even if all the ink is on one side of it.
- A slot with no ink keeps its design, unless its row moves its baseline or its blank lines are too tall.
- A string's lines are all those added under its key to one slot, blank or not. Its height is their number times the line height, and may equal the greatest height.
- A slot with no strings needs room for one line.
- Of strings with equally many lines, the longest is the one whose first line was added to the slot first.
- Where a row's designs have different baselines, the one nearest the top counts as the design's in choosing a setting.
- Of two baselines that are equally good, the one nearer the top is chosen.
- A grown line is rounded up to its step only if that multiple is within its limits. Otherwise it gains no pixels at all.
- Culprits are ranked by the sum of their excess. Ties go by component, then language, then the order in which the clipped lines were added. Every line of a string that's too tall counts as clipped, blank or not.
- A wrapped string is named once, with the worst excess of its lines on each side.
