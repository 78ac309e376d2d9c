# Notes

## Rules that must always hold
1. Ink bounds, in whole font units, are exactly those of a plain scan, and so are the counts of clipped lines and glyphs, tall strings and wide lines.
2. A recommended setting never clips a glyph that I supplied.
3. My text is never made smaller than its minimum size, and never outgrows its component's limits, including the greatest height for all the lines of a string.
4. Languages on a shared row always have the same baseline.
5. I'm only told that a row can't fit when no setting within all my limits would hold it, and it fits once I raise them to the figures given.
6. I'm told every string that my design would have clipped, or that's too tall at its line height, whatever row it's on. If every slot of the row keeps its design's font size and line height, no other string is named.
7. Had I left out the named strings, every slot of their row would have kept its design's font size and line height.
8. A step only changes the line heights of its own component. It never changes a font size, a baseline or another component's advice.
9. If all of a candidate's counts are zero, it clips no glyph at the top or bottom, no line is too wide, and no string is too tall. All the counts of a recommended setting are zero.

## Other rules
- A box that has height but no width is ink.
- Ink that just touches the top or bottom of its line box isn't clipped.
- The baseline is always inside the line box, even if all the ink is on one side of it.
- A slot with no ink keeps its design, unless its row moves its baseline or its blank lines are too tall.
- Where a row's designs have different baselines, the one nearest the top counts as the design's in choosing a setting.
- Of two baselines that are equally good, the one nearer the top is chosen.
- Culprits with the same total excess go by the catalog's order of components, then its order of languages, and then the order in which their clipped lines were added. Every line of a string that's too tall counts as clipped, blank or not.
- A wrapped string's excess on each side is the worst of its lines'.
