# Notes

## Open questions about the spec
- **What are a component's size limits?** We take a smallest font size, a greatest line height and, optionally, a greatest width. The height is for one line, so a caller divides a taller box among its lines. The alternative is to limit the height of all of a wrapped string's lines together.
- **Extra room compared with what?** With the component's design: the font size, baseline and line height that it has today. So if Hindi pushes a row's baseline down, and a Telugu string that fitted the design then needs a taller line, only the Hindi string is named. The alternative is to name both.
- **Who's to blame when a row's designs have different baselines?** We name every string that's too tall for the highest one, which can be all of a heading's, even if no line has to grow. The alternative is to name only what its own design clips, but then a small neighbor could grow with no string named.
- **What is a shared row?** Any set of language and component pairs that the caller names. We assume that their line boxes start at the same top edge.
- **Who places a line sideways?** The caller. A setting leaves enough width for each line, including ink that hangs left of its start, but gives no indent. So a component that clips at x = 0 cuts that ink off unless the caller moves the line. The alternative is an indent in each setting.
- **What if the limits can't be met?** No setting is recommended for that row. The answer says how much room it would take, and other rows still get their settings.

## Rules that must always hold
1. Ink bounds, in whole font units, are exactly those of a plain scan, and so are overflow counts.
2. A recommended setting never clips a glyph that I supplied.
3. My text is never made smaller than its minimum size, and never outgrows its component's limits.
4. Languages on a shared row always have the same baseline.
5. I'm only told that text can't fit when no setting within my limits would hold it.
6. I'm told every string that my design would have clipped, whatever row it's on. The only others named are those too tall for a neighbor's baseline on a shared row.

## Other rules
- A box with neither width nor height is a space, and has no ink. A box that lacks only one of them is ink.
- Ink that just touches the edge of its line box isn't clipped.
- The baseline is always inside the line box, even if all the ink is on one side of it.
- A slot with no ink keeps its design, unless its row moves its baseline.
- Where a row's designs have different baselines, the one nearest the top counts as the design's in choosing a setting.
- Of two baselines that are equally good, the one nearer the top is chosen.
- Culprits are ranked by the sum of their excess. Ties go by component, then language, then the order in which the clipped lines were added.
- A wrapped string is named once, with the worst excess of its lines on each side.
