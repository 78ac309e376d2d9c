# Reviews

## 2027-01-08, at 41fde40
**No bug was found.**

### What was tried
All of it went through a separate program that had added the package with `stet add`, apart from the demo and the benchmark.
- 10,000 random portals with 9 million glyphs, against a new brute-force model in Python. Every bound, count, setting, `:needs` figure, longest string and culprit matched, with AVX-512, with AVX2, on one core and in a development build. They mixed steps, heights, widths and joined rows, and had up to 13 fonts, edges at the 13-, 16- and 32-bit limits, blank lines, empty and look-alike names, unknown slots, lines added after advice, and copies of a catalog that were then edited apart.
- The step ticket's cases, a multiple that just meets or just passes each limit, repeated names, README.md's three examples and the demo.
- Large input, where no call took over 4 seconds: a line of 3 million glyphs, a million lines in one slot with tied culprits or 65,535 fonts, 120,000 slots chained into one row, and a row of 2,400 slots in 1/1,600 pixels. These were run for time and panics. The benchmark's digest is the same on one core and on four.

### For the owner to decide
These are documented gaps, and each was seen. A setting is size/baseline/line height. The design is 16/15/20, the smallest size is 14, and there are 1,000 units to the em. A line is one glyph from x = 0 to 500 and y = -200 to 750, unless it says otherwise.
1. **Ink to the left of a line's start can be cut off, with no warning.** With a `max_width` of 8, a line from x = -125 to 375 and one from 0 to 500 get 16/15/20 and no culprit. The first hangs 2 pixels outside unless the caller moves it, and an indent for the whole component would push the second out. SPEC.md says that a setting never clips any glyph. Is it acceptable that callers have to move such lines one by one?
2. **A grown line can be off the spacing scale, with no warning.** A line from y = -350 to 1000, with a step of 4, gets 16/16/22 if `max_line_height` is 23. So do three such lines with a `max_height` of 71. Someone who has stopped rounding by hand would put 22 in a style sheet. This is the open question in NOTES.md.
3. **`count_overflows` ignores width.** With a `max_width` of 8, a line from x = 0 to 5000 is 80 pixels wide at 16/15/20, and that candidate's counts are all 0. `recommend` does refuse it, but a caller who picks a candidate by its counts isn't warned.
4. **A string that's added twice counts as twice as long.** With a `max_height` of 60, two lines under one key fit. Add the same two again, as when one string appears on two pages, and the row is refused as needing a height of 80. A corrected string can't replace the old one either, except in a new catalog.

## 2027-01-08, at 673b2b1
**No bug was found.** This review looked where the one above didn't.

### What was tried
All of it went through a separate program that had added the package.
- **Fine units and other targets.** 4,000 random portals, in units from a pixel down to a thousandth of one, against a new model that tries every baseline and font size. Each was run again without its named strings, and 1,397 that were refused were run again with their limits raised to the figures given. All the advice matched in a plain build, a `--min` build, a release and JavaScript. A quarter of them were also run as Wasm, and matched. ARM wasn't tried.
- **The answers on large input,** built so that they were known beforehand. 17.5 million keys gave the right 180,421 tied culprits in the right order. Counts were exact for a slot of 76 million glyphs, for lines of up to 10,000 glyphs, and for 0 to 10,000 candidates.
- **One argument at a time.** Joining 200,000 slots into a row took under half a second, forward, backward, shuffled or all at once. Counting 10,000 candidates on 6 million glyphs took 0.3 seconds at 1,000 units to the em, 2.3 at 16,000 and 10 at 65,535.
- **Names with the same hash.** 98 such pairs were kept apart, as languages, components and keys.
- **Many readers.** 200 tasks, and then 200 parallel jobs, got the same advice and counts from one catalog.
- **Outside data.** Advice survives being written as JSON and read back. Reading a bad step, height or box from JSON fails with a message. Assigning a bad limit to a component's field panics on that line.

### For the owner to decide
These are three more documented gaps, and each was seen. The design and the lines are as in the review above, with a `max_line_height` of 40.

5. **Boxes whose y grows downward can get a setting that clips, with no warning.** Ink that's 1000 above the baseline and 350 below, if given with a `bottom` of -1000 and a `top` of 350, gets 16/6/22. That cuts 10 pixels off the real marks. README.md says that y grows upward, but `InkBox.from_edges` can't catch the mistake when a caller passes the least and greatest y.
6. **A space that's given its advance as a width counts as ink.** With a `max_width` of 8, a line that ends in a space from x = 500 to 500 gets 16/15/20. If that space runs from 500 to 750, still with no height, the row is refused as needing a width of 11. NOTES.md gives this rule, but README.md doesn't tell callers how to write a space.
7. **A step can push the later lines of a shared row further apart.** English and Hindi share a row, with two lines each, and Hindi's go from y = -350 to 1000. They get 16/16/20 and 16/16/22, so their second lines are 2 pixels apart. With a step of 4, Hindi gets 16/16/24, and they're 4 apart. Only first lines are promised one baseline.
