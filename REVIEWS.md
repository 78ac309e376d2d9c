# Reviews

## 2027-01-08, at 41fde40
**No bug was found.**

### What was tried
All of it went through a separate program that had added the package with `stet add`, apart from the demo and the benchmark.
- 10,000 random portals with 9 million glyphs, against a new brute-force model in Python. Every bound, count, setting, `:needs` figure, longest string and culprit matched, with AVX-512, with AVX2, on one core and in a development build. They mixed steps, heights, widths and joined rows, and had up to 13 fonts, edges at the 13-, 16- and 32-bit limits, blank lines, empty and look-alike names, unknown slots, lines added after advice, and copies of a catalog that were then edited apart.
- The step ticket's cases, a multiple that just meets or just passes each limit, repeated names, README.md's three examples and the demo.
- Large input, where no call took over 4 seconds: a line of 3 million glyphs, a million lines in one slot with tied culprits or 65,535 fonts, 120,000 slots chained into one row, and a row of 2,400 slots in 1/1,600 pixels. These were run for time and panics. The benchmark's digest is the same on one core and on four.

### For the owner to decide
These are documented gaps, and each was seen. A setting is size/baseline/line height. The design is 16/15/20, the smallest size is 14, and there are 1,000 units to the em. A line is one glyph from x = 0 to 500 and y = -200 to 750, unless it says otherwise.
1. **Ink to the left of a line's start can be cut off, with no warning.** With a `max_width` of 8, a line from x = -125 to 375 and one from 0 to 500 get 16/15/20 and no culprit. The first hangs 2 pixels outside unless the caller moves it, and an indent for the whole component would push the second out. SPEC.md says that a setting never clips any glyph. Is it acceptable that callers have to move such lines one by one?
2. **A grown line can be off the spacing scale, with no warning.** A line from y = -350 to 1000, with a step of 4, gets 16/16/22 if `max_line_height` is 23. So do three such lines with a `max_height` of 71. Someone who has stopped rounding by hand would put 22 in a style sheet. This is the open question in NOTES.md.
3. **`count_overflows` ignores width.** With a `max_width` of 8, a line from x = 0 to 5000 is 80 pixels wide at 16/15/20, and that candidate's counts are all 0. `recommend` does refuse it, but a caller who picks a candidate by its counts isn't warned.
4. **A string that's added twice counts as twice as long.** With a `max_height` of 60, two lines under one key fit. Add the same two again, as when one string appears on two pages, and the row is refused as needing a height of 80. A corrected string can't replace the old one either, except in a new catalog.
