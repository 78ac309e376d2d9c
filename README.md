# lineheights

Line spacing that was chosen for English often cuts off the vowel signs and stacked letters of other scripts. This Stet package finds the true ink bounds of translated text, and chooses spacing that clips none of it.

You give it the design and limits of each part of your interface, and the positioned glyph boxes of every translated line. It returns a font size, baseline and line height for each language in each part, and names the strings that force extra room. It doesn't read fonts or shape text, and it does no input or output.

## Terms
- A *setting* is a font size, a baseline and a line height.
- A *component* is a part of your interface, such as a button. It has a *design*, which is the setting that you'd like, and limits on how far its text may shrink and its lines may grow.
- A *slot* is one language in one component. Each slot gets its own setting.
- A *string* is all the lines that you add to a slot under one key. It has several if it wraps.
- A *row* is a set of slots that have to share a baseline. A slot that shares with none is a row by itself.
- A *culprit* is a string that forces extra room.

## Getting a setting for each slot
Add this folder to your project with `stet add DIR portal/lineheights`. Then save this program as example.stet, and run it with `stet run example.stet`.

```stet
import portal/lineheights { Catalog, Component, InkBox, Setting, Slot }

fn main() {
  design = Setting { font_size: 16, baseline: 14, line_height: 19 }
  button = Component { name: "button", design, min_font_size: 14, max_line_height: 28 }
  var catalog = Catalog(["en", "hi"], [button])

  // These boxes would come from your text shaper. Their font has 1,000 units to the em.
  letter = InkBox { left: 0, bottom: -240, right: 600, top: 700 }
  vowel_sign = InkBox { left: 100, bottom: 620, right: 500, top: 980 }
  catalog.add_line(Slot("en", "button"), "search", 1000, [letter])
  catalog.add_line(Slot("hi", "button"), "search", 1000, [letter, vowel_sign])

  // The two buttons stand side by side.
  catalog.share_row([Slot("en", "button"), Slot("hi", "button")])

  for slot, advice in catalog.recommend() {
    match advice.verdict {
      :fits(setting) => Console.print("{slot.language}: {setting}")
      :needs(limits) => Console.print("{slot.language}: can't fit without {limits}")
    }

    for culprit in advice.culprits {
      Console.print("  because of {culprit.key} in {culprit.slot.language}")
    }
  }
}
```
It prints:
```text
en: Setting { font_size: 16, baseline: 16, line_height: 20 }
  because of search in hi
hi: Setting { font_size: 16, baseline: 16, line_height: 20 }
  because of search in hi
```
The vowel sign needs 16 pixels above the baseline, where the design has 14. So both languages get a lower baseline, and a line that's one pixel taller.

A component can also have a `max_width` for each line, a `max_height` for all the lines of a wrapped string, and a `step` that rounds grown lines up to your spacing scale. [Units and limits](#units-and-limits) describes them. There's a longer example in demo/, with wrapped strings and components that can't fit. Run it from this folder with `stet run demo/main.stet`.

## The calls
| Call | What it does |
|-|-|
| `ink_bounds(glyphs)` | Returns the box around one line's ink, or none if it has no ink. |
| `Catalog(languages, components)` | Makes a slot for every pair. Fails with `DuplicateSlot` if a repeated name would make a slot twice. |
| `add_line(slot, key, units_per_em, glyphs)` | Measures a line. Add each line of a wrapped string under the same key. See [Supplying lines](#supplying-lines). |
| `share_row(slots)` | Gives any set of slots one baseline. Their line boxes start at the same top edge. Rows with a slot in common become one. |
| `ink_bounds(slot)` | Returns the box around all the slot's ink, for each `units_per_em` in use. |
| `count_overflows(slot, candidates)` | Counts the lines and glyphs that each `Setting` would clip at the top or bottom. Its `tall_strings` counts the strings that would pass `max_height`, and its `wide_lines` the lines that would pass `max_width`. Each is 0 if there's no such limit. |
| `recommend()` | Returns `Advice` for every slot. If the slot has a `max_height` and a string, `longest` gives the string with the most lines, or of equals, the one that was started first. |

A candidate is counted as you give it, even at a font size above the design's or below `min_font_size`. So all zeros means that it cuts off no text, and not that the component allows its sizes. Each line of a wrapped string counts by itself in `wide_lines`, and one that's also clipped at the top or bottom is in `lines` too.

A call fails with `UnknownSlot`, and changes nothing, if the catalog has no such slot.

## Supplying lines
The package can't tell these three mistakes from good input, so each can give you a bad answer with no warning.
- **Convert boxes whose y grows downward,** as it does on a screen or a canvas. Measure y from the baseline, and then negate and swap the two edges: `top` is minus the least y, and `bottom` is minus the greatest. So ink from y = -1000 to 350 has a `top` of 1000 and a `bottom` of -350. If you pass the least and greatest y as they are, the box is accepted, even by `InkBox.from_edges`, and you get a setting for text that's upside down. At 16 pixels and 1,000 units to the em, that ink then gets a baseline of 6 instead of 16, which cuts 10 pixels off its marks.
- **Add each string to a slot once,** even if it's on several pages. Lines under the same key are always taken as more of that string, so one that's added twice counts as twice as long. With a `max_height`, that can shrink your text or get its row refused. A line can't be removed or replaced, so to correct a string, make a new catalog.
- **Give a space neither width nor height,** as in `InkBox { left: 750, bottom: 0, right: 750, top: 0 }`, or leave it out of its line's glyphs. If you give it its advance as a width, it's taken for a hairline, which is ink. With a `max_width`, a space at the end of a line can then shrink your text or get its row refused.

## Units and limits
- **Glyph boxes** are in whole font units, as 32-bit numbers. The line starts at x = 0, the baseline is y = 0, and **y grows upward**. Use `InkBox.from_edges` on outside data, since it returns none instead of panicking if `left` is more than `right`, or `bottom` more than `top`. It can't tell which way your y grows. Lines may differ in `units_per_em`, but if one line mixes fonts, scale its boxes to one em and round outward.
- **Settings and limits** are in whole pixels, up to 65,535. The baseline is measured down from the top of the line box. For more precision, give them all in a smaller unit, such as quarter pixels. Hinting and effects such as shadows aren't allowed for unless your boxes include them.
- **`max_line_height`** is for one line.
- **`max_height`** is optional, and is for a whole string. That's all the lines that were added to a slot under one key, in any order and any fonts, blank ones included. Its height is their number times the line height, wherever its ink ends, and may equal the limit. A slot with no strings needs room for one line.
- **`max_width`** is optional. A line's width covers its ink and its start, and may equal the limit. A blank line is never too wide. A setting has no indent, so you place each line sideways. If ink hangs to the left of the start, there's room for it, but you have to move that line right by as much. `ink_bounds(glyphs)` of that line says how far. If you round the move up to a whole pixel, give a `max_width` that's one less.
- **`step`** is optional, and is in whole pixels from 1 to 65,535. Its multiples are counted from zero.

## How a setting is chosen
The font size stays between `min_font_size` and the design's, and the line height between the design's and `max_line_height`. No string may be taller than `max_height`. A shared baseline is that of each slot's first line, so one slot's long string can make a neighbor's text shrink. Of all the settings that are left and clip nothing, a row gets those with:
1. the largest text. If some must shrink, the worst loss is as few pixels as it can be, then the next worst, and so on;
2. then the least total line height;
3. then the baseline nearest the design's.

If there are none, every slot of that row gets `:needs`, with the least `max_line_height` and `max_width` that it takes for the row to fit. A slot that has a `max_height` is also told the least `height`, which is its longest string's lines times that line height or its design's, whichever is more. Raise the limits that are lower than those. A figure can be over 65,535, as when `units_per_em` is far too small, and no limit can be raised that far. The height is an i128, so that it's exact even then. Other rows still get their settings.

## Rounding to a step
Once a row's settings are chosen, each line that's taller than its design's is rounded up to a multiple of its own component's `step`, if that has one. So with a step of 4, a line that grew from 19 pixels to 22 gets 24. A height that's already a multiple stays, and the added pixels go below the baseline.
- A line that keeps its design's height is left alone, even if that isn't a multiple, and even if its baseline moves.
- **Your limits come first.** If the next multiple would pass `max_line_height`, or make a string pass `max_height`, the line isn't rounded at all. So with a step of 4 and a `max_line_height` of 23, a line of 22 stays 22. The advice doesn't point that out, so if it matters, test whether a grown line's height is a multiple.
- On a shared row only the first lines share a baseline, and a step may push the later ones further apart.
- A step changes nothing else: no font size or baseline, no other component's advice, and no culprits, `longest`, figures in `:needs` or ink bounds. `count_overflows` takes its candidates just as you give them.

## Which strings are named
The `culprits` are the strings of the slot's row that pass their room on some side. Each is named once, and its `excess` gives the pixels by which it does so above, below, across and in height. Those with the greatest total come first. Excess is measured at the designs' font sizes, with ink rounded outward to whole pixels.
- A slot *allows* the baseline to go down as far as its design's line height, less the depth of its deepest ink. With no ink below the baseline, that's its whole line height. It always allows at least its design's baseline, even if its ink is too deep for that.
- A row allows the least that any of its slots does.
- A string's room above is its own design's baseline, or what its row allows, whichever is less.
- Its room below and across is its own design's. So if a Hindi string lowers the row's baseline, and a Telugu string that fitted then needs a taller line, only the Hindi one is named.
- Its room in height is `max_height`, for all its lines at its design's line height. So a string isn't named just because its lines leave no room for another's marks.

Say that a heading with a baseline of 21 shares a row with a badge that has a baseline of 14 in a line of 22. If the badge's ink is 3 pixels deep, it allows 19. A heading string that's 18 pixels tall isn't named, and one that's 21 is named with an excess of 2.

Beside a neighbor with little or no room to spare, ordinary strings are still named, since they do make that neighbor grow. If the badge also has a string that's 10 pixels deep, it allows only 14, and the 18-pixel string is named with an excess of 4.

## What's proved
`stet prove` checks these for every input, as claims on the public calls in lineheights.stet. They go by the glyphs, keys and rows that you supplied, in exact arithmetic, and cover the vector code.

A setting is *safe* for a slot if it keeps to all the component's limits, and clips no glyph at the top or bottom.
- **Nothing is lost or misfiled.** `add_line` gives the slot that you named every glyph of an inked line, under its key, and changes no other slot. If there's a `max_height`, it also counts the line toward its string, blank or not. No later call drops a line or splits a row. A call fails only for an unknown slot, or `Catalog` for a repeated name.
- **Bounds are exact,** for a line and for a slot. They hold every inked glyph, and each edge touches one.
- **Counts are exact.** `count_overflows` gives the clipped lines, clipped glyphs, tall strings and wide lines that a plain scan would, for a slot of any size.
- **A candidate's counts are all zero just when it cuts off no text:** it clips no glyph at the top or bottom, no line is wider than `max_width`, and no string is taller than `max_height`. You still have to move a line whose ink hangs to the left of its start. A recommended setting always gets all zeros.
- **Every slot gets advice, and a recommended setting is safe.** Its text is never below `min_font_size`, and no line is wider than `max_width`. But if ink hangs to the left of a line's start, you have to move that line right to keep it inside.
- **At a recommended setting, all the lines of every string fit in `max_height`,** and so does one line if there's no string.
- **A grown line is rounded up to its step whenever its limits leave room.** At its recommended font size and baseline, a slot keeps its design's line height if that's safe. Otherwise it gets the least safe multiple of its step. If it has no step, or no multiple is safe, it gets the least safe height.
- **`longest` is right.** It's given just when the slot has a `max_height` and a string, with that string's exact number of lines. None has more, and any that was started earlier has fewer.
- **A row has one baseline.** `share_row` joins the rows of the slots that you named, and no others. Either all of a row's slots fit on the same baseline, or none of them fits.
- **A row is only refused if no baseline has a safe setting for all its slots.** The line height and width in `:needs` are then the least that hold the slot's smallest text, on a baseline that's deep enough for the whole row. The height is the least that holds its longest string, at that line height or its design's, whichever is more.
- **Every string that its design clips is a culprit.** So is one whose ink is taller than its row allows, or whose lines pass `max_height` at its design's line height, and no others are. They're sorted by their `excess.total()`, greatest first.
- **A row that keeps its designs' font sizes and line heights names only the strings that those designs clip.**
- **The strings that aren't named need no extra room.** All those of a row would fit on one baseline, and within `max_height`, at their designs' font sizes and line heights.
- **No index, sum or conversion in the package can panic.** It has four deliberate panics, at sizes far past any portal's: 2^32 slots, 2^32 pages of glyphs, 2^63 glyphs in a slot, and over 2^40 lines in a slot that has a `max_height`.

The proofs are about calls that return, so they don't cover running out of memory or time. They take Stet's own libraries to do what they claim, including that parallel work gives a plain loop's result.

## What's only tested
The proofs don't say which of its safe font sizes and baselines a row gets, or how many pixels a culprit lacks. `stet test --scripts` checks the following on small random portals, against a model that tries every setting on every glyph (tests/model.tests).
- A row gets the *best* of its safe settings, as described above. So its text never shrinks without need, and it keeps a design that clips nothing.
- Once the named strings are left out, every slot is given its design's font size and line height.
- Steps don't change which font sizes and baseline a row gets, or the advice for a slot that has no step. Each portal is also compared with a copy that has no steps.
- A row fits once its limits are raised to the figures in `:needs`.
- The pixels in each culprit's `excess` and their total are right, so the worst culprits really do come first. A wrapped string is named only once, and culprits that tie come in the order that NOTES.md gives.

The model checks the proved rules too, and the scripts in test/ run the built code on millions of glyphs.

Ranges are checked at run time, where you make a value. An `InkBox` that's inside out, a baseline outside its line, a `step` of 0 or a design outside its own limits panics there, as when `max_height` is less than the design's line height.

## Speed
`stet build bench/main.stet -o tmp/bench && tmp/bench 100000 10` checks a made-up portal ten times. It has twelve languages of 100,000 strings each in 200 components, which is 1.5 million lines and 42 million glyphs. One check takes about this long with AVX-512, and a little longer with AVX2:

| Work | One core | Four cores |
|-|-:|-:|
| Adding every line to a catalog | 190 ms | 190 ms |
| Each slot's bounds, and its overflows at 32 spacings | 35 ms | 25 ms |
| Recommending 2,400 settings with all their culprits, and freeing everything | 70 ms | 35 ms |

It needs about 250 MB beside the caller's own data. A catalog keeps about three bytes for each inked glyph, eight for each line, or ten if it has a `max_width`, and one copy of each key. A line with ink over 65,535 units from its baseline takes sixteen bytes a glyph, and a slot may keep four for each glyph of its longest line.

A third argument, as in `tmp/bench 100000 10 3`, gives every component a `max_height` of that many lines. That takes about 30% longer, and 45 MB more. Such a slot keeps 24 bytes for each string, or for each line at worst if its strings' lines are mixed together.

Lines can be added in any order, but it's quickest to add one language at a time, with the keys in the same order for each. `count_overflows` and `recommend` use idle cores, and give the same answers on any number. Set `STET_CORES=1` to keep to one.
