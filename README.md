# lineheights

A Stet package that finds the true ink bounds of translated text, and chooses line spacing that keeps the marks above and below letters from being clipped.

You give it each component's design and limits, and the positioned glyph boxes of every translated line. It returns a font size, baseline and line height for each language and component, and names the strings that force extra room. It doesn't read fonts or shape text, and it uses no ports.

## Using it
Add this folder to your project with `stet add DIR portal/lineheights`.

```stet
import portal/lineheights { Catalog, Component, InkBox, Setting, Slot }

fn main() {
  design = Setting { font_size: 16, baseline: 14, line_height: 19 }
  button = Component { name: "button", design, min_font_size: 14, max_line_height: 28 }
  var catalog = Catalog(["en", "hi"], [button])

  letter = InkBox { left: 0, bottom: -240, right: 600, top: 700 }
  vowel_sign = InkBox { left: 100, bottom: 620, right: 500, top: 980 }
  catalog.add_line(Slot("en", "button"), "search", 1000, [letter])
  catalog.add_line(Slot("hi", "button"), "search", 1000, [letter, vowel_sign])
  catalog.share_row([Slot("en", "button"), Slot("hi", "button")])

  for slot, advice in catalog.recommend() {
    match advice.verdict {
      :fits(setting) => Console.print("{slot.language}: {setting}")
      :needs(limits) => Console.print("{slot.language}: can't fit without {limits}")
    }

    for culprit in advice.culprits {
      Console.print("  because of {culprit.key} in {culprit.slot.language}")
    }
  }
}
```
```text
en: Setting { font_size: 16, baseline: 16, line_height: 20 }
  because of search in hi
hi: Setting { font_size: 16, baseline: 16, line_height: 20 }
  because of search in hi
```
There's a longer example in demo/, which `stet build demo/main.stet -o tmp/demo` builds.

A *slot* is one language in one component.

| Call | What it does |
|-|-|
| `ink_bounds(glyphs)` | Returns the box around one line's ink, or none if it has no ink. |
| `Catalog(languages, components)` | Makes a slot for every pair. Fails with `DuplicateSlot` if a name is repeated. |
| `add_line(slot, key, units_per_em, glyphs)` | Measures a line. Add each line of a wrapped string under the same key. |
| `share_row(slots)` | Gives the slots one baseline. Rows with a slot in common become one. |
| `ink_bounds(slot)` | Returns the box around all the slot's ink, for each `units_per_em` in use. |
| `count_overflows(slot, candidates)` | Counts the lines and glyphs that each `Setting` would clip at the top or bottom. |
| `recommend()` | Returns `Advice` for every slot. |

A call fails with `UnknownSlot`, and changes nothing, if the catalog has no such slot.

## Units
- **Glyph boxes** are in whole font units, as 32-bit numbers. The line starts at x = 0, the baseline is y = 0, and **y grows upward**. Use `InkBox.from_edges` on outside data, since it returns none for a box that's inside out. Lines may differ in `units_per_em`, but if one line mixes fonts, scale its boxes to one em and round outward.
- **Settings and limits** are in whole pixels, up to 65,535. The baseline is measured down from the top of the line box. For finer steps, give them all in a smaller unit, such as quarter pixels. Hinting and effects such as shadows aren't allowed for unless your boxes include them.
- **`max_width`** is optional. A line's width covers its ink and its start. If ink hangs to the left of the start, there's room for it, but you have to move that line right by as much. `ink_bounds` says how far.

## How a setting is chosen
The font size stays between `min_font_size` and the design's, and the line height between the design's and `max_line_height`. Of all the settings that clip nothing, a row gets those with:
1. the largest text. If some must shrink, the worst loss is as few pixels as it can be, then the next worst, and so on;
2. then the least total line height;
3. then the baseline nearest the design's.

If there are none, every slot of that row gets `:needs`, with the least `max_line_height` and `max_width` that it takes for the row to fit. Raise the limits that are lower than those.

The `culprits` are the strings of the slot's row that the design would clip, worst first. Each one's `excess` gives the pixels that it lacks above, below and across.

## What's proved
For every row, going by the bounds that were found for its lines:
- A recommended setting clips none of the lines, in exact arithmetic.
- Its font size and line height are within the component's limits.
- All the row's slots get the same baseline.
- Given each slot's tallest, deepest and widest ink, a row is only refused if no settings could hold it.

The proofs are about calls that return, and don't rule out a panic.

## What's only tested
- The vector code that finds bounds and counts overflows is compared with plain scans, including at the ends of the 16-bit and 32-bit ranges.
- Filing lines under slots and keys, packing them, joining rows, picking the best setting, naming culprits and the figures in `:needs` are checked on random portals, against a model that tries every setting on every glyph (tests/model.tests).

Ranges are checked at run time, where you make a value. An `InkBox` that's inside out, a baseline outside its line or a design outside its own limits panics there.

## Speed
`stet build bench/main.stet -o tmp/bench && tmp/bench 100000 10` checks a made-up portal ten times. It has twelve languages of 100,000 strings each in 200 components, which is 1.5 million lines and 42 million glyphs. One check takes about this long with AVX-512, and a little longer with AVX2:

| Work | One core | Four cores |
|-|-:|-:|
| Adding every line to a catalog | 190 ms | 190 ms |
| Each slot's bounds, and its overflows at 32 spacings | 35 ms | 25 ms |
| Recommending 2,400 settings with all their culprits, and freeing everything | 70 ms | 35 ms |

It needs about 245 MB beside the caller's own data. A catalog keeps about three bytes for each inked glyph, eight for each line, and one copy of each key.

Lines can be added in any order, but it's quickest to add one language at a time, with the keys in the same order for each. `count_overflows` and `recommend` use idle cores, and give the same answers on any number. Set `STET_CORES=1` to keep to one.
