// Times a made-up portal of twelve languages and fifty components. Its argument is the number of
// strings in each language.

import lineheights { Catalog, Component, InkBox, Setting, Slot }
import random

const languages: List<Text> = [
  "en", "hi", "bn", "mr", "te", "ta", "gu", "ur", "kn", "or", "ml", "pa",
]

const units_per_em = 1000
const design = Setting { font_size: 16, baseline: 14, line_height: 20 }

// Lines have 5 to 55 glyphs. One glyph in seven is a space, and a few carry marks.
fn sample_lines() -> List<List<InkBox>> {
  var rng = random.new(1)
  List.filled_by(1009, _ => {
    List.filled_by(5 + rng.below(51), index => {
      left = i32(index * 600)
      if rng.below(7) == 0 { return InkBox { left, bottom: 0, right: left, top: 0 } }
      mark = if rng.below(100) == 0 { 500 } else { 100 }
      InkBox {
        left,
        bottom: i32(-rng.below(mark)),
        right: left + 550,
        top: i32(650 + rng.below(mark)),
      }
    })
  })
}

fn timed<E>(name: Str, work: fn() -> Text fails E) fails E {
  start = Clock.monotonic()
  summary = work()
  Console.print("{name}: {summary} in {Clock.monotonic() - start}")
}

fn run(strings: Size) {
  components = List.filled_by(50, number => {
    Component { name: "component {number}", design, min_font_size: 12, max_line_height: 24 }
  })

  slots =
    components.flat_map(component => languages.map(language => Slot(language, component.name)))
  keys = List.filled_by(strings, number => "string.{number}")
  samples = sample_lines()
  line_count = strings * languages.size
  var catalog = Catalog(languages, components)
  for row in slots.chunks(languages.size) { catalog.share_row(row) }

  timed("ink_bounds", () => {
    var top: i32 = 0
    for line in 0..line_count {
      if lineheights.ink_bounds(samples[line % samples.size]) is some(bounds) {
        top = max(top, bounds.top)
      }
    }

    "{line_count} lines, up to {top} units tall,"
  })

  timed("add_line", () => {
    var glyph_count = 0
    for line in 0..line_count {
      glyphs = samples[line % samples.size]
      catalog.add_line(
        slots[line * slots.size / line_count],
        keys[line % strings],
        units_per_em,
        glyphs,
      )
      glyph_count += glyphs.size
    }

    "{glyph_count} glyphs"
  })

  timed("count_overflows", () => {
    candidates = List.filled_by(16, step => {
      Setting { ..design, baseline: 14 + step / 2, line_height: 20 + step }
    })

    total = slots.sum(slot => catalog.count_overflows(slot, candidates).sum(count => count.glyphs))
    "{total} overflows at {candidates.size} spacings"
  })

  timed("recommend", () => {
    plan = catalog.recommend()
    "{plan.count((_, advice) => advice.verdict is :fits(_))} settings"
  })
}

fn main() -> u8 {
  if Env.args() is [arg] and arg.to_int() is some(number) and Size.of(number) is some(strings) {
    run(strings)
    return 0
  }

  Log.line("usage: bench STRINGS")
  2
}
