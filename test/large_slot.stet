// Counts the overflows of one slot as it grows to 1.3 million glyphs, which cores share in up to
// ten parts. The ink gets taller and deeper as it goes, so no part has the same counts as another.

import lineheights { Catalog, Component, InkBox, Overflows, Setting, Slot }
import random

const units_per_em = 2048

fn is_clipped(glyph: InkBox, setting: Setting) -> Bool {
  baseline = setting.baseline * units_per_em
  baseline - glyph.top * setting.font_size < 0
    or baseline - glyph.bottom * setting.font_size > setting.line_height * units_per_em
}

fn main() {
  design = Setting { font_size: 16, baseline: 14, line_height: 20 }
  page = Component { name: "page", design, min_font_size: 12, max_line_height: 40 }
  slot = Slot("hi", "page")
  candidates = List.filled_by(35, index => Setting {
    font_size: 16,
    baseline: 4 + index / 2,
    line_height: 7 + index,
  })

  var catalog = Catalog(["hi"], [page]), rng = random.new(1)
  var expected = List.filled(candidates.size, Overflows { lines: 0, glyphs: 0 })
  for number in 1..=27_000 {
    glyphs = List.filled_by(rng.below(100), _ => InkBox {
      left: 0,
      bottom: i32(-rng.below(400 + number / 20)),
      right: 500,
      top: i32(rng.below(600 + number / 10)),
    })

    catalog.add_line(slot, "string {number}", units_per_em, glyphs)
    for index, candidate in candidates {
      clipped = glyphs.count(glyph => is_clipped(glyph, candidate))
      expected[index].lines += Int(clipped > 0)
      expected[index].glyphs += clipped
    }

    if number % 500 == 0 and catalog.count_overflows(slot, candidates) != expected {
      panic("a count is wrong")
    }
  }
}
