// Counts the wide lines among a million in two fonts, for 400 candidates of 200 font sizes.

import lineheights { Catalog, Component, InkBox, Setting, Slot }
import random

const max_width = 180
const largest_size = 200

fn main() {
  design = Setting { font_size: 16, baseline: 15, line_height: 20 }
  button = Component { name: "button", design, min_font_size: 14, max_line_height: 28, max_width }
  slot = Slot("el", "button")
  var catalog = Catalog(["el"], [button]), rng = random.new(1)
  var wide_at_size = List.filled(largest_size + 1, 0)
  for number in 0..1_000_000 {
    units_per_em = [1000, 2048][rng.below(2)]
    (left, right) = (-rng.below(200), rng.below(1 << rng.between(10, 19)))
    glyph = InkBox { left: i32(left), bottom: -200, right: i32(right), top: 750 }
    catalog.add_line(slot, "label {number}", units_per_em, [glyph])
    for size in 1..=largest_size {
      wide_at_size[size] += Int((right - left) * size > max_width * units_per_em)
    }
  }

  candidates = List.filled_by(2 * largest_size, index => Setting {
    font_size: 1 + index % largest_size,
    baseline: 15,
    line_height: 20 + index / largest_size,
  })

  found = catalog.count_overflows(slot, candidates).map(counts => counts.wide_lines)
  if found != candidates.map(candidate => wide_at_size[candidate.font_size]) {
    panic("a count is wrong")
  }
}
