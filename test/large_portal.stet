// Hides one tall mark and one deep one among 2.4 million glyphs of twelve languages on one row. The
// component is as large as pixels allow, so that the row has tens of thousands of baselines to try.

import lineheights { Catalog, Component, InkBox, Overflows, Setting, Slot }

const letter = InkBox { left: 0, bottom: 0, right: 500, top: 500 }

fn main() {
  design = Setting { font_size: 50_000, baseline: 40_000, line_height: 50_000 }
  banner = Component { name: "banner", design, min_font_size: 1, max_line_height: 65_535 }
  languages = List.filled_by(12, number => "language {number}")
  slots = languages.map(language => Slot(language, "banner"))
  var catalog = Catalog(languages, [banner])
  catalog.share_row(slots)

  for index, slot in slots {
    for number in 0..5000 {
      var glyphs = [letter; 40]
      if (index, number) == (3, 1234) { glyphs[17].top = 1000 }
      if (index, number) == (8, 4999) { glyphs[39].bottom = -300 }
      catalog.add_line(slot, "string {number}", 1000, glyphs)
    }
  }

  plan = catalog.recommend()
  for index, slot in slots {
    advice = plan.get(slot) else panic("a slot has no advice")
    line_height = if index == 8 { 65_000 } else { 50_000 }
    if advice.verdict != :fits(Setting { ..design, baseline: 50_000, line_height }) {
      panic("a setting is wrong")
    }

    if advice.culprits.map(culprit => culprit.key) != ["string 1234", "string 4999"] {
      panic("the culprits are wrong")
    }

    marks = Int(index is 3 | 8)
    if catalog.count_overflows(slot, [design]) != [Overflows { lines: marks, glyphs: marks }] {
      panic("a count is wrong")
    }
  }
}
