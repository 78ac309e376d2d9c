// What the tests of the public calls have in common.

import lineheights { Advice, Catalog, Component, Excess, InkBox, Limits, Setting, Slot, Verdict }

pub const design = Setting { font_size: 16, baseline: 15, line_height: 20 }
pub const card = Component { name: "card", design, min_font_size: 14, max_line_height: 40 }
pub const hindi = Slot("hi", "card")
pub const tamil = Slot("ta", "card")

// These are at 1,000 units to the em. The design holds a plain glyph, clips a marked one at the top
// and the bottom, and clips a tall one at the top.
pub const plain = InkBox { left: 0, bottom: -200, right: 500, top: 750 }
pub const marked = InkBox { left: 0, bottom: -350, right: 500, top: 1000 }
pub const tall = InkBox { left: 0, bottom: -200, right: 500, top: 1100 }

// Adds a line for each glyph, all under one key.
pub fn add_lines(edit catalog: Catalog, slot: Slot, key: Str, glyphs: [InkBox]) {
  for glyph in glyphs { catalog.add_line(slot, key, 1000, [glyph]) }
}

pub fn fits(font_size: Int, baseline: Int, line_height: Int) -> Verdict {
  :fits(Setting { font_size, baseline, line_height })
}

pub fn needs(line_height: Int, width: Int, height: i128? = none) -> Verdict {
  :needs(Limits { line_height, width, height })
}

pub fn advice_in(plan: Map<Slot, Advice>, slot: Slot) -> Advice {
  plan.get(slot) else panic("every slot has advice")
}

pub fn advice_for(catalog: Catalog, slot: Slot) -> Advice { advice_in(catalog.recommend(), slot) }

pub fn verdict_of(catalog: Catalog, slot: Slot) -> Verdict { advice_for(catalog, slot).verdict }

// Returns each culprit's language and key, and its excess above, below, across and in height.
pub fn culprits_of(catalog: Catalog, slot: Slot) -> List<Text> {
  advice_for(catalog, slot).culprits.map(culprit => {
    Excess { above, below, width, height } = culprit.excess
    "{culprit.slot.language} {culprit.key} {above} {below} {width} {height}"
  })
}

// Returns the clipped lines, clipped glyphs, tall strings and wide lines.
pub fn counts_of(
  catalog: Catalog,
  slot: Slot,
  candidate: Setting = design,
) -> (Int, Int, Int, Int) {
  counts = catalog.count_overflows(slot, [candidate])[0]
  (counts.lines, counts.glyphs, counts.tall_strings, counts.wide_lines)
}
