// Makes random portals of five kinds.

import lineheights { Component, InkBox, Setting, Slot }
import random { Rng }
import ./model { Line, Portal, languages }

type Kind = simple | untidy | mixed_row | wrapped | stepped

// Runs the test once for each kind of portal.
pub fn each_portal(seed: u32) -> Portal {
  match each(Kind.all) {
    :simple => simple_portal(seed)
    :untidy => untidy_portal(seed)
    :mixed_row => mixed_row(seed)
    :wrapped => wrapped_portal(seed)
    :stepped => stepped_portal(seed)
  }
}

// Two components, which may have a greatest width, on a few rows. No string wraps, and there are no
// heights or steps.
pub fn simple_portal(seed: u32) -> Portal {
  var rng = random.new(seed)
  components: List<Component> = [any_component(edit rng, "button"), any_component(edit rng, "tab")]
  var portal = Portal { components, lines: [], rows: [] }
  slots = portal.slots()
  for number in 0..rng.below(14) {
    // A tiny em makes ties common, and a huge one takes edges past 16 bits.
    units_per_em = [4, 1000, 2048, 65_535][rng.below(4)]
    glyphs = List.filled_by(rng.below(5), _ => any_glyph(edit rng, units_per_em))
    portal.lines.push(Line {
      slot: slots[rng.below(slots.size)],
      key: "{number}",
      units_per_em,
      glyphs,
    })
  }

  for _ in 0..rng.below(4) {
    portal.rows.push(List.filled_by(rng.below(4), _ => slots[rng.below(slots.size)]))
  }

  portal
}

// Strings wrap, come back later, skip languages, move between components and mix many fonts. Their
// keys have up to 80 bytes, and may differ in just one of them.
pub fn untidy_portal(seed: u32) -> Portal {
  var rng = random.new(seed), portal = simple_portal(seed)
  fonts =
    rng.sample([1, 4, 7, 256, 1000, 1024, 2000, 2048, 4096, 16_384, 65_535], rng.between(1, 11))
  key_size = rng.below(80)
  keys = List.filled_by(rng.below(16), _ => {
    at = rng.below(key_size + 1)
    "k".repeat(at) + ["", "a", "b"][rng.below(3)] + "k".repeat(key_size - at)
  })

  for language in languages {
    for index, key in keys {
      slot = Slot(language, portal.components[(index + Int(rng.below(8) == 0)) % 2].name)
      for _ in 0..rng.below(4) {
        units_per_em = fonts[rng.below(fonts.size)]
        glyphs = List.filled_by(rng.below(12), _ => any_glyph(edit rng, units_per_em))
        portal.lines.push(Line { slot, key, units_per_em, glyphs })
      }
    }
  }

  if rng.below(3) == 0 { rng.shuffle(edit portal.lines) }
  portal
}

// One row of large and small components, whose designs hold most of their strings. In the other
// portals, a row of different designs seldom keeps them.
pub fn mixed_row(seed: u32) -> Portal {
  var rng = random.new(seed)
  components = List.filled_by(3, number => {
    font_size = rng.between(4, 24)
    baseline = rng.between(font_size / 2, font_size)
    design = Setting { font_size, baseline, line_height: baseline + rng.below(20) }
    Component {
      name: "part {number}",
      design,
      min_font_size: font_size - rng.below(3),
      max_line_height: design.line_height + rng.below(10),
    }
  })

  var portal = Portal { components, lines: [], rows: [] }
  row = rng.sample(portal.slots(), rng.between(2, 4))
  portal.rows = [row]
  for slot in row {
    design = portal.component(slot).design
    for _ in 0..rng.below(4) {
      units_per_em = [design.font_size, 1000, 2048, 65_535][rng.below(4)]
      edges = [design.baseline, design.line_height - design.baseline].map(room => {
        i32(rng.between(0, (room + 1) * units_per_em / design.font_size))
      })

      glyph = InkBox { left: 0, bottom: -edges[1], right: 1, top: edges[0] }
      portal.lines.push(Line { slot, key: "{rng.below(4)}", units_per_em, glyphs: [glyph] })
    }
  }

  portal
}

// One of the other portals, where most components have a greatest height of a few lines, and some
// strings have more lines, which are copies or blank, anywhere in the order.
pub fn wrapped_portal(seed: u32) -> Portal {
  var rng = random.new(u64(seed) + 1)
  var portal = match rng.below(3) {
    0 => simple_portal(seed)
    1 => untidy_portal(seed)
    else => mixed_row(seed)
  }

  for edit part in portal.components {
    if rng.below(5) == 0 { continue }
    part.max_height = rng.between(1, 4) * (part.design.line_height + rng.below(3)) + rng.below(2)
  }

  for _ in 0..rng.below(portal.lines.size / 2 + 2) {
    var line = rng.choice(portal.lines) else break
    if rng.below(2) == 0 { line.glyphs = [] }
    portal.lines.insert(rng.below(portal.lines.size + 1), line)
  }

  portal
}

// One of the other portals, where most components have a step, and some more room to grow.
pub fn stepped_portal(seed: u32) -> Portal {
  var rng = random.new(u64(seed) + 2)
  var portal = match rng.below(3) {
    0 => simple_portal(seed)
    1 => mixed_row(seed)
    else => wrapped_portal(seed)
  }

  for edit part in portal.components {
    if rng.below(4) > 0 { part.step = rng.between(1, 8) }
    part.max_line_height += rng.below(6)
  }

  portal
}

fn any_component(edit rng: Rng, name: Str) -> Component {
  font_size = rng.between(3, 9)
  line_height = font_size + rng.below(4)
  Component {
    name,
    design: Setting { font_size, baseline: rng.between(0, line_height), line_height },
    min_font_size: rng.between(1, font_size),
    max_line_height: line_height + rng.below(7),
    max_width: if rng.below(3) == 0 { rng.between(8, 30) } else { none },
  }
}

// Some glyphs are spaces, and some lie wholly above or below the baseline.
fn any_glyph(edit rng: Rng, em: Int) -> InkBox {
  left = rng.between(-em / 2, 2 * em)
  bottom = rng.between(-em * 2 / 3, em / 2)
  (width, height) = if rng.below(5) == 0 { (0, 0) } else { (rng.below(em), rng.below(em)) }
  InkBox {
    left: i32(left),
    bottom: i32(bottom),
    right: i32(left + width),
    top: i32(bottom + height),
  }
}
