// Makes up a portal of twelve languages and 200 components, with every line already shaped.

import lineheights { Component, InkBox, Setting, Slot, UnitsPerEm }
import random { Rng }

pub const languages: List<Text> = [
  "en", "hi", "bn", "mr", "te", "ta", "gu", "ur", "kn", "or", "ml", "pa",
]

const component_count = 200
const kinds: List<Text> = ["tab", "button", "tooltip", "menu_item", "dialog_heading"]

// A string that every language translates. Its component is an index.
pub data Message { key: Text, component: Size }

// One language's slot for each component, and its lines for each message.
pub data Edition { slots: List<Slot>, units_per_em: UnitsPerEm, lines: List<ShapedLine> }
pub data ShapedLine { message: Size, glyphs: List<InkBox> }

pub data Portal {
  components: List<Component>,
  messages: List<Message>,
  editions: List<Edition>,
  rows: List<List<Slot>>,
}

pub fn Portal.new(strings: Size) -> Portal {
  var rng = random.new(1)
  components = List.filled_by(component_count, number => any_component(edit rng, number))
  messages = List.filled_by(strings, number => any_message(edit rng, number))
  editions = List.filled_by(languages.size, number => {
    units_per_em = if number % 2 == 0 { 2048 } else { 1000 }
    Edition {
      slots: components.map(component => Slot(languages[number], component.name)),
      units_per_em,
      lines: any_lines(edit rng, strings, units_per_em, if number == 0 { 500 } else { 3 }),
    }
  })

  Portal { components, messages, rows: shared_rows(editions), editions }
}

fn any_component(edit rng: Rng, number: Int) -> Component {
  font_size = [12, 14, 16, 16, 20, 24][rng.below(6)]
  Component {
    name: "{kinds[rng.below(kinds.size)]}_{number}",
    design: Setting {
      font_size,
      baseline: (font_size * 7).ceil_div(8),
      line_height: (font_size * 5).ceil_div(4),
    },
    min_font_size: font_size * 3 / 4,
    max_line_height: font_size * rng.between(6, 8) / 4,
    max_width: if number % 3 == 0 { font_size * rng.between(32, 50) } else { none },
  }
}

// Keys have 15 to 50 characters, and are in order. The first components get the most strings.
fn any_message(edit rng: Rng, number: Int) -> Message {
  var key = "portal.{number.zero_pad(7)}."
  for _ in 0..rng.below(36) { key.push_char(Char(u8(rng.between(97, 122)))) }
  Message { key, component: rng.below(1 + rng.below(component_count)) }
}

// One string in ten wraps. One line in `marked_one_in` has marks that the design would clip.
fn any_lines(edit rng: Rng, strings: Size, em: Int, marked_one_in: Int) -> List<ShapedLine> {
  var lines = List<ShapedLine>()
  for message in 0..strings {
    wraps = rng.below(10) == 0
    for _ in 0..(if wraps { rng.between(2, 5) } else { 1 }) {
      size = if wraps { rng.between(40, 90) } else { rng.between(3, 25) }
      var glyphs = List.filled_by(size, index => any_glyph(edit rng, index * em / 2, em))
      if rng.below(marked_one_in) == 0 {
        for _ in 0..1 + size / 10 { add_mark(edit glyphs[rng.below(size)], edit rng, em) }
      }

      lines.push(ShapedLine { message, glyphs })
    }
  }

  lines
}

fn any_glyph(edit rng: Rng, x: Int, em: Int) -> InkBox {
  left = i32(x)
  if rng.below(7) == 0 { return InkBox { left, bottom: 0, right: left, top: 0 } }
  InkBox {
    left,
    bottom: i32(-rng.below(em / 4)),
    right: i32(x + em * 9 / 20),
    top: i32(rng.between(em / 2, em * 4 / 5)),
  }
}

fn add_mark(edit glyph: InkBox, edit rng: Rng, em: Int) {
  if rng.below(2) == 0 {
    glyph.top = i32(rng.between(em * 19 / 20, em * 6 / 5))
  } else {
    glyph.bottom = i32(-rng.between(em * 2 / 5, em * 3 / 5))
  }
}

// Of every ten components, one shows all the languages side by side, and three or four are
// neighbors on a row in each language.
fn shared_rows(editions: [Edition]) -> List<List<Slot>> {
  var rows = List<List<Slot>>()
  for first in 0..component_count by 10 {
    rows.push(editions.map(edition => edition.slots[first + 1]))
    neighbors = 3 + first / 10 % 2
    for edition in editions { rows.push(edition.slots[first + 4..first + 4 + neighbors]) }
  }

  rows
}
