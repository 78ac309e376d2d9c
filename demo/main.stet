// Plans four components of a portal. The glyph boxes are drawn by hand in the shape of each word,
// where a real program would get them from its text shaper.

import lineheights { Advice, Catalog, Component, InkBox, Setting, Slot }

const languages: List<Text> = ["English", "Hindi", "Telugu"]
const units_per_em = 1000
const for_english = Setting { font_size: 16, baseline: 14, line_height: 19 }

const components: List<Component> = [
  Component { name: "button", design: for_english, min_font_size: 14, max_line_height: 28 },
  Component { name: "header", design: for_english, min_font_size: 14, max_line_height: 24 },
  Component { name: "badge", design: for_english, min_font_size: 15, max_line_height: 19 },
]

// It has room for three of the design's lines.
const card = Component {
  name: "card",
  design: for_english,
  min_font_size: 14,
  max_line_height: 28,
  max_height: 57,
}

fn glyph(left: i32, bottom: i32, right: i32, top: i32) -> InkBox {
  InkBox { left, bottom, right, top }
}

// Each language has a word for "status".
fn add_words(edit catalog: Catalog, component: Str) {
  latin = [glyph(50, -10, 500, 724), glyph(600, -10, 2900, 650)]
  catalog.add_line(Slot("English", component), "Status", units_per_em, latin)

  // A vowel sign rises above the headline.
  devanagari = [glyph(0, 0, 1500, 622), glyph(420, 615, 860, 930)]
  catalog.add_line(Slot("Hindi", component), "स्थिति", units_per_em, devanagari)

  // A second consonant is stacked under the first.
  telugu = [glyph(40, 0, 1500, 780), glyph(100, -560, 700, -40)]
  catalog.add_line(Slot("Telugu", component), "స్థితి", units_per_em, telugu)
}

// The card's note wraps differently in each language. All its lines go under one key.
fn add_note(edit catalog: Catalog) {
  lines = [
    ("English", 3, glyph(50, -210, 9000, 724)),
    ("Hindi", 4, glyph(0, -250, 9000, 860)),
    ("Telugu", 2, glyph(40, -560, 9000, 780)),
  ]

  for (language, count, ink) in lines {
    for _ in 0..count {
      catalog.add_line(Slot(language, "card"), "note", units_per_em, [ink])
    }
  }
}

fn print_advice(slot: Slot, advice: Advice) {
  verdict = match advice.verdict {
    :fits(setting) =>
      "{setting.font_size}px text, baseline {setting.baseline}, line height {setting.line_height}"
    :needs(limits) if limits.height is some(height) =>
      "can't fit without a line height of {limits.line_height} and a height of {height}"
    :needs(limits) => "can't fit without a line height of {limits.line_height}"
  }

  Console.print("{slot.component}, {slot.language}: {verdict}")
  if advice.longest is some(longest) {
    Console.print("  its longest string is {longest.key}, with {longest.lines} lines")
  }

  for culprit in advice.culprits {
    excess = culprit.excess
    var lacks = "{excess.above}px more above, {excess.below}px more below"
    if excess.height > 0 { lacks.add(", {excess.height}px more height") }
    Console.print("  {culprit.key} needs {lacks}")
  }
}

fn main() {
  var catalog = Catalog(languages, components + [card])
  for component in components { add_words(edit catalog, component.name) }
  add_note(edit catalog)

  // The header shows all the languages side by side.
  catalog.share_row(languages.map(language => Slot(language, "header")))

  for slot, advice in catalog.recommend() { print_advice(slot, advice) }
}
