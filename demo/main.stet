// Plans three components of a portal. The glyph boxes are drawn by hand in the shape of each word,
// where a real program would get them from its text shaper.

import lineheights { Advice, Catalog, Component, InkBox, Setting, Slot }

const languages: List<Text> = ["English", "Hindi", "Telugu"]
const units_per_em = 1000
const for_english = Setting { font_size: 16, baseline: 14, line_height: 19 }

const components: List<Component> = [
  Component { name: "button", design: for_english, min_font_size: 14, max_line_height: 28 },
  Component { name: "header", design: for_english, min_font_size: 14, max_line_height: 24 },
  Component { name: "badge", design: for_english, min_font_size: 15, max_line_height: 19 },
]

fn glyph(left: i32, bottom: i32, right: i32, top: i32) -> InkBox {
  InkBox { left, bottom, right, top }
}

// Each language has a word for "status".
fn add_words(edit catalog: Catalog, component: Str) {
  latin = [glyph(50, -10, 500, 724), glyph(600, -10, 2900, 650)]
  catalog.add_line(Slot("English", component), "Status", units_per_em, latin)

  // A vowel sign rises above the headline.
  devanagari = [glyph(0, 0, 1500, 622), glyph(420, 615, 860, 930)]
  catalog.add_line(Slot("Hindi", component), "स्थिति", units_per_em, devanagari)

  // A second consonant is stacked under the first.
  telugu = [glyph(40, 0, 1500, 780), glyph(100, -560, 700, -40)]
  catalog.add_line(Slot("Telugu", component), "స్థితి", units_per_em, telugu)
}

fn print_advice(slot: Slot, advice: Advice) {
  verdict = match advice.verdict {
    :fits(setting) =>
      "{setting.font_size}px text, baseline {setting.baseline}, line height {setting.line_height}"
    :needs(limits) => "can't fit without a line height of {limits.line_height}"
  }

  Console.print("{slot.component}, {slot.language}: {verdict}")
  for culprit in advice.culprits {
    excess = culprit.excess
    Console.print("  {culprit.key} needs {excess.above}px more above, {excess.below}px more below")
  }
}

fn main() {
  var catalog = Catalog(languages, components)
  for component in components { add_words(edit catalog, component.name) }

  // The header shows all the languages side by side.
  catalog.share_row(languages.map(language => Slot(language, "header")))

  for slot, advice in catalog.recommend() { print_advice(slot, advice) }
}
