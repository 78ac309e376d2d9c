const design = Setting { font_size: 16, baseline: 14, line_height: 20 }

const button = Component {
  name: "button",
  design,
  min_font_size: 12,
  max_line_height: 24,
  max_width: 160,
}

const label = Component { name: "label", design, min_font_size: 16, max_line_height: 40 }
const english = Slot("en", "button")
const hindi = Slot("hi", "button")
const telugu = Slot("te", "button")

fn portal() -> Catalog { Catalog(["en", "hi", "te"], [button, label]) }

fn glyph(bottom: i32, top: i32) -> InkBox { InkBox { left: 0, bottom, right: 500, top } }

test "a slot's bounds cover all its lines, in each font's own units" {
  var catalog = portal()
  catalog.add_line(hindi, 1000, [glyph(0, 640), glyph(640, 950)])
  catalog.add_line(hindi, 1000, [glyph(-280, 0)])
  catalog.add_line(hindi, 2048, [glyph(-20, 1460)])
  catalog.add_line(english, 2048, [])
  expect catalog.ink_bounds(hindi).keys() == [1000, 2048]
  expect catalog.ink_bounds(hindi).values() == [glyph(-280, 950), glyph(-20, 1460)]
  expect catalog.ink_bounds(english).is_empty()
}

test "overflows are counted by line and by glyph, across fonts" {
  var catalog = portal()
  catalog.add_line(hindi, 1000, [glyph(0, 876), glyph(-376, 0), glyph(-375, 875)])
  catalog.add_line(hindi, 2048, [glyph(0, 1792)])
  catalog.add_line(hindi, 2048, [glyph(0, 1793)])
  lowered = Setting { ..design, baseline: 15 }
  taller = Setting { ..lowered, line_height: 22 }
  counts = catalog.count_overflows(hindi, [design, lowered, taller])
  expect counts.map(count => (count.lines, count.glyphs)) == [(2, 3), (1, 2), (0, 0)]
  expect catalog.count_overflows(telugu, [design]) == [Overflows { lines: 0, glyphs: 0 }]
}

test "a misspelled slot is refused" {
  var catalog = portal()
  slot = each(Slot("hin", "button"), Slot("hi", "buton"))
  expect catalog.add_line(slot, 1000, [glyph(0, 700)]) fails UnknownSlot { .. }
  expect catalog.ink_bounds(slot) fails UnknownSlot { .. }
  expect catalog.count_overflows(slot, [design]) fails UnknownSlot { .. }
}

test "a name that's listed twice is refused" {
  expect Catalog(["hi", "hi"], [button]) fails DuplicateSlot { .. }
  expect Catalog(["hi"], [button, label, button]) fails DuplicateSlot { .. }
}

test "languages can come from a list that's made at run time" {
  languages: List<Text> = ["en", "hi"]
  expect Catalog(languages, [button]).ink_bounds(hindi).is_empty()
}
