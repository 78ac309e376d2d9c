import ./tests/helpers { advice_for, card, culprits_of, fits, marked, needs, plain, verdict_of }

const design = Setting { font_size: 16, baseline: 14, line_height: 20 }

const button = Component {
  name: "button",
  design,
  min_font_size: 12,
  max_line_height: 24,
  max_width: 160,
}

const label = Component { name: "label", design, min_font_size: 16, max_line_height: 40 }
const english = Slot("en", "button")
const hindi = Slot("hi", "button")
const telugu = Slot("te", "button")

fn portal() -> Catalog { Catalog(["en", "hi", "te"], [button, label]) }

fn glyph(bottom: i32, top: i32) -> InkBox { InkBox { left: 0, bottom, right: 500, top } }

expect ink_bounds([glyph(0, 640), glyph(-280, -30)]) == glyph(-280, 640)

test "a slot's bounds cover all its lines, in each font's own units" {
  var catalog = portal()
  catalog.add_line(hindi, "save", 1000, [glyph(0, 640), glyph(640, 950)])
  catalog.add_line(hindi, "save", 1000, [glyph(-280, 0)])
  catalog.add_line(hindi, "save", 2048, [glyph(-20, 1460)])
  catalog.add_line(english, "save", 2048, [])
  expect catalog.ink_bounds(hindi).keys() == [1000, 2048]
  expect catalog.ink_bounds(hindi).values() == [glyph(-280, 950), glyph(-20, 1460)]
  expect catalog.ink_bounds(english).is_empty()
}

test "overflows are counted by line and by glyph, across fonts" {
  var catalog = portal()
  catalog.add_line(hindi, "save", 1000, [glyph(0, 876), glyph(-376, 0), glyph(-375, 875)])
  catalog.add_line(hindi, "save", 2048, [glyph(0, 1792)])
  catalog.add_line(hindi, "save", 2048, [glyph(0, 1793)])
  lowered = Setting { ..design, baseline: 15 }
  taller = Setting { ..lowered, line_height: 22 }
  counts = catalog.count_overflows(hindi, [design, lowered, taller])
  expect counts.map(count => (count.lines, count.glyphs)) == [(2, 3), (1, 2), (0, 0)]
  expect catalog.count_overflows(telugu, [design]) == [Overflows { lines: 0, glyphs: 0 }]
}

test "a misspelled slot is refused" {
  var catalog = portal()
  slot = each(Slot("hin", "button"), Slot("hi", "buton"))
  expect catalog.add_line(slot, "save", 1000, [glyph(0, 700)]) fails UnknownSlot { .. }
  expect catalog.ink_bounds(slot) fails UnknownSlot { .. }
  expect catalog.count_overflows(slot, [design]) fails UnknownSlot { .. }
}

test "a name that's listed twice is refused" {
  expect Catalog(["hi", "hi"], [button]) fails DuplicateSlot {
    slot: Slot { language: "hi", component: "button" },
  }

  expect Catalog(["hi"], [button, label, button]) fails DuplicateSlot {
    slot: Slot { language: "hi", component: "button" },
  }
}

test "a name that's listed twice is accepted if it makes no slot" {
  var catalog = each(Catalog(["hi", "hi"], []), Catalog([], [card, card]))
  expect catalog.recommend().is_empty()
  expect catalog.add_line(Slot("hi", "card"), "note", 1000, [plain]) fails UnknownSlot { .. }
}

test "a refusal names the slot" {
  expect portal().ink_bounds(Slot("hi", "buton")) fails UnknownSlot {
    slot: Slot { language: "hi", component: "buton" },
  }

  expect UnknownSlot { slot: hindi }.text() == "the catalog has no button in hi"
  expect DuplicateSlot { slot: hindi }.text() == "button in hi is listed twice"
}

test "languages can come from a list that's made at run time" {
  languages: List<Text> = ["en", "hi"]
  expect Catalog(languages, [button]).ink_bounds(hindi).is_empty()
}

test "every slot gets a setting, and one with no ink keeps its design" {
  verdicts = portal().recommend().map((_, answer) => answer.verdict)
  expect verdicts == List.filled(6, Verdict.fits(design))
  expect Catalog([], [button]).recommend().is_empty()
}

test "each language gets its own spacing until it shares a row" {
  var catalog = portal()
  catalog.add_line(english, "save", 2048, [glyph(-430, 1500)])
  catalog.add_line(hindi, "save", 1000, [glyph(-300, 1100)])
  expect verdict_of(catalog, english) == fits(16, 14, 20)
  expect verdict_of(catalog, hindi) == fits(16, 18, 23)

  catalog.share_row([english, hindi])
  expect verdict_of(catalog, english) == fits(16, 18, 22)
  expect verdict_of(catalog, hindi) == fits(16, 18, 23)
}

test "rows that overlap have one baseline, even across components" {
  var catalog = portal()
  catalog.share_row([hindi, english])
  catalog.share_row([Slot("te", "label"), english])
  catalog.add_line(hindi, "save", 1000, [glyph(0, 1100)])
  expect verdict_of(catalog, Slot("te", "label")) == fits(16, 18, 20)
  expect verdict_of(catalog, telugu) == fits(16, 14, 20)
}

test "a row with a misspelled slot joins nothing" {
  var catalog = portal()
  catalog.add_line(hindi, "save", 1000, [glyph(0, 1100)])
  expect catalog.share_row([hindi, english, Slot("xx", "button")]) fails UnknownSlot {
    slot: Slot { language: "xx", component: "button" },
  }

  catalog.share_row([])
  expect verdict_of(catalog, english) == fits(16, 14, 20)
}

test "a row that can't fit says what it needs, and leaves other rows alone" {
  var catalog = portal()
  catalog.add_line(hindi, "save", 1000, [glyph(0, 1200)])
  catalog.add_line(telugu, "save", 1000, [glyph(-900, 700)])
  catalog.share_row([hindi, telugu])
  expect verdict_of(catalog, hindi) == needs(15, 6)
  expect verdict_of(catalog, telugu) == needs(26, 6)
  expect verdict_of(catalog, english) == fits(16, 14, 20)
}

test "the strings that the design clips are named, worst first" {
  var catalog = portal()
  catalog.add_line(hindi, "touching", 1000, [glyph(-375, 875)])
  catalog.add_line(hindi, "tall", 1000, [glyph(0, 876)])
  catalog.add_line(hindi, "deep", 1000, [glyph(-560, 0)])
  catalog.add_line(hindi, "wide", 1000, [InkBox { left: -100, bottom: 0, right: 10_000, top: 9 }])
  catalog.add_line(hindi, "tied", 1000, [glyph(0, 876)])
  expect culprits_of(catalog, hindi)
    == ["hi deep 0 3 0 0", "hi wide 0 0 2 0", "hi tall 1 0 0 0", "hi tied 1 0 0 0"]
  expect culprits_of(catalog, english).is_empty()
}

test "culprits that tie go by the catalog's order, and not the order of the calls" {
  slots = [Slot("hi", "badge"), Slot("ta", "badge"), Slot("hi", "card"), Slot("ta", "card")]
  var catalog = Catalog(["ta", "hi"], [card, Component { ..card, name: "badge" }])
  for slot in slots { catalog.add_line(slot, "note", 1000, [marked]) }
  catalog.share_row(slots + [slots[0]])

  excess = Excess { above: 1, below: 1, width: 0, height: 0 }
  expected = slots.reversed().map(slot => Culprit { slot, key: "note", excess })
  for slot in slots {
    expect verdict_of(catalog, slot) == fits(16, 16, 22)
    expect advice_for(catalog, slot).culprits.value == expected
  }
}

test "a slot is told which of its neighbors' strings moved it" {
  var catalog = portal()
  catalog.add_line(hindi, "tall", 1000, [glyph(0, 1100)])
  catalog.share_row([english, hindi])
  expect culprits_of(catalog, english) == ["hi tall 4 0 0 0"]
}

test "a string that its own design clips is still named beside a smaller component" {
  heading = Component {
    ..label,
    name: "heading",
    design: Setting { font_size: 24, baseline: 21, line_height: 30 },
  }

  title = Slot("te", "heading")
  var catalog = Catalog(["te"], [heading, button])
  catalog.add_line(title, "plain", 1000, [glyph(0, 875)])
  catalog.add_line(title, "stacked", 1000, [glyph(-600, 550)])
  expect culprits_of(catalog, title) == ["te stacked 0 6 0 0"]

  // The plain string is named now too, since it's taller than the button's whole line.
  catalog.share_row([title, telugu])
  expect verdict_of(catalog, title) == fits(24, 21, 36)
  expect culprits_of(catalog, title) == ["te stacked 0 6 0 0", "te plain 1 0 0 0"]
}

test "a string that wraps is named once" {
  var catalog = portal()
  catalog.add_line(telugu, "terms", 1000, [glyph(0, 1000)])
  catalog.add_line(telugu, "terms", 1000, [glyph(-560, 0)])
  expect culprits_of(catalog, telugu) == ["te terms 2 3 0 0"]
}

test "a glyph as large as the coordinates allow is named, and gets no setting" {
  (low, high) = (i32.min_value(), i32.max_value())
  var catalog = portal()
  catalog.add_line(hindi, "huge", 1, [InkBox { left: low, bottom: low, right: high, top: high }])
  pixels = 12 * ((1 << 32) - 1)
  expect verdict_of(catalog, hindi) == needs(pixels, pixels)
  expect culprits_of(catalog, hindi) == ["hi huge 34359738338 34359738362 68719476560 0"]
}

test "a mark counts wherever it is in a line, however long" {
  size = each(101, 513, 4097, 70_000)
  var glyphs = List.filled(size, glyph(0, 700)), catalog = portal()
  glyphs[each(0, size / 2, size - 1)] = glyph(-300, 1100)
  catalog.add_line(hindi, "terms", 1000, glyphs)
  expect catalog.ink_bounds(hindi).values() == [glyph(-300, 1100)]
  expect catalog.count_overflows(hindi, [design]) == [Overflows { lines: 1, glyphs: 1 }]
  expect verdict_of(catalog, hindi) == fits(16, 18, 23)
  expect culprits_of(catalog, hindi) == ["hi terms 4 0 0 0"]
}

const hindi_heading = Slot("hi", "heading")
const hindi_badge = Slot("hi", "badge")

// A large heading and a small badge, neither of which may shrink.
fn masthead(badge_limit: Pixels = 30) -> Catalog {
  heading = Component {
    name: "heading",
    design: Setting { font_size: 24, baseline: 21, line_height: 30 },
    min_font_size: 24,
    max_line_height: 40,
  }

  badge = Component {
    name: "badge",
    design: Setting { font_size: 12, baseline: 14, line_height: 22 },
    min_font_size: 12,
    max_line_height: badge_limit,
  }

  Catalog(["hi", "te"], [heading, badge])
}

// The two share a row in Hindi, and each has an ordinary string. The badge allows a baseline of 19.
fn heading_beside_badge(badge_limit: Pixels = 30) -> Catalog {
  var catalog = masthead(badge_limit)
  catalog.share_row([hindi_heading, hindi_badge])
  catalog.add_line(hindi_heading, "plain", 1000, [glyph(-200, 750)])
  catalog.add_line(hindi_badge, "new", 1000, [glyph(-200, 750)])
  catalog
}

test "a heading that only uses a badge's spare room isn't named" {
  catalog = heading_beside_badge()
  expect verdict_of(catalog, hindi_heading) == fits(24, 18, 30)
  expect verdict_of(catalog, hindi_badge) == fits(12, 18, 22)
  expect culprits_of(catalog, each(hindi_heading, hindi_badge)).is_empty()
}

test "only the string that makes a badge grow is named, by as much as it grows" {
  var catalog = heading_beside_badge()
  catalog.add_line(hindi_heading, "tall", 1000, [glyph(-200, 850)])
  expect verdict_of(catalog, hindi_heading) == fits(24, 21, 30)
  expect verdict_of(catalog, hindi_badge) == fits(12, 21, 24)
  expect culprits_of(catalog, each(hindi_heading, hindi_badge)) == ["hi tall 2 0 0 0"]
}

test "a string may use all that its row allows" {
  var catalog = heading_beside_badge()
  catalog.add_line(hindi_heading, "edge", 1000, [glyph(-200, 791)])
  expect verdict_of(catalog, hindi_heading) == fits(24, 19, 30)
  expect verdict_of(catalog, hindi_badge) == fits(12, 19, 22)
  expect culprits_of(catalog, hindi_heading).is_empty()
}

test "a string that passes what its row allows by one font unit is named" {
  var catalog = heading_beside_badge()
  catalog.add_line(hindi_heading, "edge", 1000, [glyph(-200, 792)])
  expect verdict_of(catalog, hindi_heading) == fits(24, 20, 30)
  expect verdict_of(catalog, hindi_badge) == fits(12, 20, 23)
  expect culprits_of(catalog, hindi_heading) == ["hi edge 1 0 0 0"]
}

test "a row that can't fit names only the string that takes the room" {
  var catalog = heading_beside_badge(badge_limit: 23)
  catalog.add_line(hindi_heading, "tall", 1000, [glyph(-200, 850)])
  expect verdict_of(catalog, hindi_heading) == needs(26, 12)
  expect verdict_of(catalog, hindi_badge) == needs(24, 6)
  expect culprits_of(catalog, hindi_heading) == ["hi tall 2 0 0 0"]
}

test "an ordinary string is named beside a badge with no room to spare" {
  var catalog = heading_beside_badge()
  catalog.add_line(hindi_badge, "deep", 1000, [glyph(-800, 750)])
  expect verdict_of(catalog, hindi_heading) == fits(24, 18, 30)
  expect verdict_of(catalog, hindi_badge) == fits(12, 18, 28)
  expect culprits_of(catalog, hindi_heading) == ["hi plain 4 0 0 0", "hi deep 0 2 0 0"]
}

test "a badge with no strings doesn't take a heading's room" {
  var catalog = masthead()
  catalog.share_row([hindi_heading, hindi_badge])
  catalog.add_line(hindi_heading, "plain", 1000, [glyph(-200, 750)])
  catalog.add_line(hindi_heading, "tall", 1000, [glyph(-200, 850)])
  catalog.add_line(hindi_heading, "stack", 1000, [glyph(-450, 950)])
  expect verdict_of(catalog, hindi_heading) == fits(24, 23, 34)
  expect verdict_of(catalog, hindi_badge) == fits(12, 23, 23)
  expect culprits_of(catalog, hindi_heading) == ["hi stack 2 2 0 0"]
}

test "a string that its own design clips is named even if its row has room for it" {
  var catalog = heading_beside_badge()
  catalog.add_line(hindi_badge, "high", 1000, [glyph(-200, 1300)])
  expect verdict_of(catalog, hindi_heading) == fits(24, 18, 30)
  expect verdict_of(catalog, hindi_badge) == fits(12, 18, 22)
  expect culprits_of(catalog, hindi_heading) == ["hi high 2 0 0 0"]
}

test "a descender isn't named when a taller script lowers the baseline" {
  telugu_heading = Slot("te", "heading")
  var catalog = masthead()
  catalog.share_row([hindi_heading, telugu_heading])
  catalog.add_line(hindi_heading, "mark", 1000, [glyph(-200, 1000)])
  catalog.add_line(telugu_heading, "low", 1000, [glyph(-375, 750)])
  expect verdict_of(catalog, hindi_heading) == fits(24, 24, 30)
  expect verdict_of(catalog, telugu_heading) == fits(24, 24, 33)
  expect culprits_of(catalog, telugu_heading) == ["hi mark 3 0 0 0"]
}
