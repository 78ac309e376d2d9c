// Fits wrapped strings into a card that's three lines of 20 pixels tall.

import lineheights {
  Advice, Catalog, Component, Excess, InkBox, Limits, LongestString, Overflows, Pixels, Setting,
  Slot, Verdict,
}
import sim
import tasks

const design = Setting { font_size: 16, baseline: 15, line_height: 20 }
const hindi = Slot("hi", "card")
const tamil = Slot("ta", "card")

const plain = InkBox { left: 0, bottom: -200, right: 500, top: 750 }
const marked = InkBox { left: 0, bottom: -350, right: 500, top: 1000 }
const tall = InkBox { left: 0, bottom: -200, right: 500, top: 1100 }
const space = InkBox { left: 0, bottom: 0, right: 0, top: 0 }

fn card(max_height: Pixels?) -> Component {
  Component { name: "card", design, min_font_size: 14, max_line_height: 28, max_height }
}

fn cards(max_height: Pixels? = 60) -> Catalog { Catalog(["hi", "ta"], [card(max_height)]) }

// Adds a line for each glyph.
fn add(edit catalog: Catalog, slot: Slot, key: Str, glyphs: [InkBox]) {
  for glyph in glyphs { catalog.add_line(slot, key, 1000, [glyph]) }
}

fn advice_for(catalog: Catalog, slot: Slot) -> Advice {
  catalog.recommend().get(slot) else panic("every slot has advice")
}

fn fits(font_size: Int, baseline: Int, line_height: Int) -> Verdict {
  :fits(Setting { font_size, baseline, line_height })
}

fn needs(line_height: Int, width: Int, height: i128?) -> Verdict {
  :needs(Limits { line_height, width, height })
}

// Returns each culprit's name, and its excess above, below, across and in height.
fn culprits_of(catalog: Catalog, slot: Slot) -> List<Text> {
  advice_for(catalog, slot).culprits.map(culprit => {
    Excess { above, below, width, height } = culprit.excess
    "{culprit.slot.language} {culprit.key} {above} {below} {width} {height}"
  })
}

fn longest(key: Str, lines: Size) -> LongestString { LongestString { key, lines } }

test "a card that's shorter than its design's line is rejected" {
  sim.allow_panics(1)
  expect tasks.isolated(() => card(19)) fails tasks.StopReport { .. }
  expect card(20).max_height == 20
}

test "a slot's longest string is given only if it has a greatest height and a string" {
  limit = each(true, false)
  var catalog = cards(if limit { 60 } else { none })
  add(edit catalog, tamil, "ok", [plain])
  add(edit catalog, tamil, "terms", [plain, space, marked])
  expect advice_for(catalog, tamil).longest == if limit { longest("terms", 3) } else { none }
  expect advice_for(catalog, hindi).longest is none
}

test "of equals, the longest string is the one that its own slot started first" {
  var catalog = cards()
  add(edit catalog, hindi, "early", [plain])
  add(edit catalog, tamil, "late", [space])
  add(edit catalog, tamil, "early", [plain, plain])
  add(edit catalog, tamil, "late", [plain])
  catalog.share_row([hindi, tamil])
  expect advice_for(catalog, tamil).longest == longest("late", 2)
  expect advice_for(catalog, hindi).longest == longest("early", 1)
}

test "each language's lines get as much room as its longest string leaves" {
  (max_height, verdict) =
    each((60, fits(14, 15, 20)), (65, fits(15, 15, 21)), (66, fits(16, 16, 22)))
  var catalog = cards(max_height)
  add(edit catalog, hindi, "note", [marked; 2])
  add(edit catalog, tamil, "note", [marked; 3])
  expect advice_for(catalog, hindi).verdict == fits(16, 16, 22)
  expect advice_for(catalog, tamil).verdict == verdict
  expect advice_for(catalog, hindi).longest == longest("note", 2)
  expect advice_for(catalog, tamil).longest == longest("note", 3)
  expect culprits_of(catalog, hindi) == ["hi note 1 1 0 0"]
  expect culprits_of(catalog, tamil) == ["ta note 1 1 0 0"]
}

fn with_terms(max_height: Pixels?) -> Catalog {
  var catalog = cards(max_height)
  add(edit catalog, tamil, "ok", [plain])
  add(edit catalog, tamil, "terms", [plain; 4])
  catalog
}

test "a string with too many lines says what height it needs" {
  catalog = with_terms(60)
  expect advice_for(catalog, tamil).verdict == needs(14, 7, 80)
  expect advice_for(catalog, tamil).longest == longest("terms", 4)
  expect culprits_of(catalog, tamil) == ["ta terms 0 0 0 20"]
  expect advice_for(catalog, hindi).verdict == fits(16, 15, 20)
  expect advice_for(catalog, hindi).longest is none
}

test "a string may be just as tall as the limit, and any height if there's none" {
  for advice in [advice_for(with_terms(80), tamil), advice_for(with_terms(none), tamil)] {
    expect advice.verdict == fits(16, 15, 20) and advice.culprits.is_empty()
  }

  expect advice_for(with_terms(none), tamil).longest is none
}

test "a string's lines count in any order and any font, blank or not" {
  var catalog = cards()
  add(edit catalog, tamil, "terms", [plain])
  add(edit catalog, tamil, "ok", [plain])
  catalog.add_line(tamil, "terms", 1000, [])
  add(edit catalog, tamil, "terms", [space])
  catalog.add_line(tamil, "terms", 2000, [InkBox { left: 0, bottom: -400, right: 1000, top: 1500 }])
  expect advice_for(catalog, tamil) == advice_for(with_terms(60), tamil)
}

test "a string of nothing but blank lines takes room" {
  var catalog = cards()
  for _ in 0..4 { catalog.add_line(hindi, "gap", 1000, []) }
  expect advice_for(catalog, hindi).verdict == needs(0, 0, 80)
  expect culprits_of(catalog, hindi) == ["hi gap 0 0 0 20"]
  expect catalog.ink_bounds(hindi).is_empty()
}

test "one slot's long string can make its neighbor's text shrink" {
  (lines, verdict) = each((3, fits(15, 17, 20)), (2, fits(16, 18, 22)))
  var catalog = cards()
  catalog.share_row([hindi, tamil])
  add(edit catalog, hindi, "title", [tall])
  add(edit catalog, tamil, "note", List.filled(lines, plain))
  expect advice_for(catalog, each(hindi, tamil)).verdict == verdict
  expect culprits_of(catalog, each(hindi, tamil)) == ["hi title 3 0 0 0"]
}

const hindi_badge = Slot("hi", "badge")

// A card with a tall title, on a row with a badge that has no strings.
fn beside_badge(card_height: Pixels?, badge_height: Pixels) -> Catalog {
  badge = Component {
    name: "badge",
    design: Setting { font_size: 12, baseline: 14, line_height: 16 },
    min_font_size: 12,
    max_line_height: 30,
    max_height: badge_height,
  }

  var catalog = Catalog(["hi"], [card(card_height), badge])
  catalog.share_row([hindi, hindi_badge])
  add(edit catalog, hindi, "title", [tall])
  catalog
}

test "a slot with no strings needs room for one line" {
  catalog = beside_badge(60, 16)
  expect advice_for(catalog, hindi).verdict == fits(14, 16, 20)
  expect advice_for(catalog, hindi_badge).verdict == fits(12, 16, 16)
}

test "only the slots that have a greatest height are told what height they need" {
  var catalog = beside_badge(none, 16)
  add(edit catalog, hindi, "taller", [InkBox { ..tall, top: 1200 }])
  expect advice_for(catalog, hindi).verdict == needs(20, 7, none)
  expect advice_for(catalog, hindi_badge).verdict == needs(17, 0, 17)
}

test "any number of lines fit if they have no height" {
  flat = Component {
    ..card(60),
    design: Setting { ..design, baseline: 0, line_height: 0 },
    max_height: 0,
  }

  var catalog = Catalog(["hi"], [flat])
  add(edit catalog, hindi, "gap", [space; 5])
  expect advice_for(catalog, hindi).verdict == fits(16, 0, 0)
  expect catalog.count_overflows(hindi, [flat.design])[0].tall_strings == 0
}

test "the height that's needed is exact even past 64 bits" {
  huge = Component {
    ..card(60),
    design: Setting { ..design, font_size: 65_535 },
    min_font_size: 65_535,
  }

  var catalog = Catalog(["hi"], [huge])
  glyph = InkBox { left: 0, bottom: i32.min_value(), right: 1, top: i32.max_value() }
  catalog.add_line(hindi, "huge", 1, [glyph])
  for _ in 1..70_000 { catalog.add_line(hindi, "huge", 1, []) }

  line_height = 65_535 * ((1 << 32) - 1)
  expect advice_for(catalog, hindi).verdict
    == needs(line_height, 65_535, i128(line_height) * 70_000)
}

test "height counts in a culprit's rank, and a string that's too tall ties by its first line" {
  var catalog = cards(78)
  catalog.add_line(tamil, "long", 1000, [])
  add(edit catalog, tamil, "mark", [marked])
  add(edit catalog, tamil, "both", [plain, marked, plain, plain])
  add(edit catalog, tamil, "long", [plain; 3])
  expect advice_for(catalog, tamil).verdict == needs(19, 7, 80)
  expect culprits_of(catalog, tamil) == ["ta both 1 1 0 2", "ta long 0 0 0 2", "ta mark 1 1 0 0"]
  expect advice_for(catalog, tamil).longest == longest("long", 4)
}

test "a string that isn't too tall still ties by its first clipped line" {
  var catalog = cards(78)
  add(edit catalog, tamil, "late", [space, plain])
  add(edit catalog, tamil, "early", [marked])
  add(edit catalog, tamil, "gap", [space; 4])
  add(edit catalog, tamil, "late", [marked])
  expect culprits_of(catalog, tamil) == ["ta early 1 1 0 0", "ta gap 0 0 0 2", "ta late 1 1 0 0"]
}

test "a row that allows less room above doesn't make a string any less tall" {
  var catalog = beside_badge(60, 16)
  add(edit catalog, hindi_badge, "new", [plain])
  add(edit catalog, hindi, "terms", [plain; 4])
  expect culprits_of(catalog, hindi_badge)
    == ["hi terms 0 0 0 20", "hi title 4 0 0 0", "hi new 0 1 0 0"]
}

test "each candidate counts the strings that would be too tall" {
  (max_height, expected) = each((some(60), [0, 1, 3, 4]), (none, [0, 0, 0, 0]))
  var catalog = cards(max_height)
  for number, lines in [1, 2, 3, 3, 4] {
    add(edit catalog, tamil, "string {number}", List.filled(lines, plain))
  }

  candidates = [
    Setting { font_size: 12, baseline: 11, line_height: 15 },
    design,
    Setting { ..design, line_height: 21 },
    Setting { ..design, line_height: 31 },
  ]

  expect catalog.count_overflows(tamil, candidates)
    == expected.map(tall_strings => Overflows { lines: 0, glyphs: 0, tall_strings })
}

test "a slot with no strings has none that are too tall" {
  counts = cards().count_overflows(hindi, [Setting { ..design, line_height: 61 }])
  expect counts == [Overflows { lines: 0, glyphs: 0, tall_strings: 0 }]
}
