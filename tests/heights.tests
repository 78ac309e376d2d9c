// Fits wrapped strings into a card that's three lines of 20 pixels tall.

import lineheights { Catalog, Component, InkBox, LongestString, Overflows, Pixels, Setting, Slot }
import sim
import tasks
import ./helpers {
  add_lines, advice_for, card, culprits_of, design, fits, hindi, marked, needs, plain, tall, tamil,
  verdict_of,
}

const space = InkBox { left: 0, bottom: 0, right: 0, top: 0 }

fn card_of_height(max_height: Pixels?) -> Component {
  Component { ..card, max_line_height: 28, max_height }
}

fn cards(max_height: Pixels? = 60) -> Catalog {
  Catalog(["hi", "ta"], [card_of_height(max_height)])
}

fn longest(key: Str, lines: Size) -> LongestString { LongestString { key, lines } }

test "a card that's shorter than its design's line is rejected" {
  sim.allow_panics(1)
  expect tasks.isolated(() => card_of_height(19)) fails tasks.StopReport { .. }
  expect card_of_height(20).max_height == 20
}

test "a slot's longest string is given only if it has a greatest height and a string" {
  limit = each(true, false)
  var catalog = cards(if limit { 60 } else { none })
  add_lines(edit catalog, tamil, "ok", [plain])
  add_lines(edit catalog, tamil, "terms", [plain, space, marked])
  expect advice_for(catalog, tamil).longest == if limit { longest("terms", 3) } else { none }
  expect advice_for(catalog, hindi).longest is none
}

test "of equals, the longest string is the one that its own slot started first" {
  var catalog = cards()
  add_lines(edit catalog, hindi, "early", [plain])
  add_lines(edit catalog, tamil, "late", [space])
  add_lines(edit catalog, tamil, "early", [plain, plain])
  add_lines(edit catalog, tamil, "late", [plain])
  catalog.share_row([hindi, tamil])
  expect advice_for(catalog, tamil).longest == longest("late", 2)
  expect advice_for(catalog, hindi).longest == longest("early", 1)
}

test "each language's lines get as much room as its longest string leaves" {
  (max_height, verdict) =
    each((60, fits(14, 15, 20)), (65, fits(15, 15, 21)), (66, fits(16, 16, 22)))
  var catalog = cards(max_height)
  add_lines(edit catalog, hindi, "note", [marked; 2])
  add_lines(edit catalog, tamil, "note", [marked; 3])
  expect verdict_of(catalog, hindi) == fits(16, 16, 22)
  expect verdict_of(catalog, tamil) == verdict
  expect advice_for(catalog, hindi).longest == longest("note", 2)
  expect advice_for(catalog, tamil).longest == longest("note", 3)
  expect culprits_of(catalog, hindi) == ["hi note 1 1 0 0"]
  expect culprits_of(catalog, tamil) == ["ta note 1 1 0 0"]
}

test "a string can be given more lines after advice" {
  var catalog = Catalog(["hi"], [Component { ..card, max_height: 60 }])
  add_lines(edit catalog, hindi, "note", [plain])
  expect verdict_of(catalog, hindi) == fits(16, 15, 20)

  add_lines(edit catalog, hindi, "note", [marked])
  expect verdict_of(catalog, hindi) == fits(16, 16, 22)

  add_lines(edit catalog, hindi, "note", [plain])
  expect verdict_of(catalog, hindi) == fits(14, 15, 20)
  expect advice_for(catalog, hindi).longest == longest("note", 3)
  expect culprits_of(catalog, hindi) == ["hi note 1 1 0 0"]
}

fn with_terms(max_height: Pixels?) -> Catalog {
  var catalog = cards(max_height)
  add_lines(edit catalog, tamil, "ok", [plain])
  add_lines(edit catalog, tamil, "terms", [plain; 4])
  catalog
}

test "a string with too many lines says what height it needs" {
  catalog = with_terms(60)
  expect verdict_of(catalog, tamil) == needs(14, 7, 80)
  expect advice_for(catalog, tamil).longest == longest("terms", 4)
  expect culprits_of(catalog, tamil) == ["ta terms 0 0 0 20"]
  expect verdict_of(catalog, hindi) == fits(16, 15, 20)
  expect advice_for(catalog, hindi).longest is none
}

test "a string may be just as tall as the limit, and any height if there's none" {
  for advice in [advice_for(with_terms(80), tamil), advice_for(with_terms(none), tamil)] {
    expect advice.verdict == fits(16, 15, 20) and advice.culprits.is_empty()
  }

  expect advice_for(with_terms(none), tamil).longest is none
}

test "a string's lines count in any order and any font, blank or not" {
  var catalog = cards()
  add_lines(edit catalog, tamil, "terms", [plain])
  add_lines(edit catalog, tamil, "ok", [plain])
  catalog.add_line(tamil, "terms", 1000, [])
  add_lines(edit catalog, tamil, "terms", [space])
  catalog.add_line(tamil, "terms", 2000, [InkBox { left: 0, bottom: -400, right: 1000, top: 1500 }])
  expect advice_for(catalog, tamil) == advice_for(with_terms(60), tamil)
}

test "a string of nothing but blank lines takes room" {
  var catalog = cards()
  for _ in 0..4 { catalog.add_line(hindi, "gap", 1000, []) }
  expect verdict_of(catalog, hindi) == needs(0, 0, 80)
  expect culprits_of(catalog, hindi) == ["hi gap 0 0 0 20"]
  expect catalog.ink_bounds(hindi).is_empty()
}

test "one slot's long string can make its neighbor's text shrink" {
  (lines, verdict) = each((3, fits(15, 17, 20)), (2, fits(16, 18, 22)))
  var catalog = cards()
  catalog.share_row([hindi, tamil])
  add_lines(edit catalog, hindi, "title", [tall])
  add_lines(edit catalog, tamil, "note", List.filled(lines, plain))
  expect verdict_of(catalog, each(hindi, tamil)) == verdict
  expect culprits_of(catalog, each(hindi, tamil)) == ["hi title 3 0 0 0"]
}

const hindi_badge = Slot("hi", "badge")

// A card with a tall title, on a row with a badge that has no strings.
fn beside_badge(card_height: Pixels?, badge_height: Pixels) -> Catalog {
  badge = Component {
    name: "badge",
    design: Setting { font_size: 12, baseline: 14, line_height: 16 },
    min_font_size: 12,
    max_line_height: 30,
    max_height: badge_height,
  }

  var catalog = Catalog(["hi"], [card_of_height(card_height), badge])
  catalog.share_row([hindi, hindi_badge])
  add_lines(edit catalog, hindi, "title", [tall])
  catalog
}

test "a slot with no strings needs room for one line" {
  catalog = beside_badge(60, 16)
  expect verdict_of(catalog, hindi) == fits(14, 16, 20)
  expect verdict_of(catalog, hindi_badge) == fits(12, 16, 16)
}

test "only the slots that have a greatest height are told what height they need" {
  var catalog = beside_badge(none, 16)
  add_lines(edit catalog, hindi, "taller", [InkBox { ..tall, top: 1200 }])
  expect verdict_of(catalog, hindi) == needs(20, 7, none)
  expect verdict_of(catalog, hindi_badge) == needs(17, 0, 17)
}

test "any number of lines fit if they have no height" {
  flat = Component {
    ..card_of_height(60),
    design: Setting { ..design, baseline: 0, line_height: 0 },
    max_height: 0,
  }

  var catalog = Catalog(["hi"], [flat])
  add_lines(edit catalog, hindi, "gap", [space; 5])
  expect verdict_of(catalog, hindi) == fits(16, 0, 0)
  expect catalog.count_overflows(hindi, [flat.design])[0].tall_strings == 0
}

test "the height that's needed is exact even past 64 bits" {
  huge = Component {
    ..card_of_height(60),
    design: Setting { ..design, font_size: 65_535 },
    min_font_size: 65_535,
  }

  var catalog = Catalog(["hi"], [huge])
  glyph = InkBox { left: 0, bottom: i32.min_value(), right: 1, top: i32.max_value() }
  catalog.add_line(hindi, "huge", 1, [glyph])
  for _ in 1..70_000 { catalog.add_line(hindi, "huge", 1, []) }

  line_height = 65_535 * ((1 << 32) - 1)
  expect verdict_of(catalog, hindi) == needs(line_height, 65_535, i128(line_height) * 70_000)
}

test "height counts in a culprit's rank, and a string that's too tall ties by its first line" {
  var catalog = cards(78)
  catalog.add_line(tamil, "long", 1000, [])
  add_lines(edit catalog, tamil, "mark", [marked])
  add_lines(edit catalog, tamil, "both", [plain, marked, plain, plain])
  add_lines(edit catalog, tamil, "long", [plain; 3])
  expect verdict_of(catalog, tamil) == needs(19, 7, 80)
  expect culprits_of(catalog, tamil) == ["ta both 1 1 0 2", "ta long 0 0 0 2", "ta mark 1 1 0 0"]
  expect advice_for(catalog, tamil).longest == longest("long", 4)
}

test "a string that isn't too tall still ties by its first clipped line" {
  var catalog = cards(78)
  add_lines(edit catalog, tamil, "late", [space, plain])
  add_lines(edit catalog, tamil, "early", [marked])
  add_lines(edit catalog, tamil, "gap", [space; 4])
  add_lines(edit catalog, tamil, "late", [marked])
  expect culprits_of(catalog, tamil) == ["ta early 1 1 0 0", "ta gap 0 0 0 2", "ta late 1 1 0 0"]
}

test "a row that allows less room above doesn't make a string any less tall" {
  var catalog = beside_badge(60, 16)
  add_lines(edit catalog, hindi_badge, "new", [plain])
  add_lines(edit catalog, hindi, "terms", [plain; 4])
  expect culprits_of(catalog, hindi_badge)
    == ["hi terms 0 0 0 20", "hi title 4 0 0 0", "hi new 0 1 0 0"]
}

test "each candidate counts the strings that would be too tall" {
  (max_height, expected) = each((some(60), [0, 1, 3, 4]), (none, [0, 0, 0, 0]))
  var catalog = cards(max_height)
  for number, lines in [1, 2, 3, 3, 4] {
    add_lines(edit catalog, tamil, "string {number}", List.filled(lines, plain))
  }

  candidates = [
    Setting { font_size: 12, baseline: 11, line_height: 15 },
    design,
    Setting { ..design, line_height: 21 },
    Setting { ..design, line_height: 31 },
  ]

  expect catalog.count_overflows(tamil, candidates)
    == expected.map(tall_strings => Overflows { lines: 0, glyphs: 0, tall_strings })
}

test "a slot with no strings has none that are too tall" {
  counts = cards().count_overflows(hindi, [Setting { ..design, line_height: 61 }])
  expect counts == [Overflows { lines: 0, glyphs: 0, tall_strings: 0 }]
}
