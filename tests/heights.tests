// Fits wrapped strings into a card that's three lines of 20 pixels tall.

import lineheights { Advice, Catalog, Component, InkBox, LongestString, Pixels, Setting, Slot }
import sim
import tasks

const design = Setting { font_size: 16, baseline: 15, line_height: 20 }
const hindi = Slot("hi", "card")
const tamil = Slot("ta", "card")

const plain = InkBox { left: 0, bottom: -200, right: 500, top: 750 }
const marked = InkBox { left: 0, bottom: -350, right: 500, top: 1000 }
const space = InkBox { left: 0, bottom: 0, right: 0, top: 0 }

fn card(max_height: Pixels?) -> Component {
  Component { name: "card", design, min_font_size: 14, max_line_height: 28, max_height }
}

fn cards(max_height: Pixels? = 60) -> Catalog { Catalog(["hi", "ta"], [card(max_height)]) }

// Adds a line for each glyph.
fn add(edit catalog: Catalog, slot: Slot, key: Str, glyphs: [InkBox]) {
  for glyph in glyphs { catalog.add_line(slot, key, 1000, [glyph]) }
}

fn advice_for(catalog: Catalog, slot: Slot) -> Advice {
  catalog.recommend().get(slot) else panic("every slot has advice")
}

fn longest(key: Str, lines: Size) -> LongestString { LongestString { key, lines } }

test "a card that's shorter than its design's line is rejected" {
  sim.allow_panics(1)
  expect tasks.isolated(() => card(19)) fails tasks.StopReport { .. }
  expect card(20).max_height == 20
}

test "a slot's longest string is given only if it has a greatest height and a string" {
  limit = each(true, false)
  var catalog = cards(if limit { 60 } else { none })
  add(edit catalog, tamil, "ok", [plain])
  add(edit catalog, tamil, "terms", [plain, space, marked])
  expect advice_for(catalog, tamil).longest == if limit { longest("terms", 3) } else { none }
  expect advice_for(catalog, hindi).longest is none
}

test "of equals, the longest string is the one that its own slot started first" {
  var catalog = cards()
  add(edit catalog, hindi, "early", [plain])
  add(edit catalog, tamil, "late", [space])
  add(edit catalog, tamil, "early", [plain, plain])
  add(edit catalog, tamil, "late", [plain])
  catalog.share_row([hindi, tamil])
  expect advice_for(catalog, tamil).longest == longest("late", 2)
  expect advice_for(catalog, hindi).longest == longest("early", 1)
}
