// Rounds a card's grown lines up to a spacing scale of 4 pixels.

import lineheights { Catalog, Component, InkBox, Overflows, Setting, Slot, Verdict }
import sim
import tasks
import ./helpers {
  add_lines, card, counts_of, culprits_of, design, fits, hindi, marked, needs, plain, tall, tamil,
  verdict_of,
}

const stepped_card = Component { ..card, step: 4 }
const english = Slot("en", "card")

const deep = InkBox { left: 0, bottom: -350, right: 500, top: 750 }

fn card_with_step(step: Int) -> Component { Component { ..card, step } }

// English has a plain line, Hindi has one string with a line for each glyph, and Tamil has nothing.
fn with_wrapped_note(component: Component, glyphs: [InkBox]) -> Catalog {
  var catalog = Catalog(["en", "hi", "ta"], [component])
  catalog.add_line(english, "note", 1000, [plain])
  add_lines(edit catalog, hindi, "note", glyphs)
  catalog
}

fn hindi_verdict(component: Component, glyphs: [InkBox]) -> Verdict {
  verdict_of(with_wrapped_note(component, glyphs), hindi)
}

test "a step is from 1 to 65,535 pixels" {
  sim.allow_panics(1)
  step = each(-4, 0, 65_536)
  expect tasks.isolated(() => card_with_step(step)) fails tasks.StopReport { .. }
  expect hindi_verdict(card_with_step(65_535), [plain]) == fits(16, 15, 20)
}

test "a grown line is rounded up, and the same string is named" {
  (component, line_height) = each((stepped_card, 24), (card, 22))
  catalog = with_wrapped_note(component, [marked])
  expect verdict_of(catalog, english) == fits(16, 15, 20)
  expect verdict_of(catalog, hindi) == fits(16, 16, line_height)
  expect culprits_of(catalog, hindi) == ["hi note 1 1 0 0"]
}

test "multiples are counted from zero, and a height that's already one stays" {
  (step, line_height) = each((1, 22), (2, 22), (11, 22), (3, 24), (5, 25))
  expect hindi_verdict(card_with_step(step), [marked]) == fits(16, 16, line_height)
}

test "a line that keeps its design's height is left alone, even if its baseline moves" {
  catalog = with_wrapped_note(
    Component { ..stepped_card, design: Setting { ..design, line_height: 19 } },
    [deep],
  )
  expect verdict_of(catalog, each(english, tamil)) == fits(16, 15, 19)
  expect verdict_of(catalog, hindi) == fits(16, 13, 19)
  expect culprits_of(catalog, hindi) == ["hi note 0 2 0 0"]
}

test "each slot of a row goes by its own step" {
  (step, line_height) = each((none, 21), (some(5), 25))
  badge = Component {
    name: "badge",
    design: Setting { font_size: 12, baseline: 14, line_height: 16 },
    min_font_size: 12,
    max_line_height: 30,
    step,
  }

  hindi_badge = Slot("hi", "badge")
  var catalog = Catalog(["hi"], [stepped_card, badge])
  catalog.share_row([hindi, hindi_badge])
  catalog.add_line(hindi, "title", 1000, [tall])
  catalog.add_line(hindi_badge, "new", 1000, [plain])
  expect verdict_of(catalog, hindi) == fits(16, 18, 24)
  expect verdict_of(catalog, hindi_badge) == fits(12, 18, line_height)
}

test "a grown line is rounded even if its text has shrunk" {
  catalog = with_wrapped_note(Component { ..stepped_card, max_width: 7 }, [marked, tall])
  expect verdict_of(catalog, hindi) == fits(14, 16, 24)
  expect culprits_of(catalog, hindi) == ["hi note 3 1 1 0"]
}

test "candidates aren't rounded" {
  candidates = [21, 22].map(line_height => Setting { font_size: 16, baseline: 16, line_height })
  expect with_wrapped_note(stepped_card, [marked]).count_overflows(hindi, candidates)
    == [Overflows { lines: 1, glyphs: 1 }, Overflows { lines: 0, glyphs: 0 }]
}

test "a line isn't rounded past the greatest line height" {
  (max_line_height, line_height) = each((22, 22), (23, 22), (24, 24))
  expect hindi_verdict(Component { ..stepped_card, max_line_height }, [marked])
    == fits(16, 16, line_height)
}

test "a string's lines aren't rounded past the greatest height" {
  (max_height, line_height) = each((66, 22), (71, 22), (72, 24))
  expect hindi_verdict(Component { ..stepped_card, max_height }, [marked; 3])
    == fits(16, 16, line_height)
}

test "a line is rounded as far as 65,535 pixels, and no further" {
  (step, line_height) = each((65_535, 65_535), (32_768, 40_012))
  banner = Component { ..stepped_card, max_line_height: 65_535, step }
  glyph = InkBox { ..plain, bottom: -2_500_000 }
  expect hindi_verdict(banner, [glyph]) == fits(16, 12, line_height)
}

test "a row that can't fit is told figures that aren't rounded, and they're enough" {
  tight = Component { ..stepped_card, max_line_height: 20, max_height: 40 }
  expect hindi_verdict(tight, [marked, tall]) == needs(21, 7, 42)

  raised = Component { ..stepped_card, max_line_height: 21, max_height: 42 }
  expect hindi_verdict(raised, [marked, tall]) == fits(14, 16, 21)
}

test "a width, a height and a step all apply on one row" {
  var catalog = Catalog(["hi", "ta"], [Component { ..stepped_card, max_width: 8, max_height: 66 }])
  catalog.share_row([hindi, tamil])
  add_lines(edit catalog, hindi, "note", [marked, InkBox { ..marked, right: 520 }])
  add_lines(edit catalog, tamil, "note", [marked; 3])

  for_hindi = Setting { font_size: 15, baseline: 16, line_height: 24 }
  expect verdict_of(catalog, hindi) == :fits(for_hindi)
  expect counts_of(catalog, hindi, for_hindi) == (0, 0, 0, 0)

  for_tamil = Setting { font_size: 16, baseline: 16, line_height: 22 }
  expect verdict_of(catalog, tamil) == :fits(for_tamil)
  expect counts_of(catalog, tamil, for_tamil) == (0, 0, 0, 0)
  expect counts_of(catalog, tamil, Setting { ..for_tamil, line_height: 24 }) == (0, 0, 1, 0)

  expect culprits_of(catalog, each(hindi, tamil)) == ["hi note 1 1 1 0", "ta note 1 1 0 0"]
}
