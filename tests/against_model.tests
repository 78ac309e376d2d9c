// Checks the package against the model, and against the rules in NOTES.md, on random portals.

import lineheights { Advice, Component, Culprit, FontSize, InkBox, Overflows, Setting, Slot }
import random
import /bench/portal as benchmark
import ./helpers { advice_in }
import ./model { Line, Portal, languages }
import ./portals {
  each_portal, mixed_row, simple_portal, stepped_portal, untidy_portal, wrapped_portal,
}

const all_zero = Overflows { lines: 0, glyphs: 0 }

fn setting_for(plan: Map<Slot, Advice>, slot: Slot) -> Setting? {
  if advice_in(plan, slot).verdict is :fits(setting) { setting } else { none }
}

// Whether each of these slots gets its design's font size and line height.
fn keeps_designs(portal: Portal, plan: Map<Slot, Advice>, slots: [Slot]) -> Bool {
  slots.all(slot => {
    design = portal.component(slot).design
    setting_for(plan, slot) is some(setting)
      and (setting.font_size, setting.line_height) == (design.font_size, design.line_height)
  })
}

fn belongs_to(line: Line, culprit: Culprit) -> Bool {
  line.slot == culprit.slot and line.key == culprit.key
}

fn expect_plain_bounds(portal: Portal) {
  catalog = portal.catalog()
  for slot in portal.slots() {
    (found, expected) = (catalog.ink_bounds(slot), portal.bounds(slot))
    expect found.size == expected.size and found.all((em, bounds) => expected.get(em) == bounds)
  }
}

fn expect_plain_counts(portal: Portal, others: List<Setting>) {
  catalog = portal.catalog()
  candidates = portal.components.map(part => part.design) + others
  for slot in portal.slots() {
    expect catalog.count_overflows(slot, candidates)
      == candidates.map(candidate => portal.counts(slot, candidate))
  }
}

fn expect_best_settings(portal: Portal) {
  plan = portal.catalog().recommend()
  for slot in portal.slots() { expect setting_for(plan, slot) == portal.best_setting(slot) }
}

fn expect_plain_culprits(portal: Portal) {
  plan = portal.catalog().recommend()
  for slot in portal.slots() {
    expect advice_in(plan, slot).culprits.value == portal.culprits(portal.row_of(slot))
  }
}

test "bounds, counts and culprits match the model in any portal" (seed: u32, extreme: Setting) {
  portal = each_portal(seed)
  expect_plain_bounds(portal)
  expect_plain_counts(portal, [extreme])
  expect_plain_culprits(portal)
}

test "the benchmark's text matches the model, with thousands of glyphs in a slot" {
  site = benchmark.Portal(1000)
  var portal = Portal { components: site.components[..2], lines: [], rows: [] }
  for index, language in languages {
    edition = site.editions[index]
    for line in edition.lines {
      message = site.messages[line.message]
      portal.lines.push(Line {
        slot: Slot(language, portal.components[message.component % 2].name),
        key: message.key,
        units_per_em: edition.units_per_em,
        glyphs: line.glyphs,
      })
    }
  }

  portal.rows.push(portal.slots().filter(slot => slot.language == "hi"))
  expect_plain_bounds(portal)
  expect_plain_counts(portal, List.filled_by(8, index => Setting {
    font_size: 16,
    baseline: 10 + index,
    line_height: 20,
  }))

  expect_plain_culprits(portal)
}

// A slot's measurements.

test "a slot's bounds match a plain scan" (seed: u32) { expect_plain_bounds(simple_portal(seed)) }

test "overflow counts match a plain scan" (seed: u32, extreme: Setting) {
  expect_plain_counts(simple_portal(seed), [extreme])
}

test "counts match a plain scan at font sizes that repeat, in any order" (seed: u32) {
  var rng = random.new(seed)
  expect_plain_counts(
    untidy_portal(seed),
    List.filled_by(12, _ => Setting {
      font_size: rng.between(1, 16),
      baseline: rng.below(12),
      line_height: 12,
    }),
  )
}

test "a candidate's counts are all zero just when it cuts nothing off" (seed: u32) {
  portal = each_portal(seed)
  catalog = portal.catalog()

  // These have room for nearly any glyph's top and bottom, so that the other limits decide.
  roomy = List.filled_by(14, n => Setting {
    font_size: n + 1,
    baseline: 2 * n + 1,
    line_height: 3 * n + 2,
  })

  candidates = portal.components.map(part => part.design) + roomy
  for slot in portal.slots() {
    lines = portal.lines.filter(line => line.slot == slot)
    for i, counts in catalog.count_overflows(slot, candidates) {
      is_cut_off = lines.any(line => {
        portal.clips(line, candidates[i])
          or portal.excess_height(line, candidates[i].line_height) > 0
      })

      expect (counts != all_zero) == is_cut_off
    }
  }
}

test "all the counts of a recommended setting are zero" (seed: u32) {
  catalog = each_portal(seed).catalog()
  for slot, advice in catalog.recommend() {
    :fits(setting) = advice.verdict else continue
    expect catalog.count_overflows(slot, [setting]) == [all_zero]
  }
}

test "each slot's longest string matches the model" (seed: u32) {
  portal = wrapped_portal(seed)
  for slot, advice in portal.catalog().recommend() { expect advice.longest == portal.longest(slot) }
}

// How a setting is chosen.

test "no glyph is clipped, no text is too small, and no row is ragged" (seed: u32) {
  portal = each_portal(seed)
  plan = portal.catalog().recommend()
  for line in portal.lines {
    setting = setting_for(plan, line.slot) else continue
    expect not portal.clips(line, setting)
    expect portal.excess_height(line, setting.line_height) == 0
    expect setting.font_size >= portal.component(line.slot).min_font_size
  }

  for row in portal.rows {
    baselines = row.map(slot => setting_for(plan, slot)?.baseline)
    expect baselines.all(baseline => baseline == baselines[0])
  }
}

// The model's search is slow, and a slow test gets fewer seeds, so these four aren't one test.
test "each slot gets the best setting that there is" (seed: u32) {
  expect_best_settings(simple_portal(seed))
}

test "each slot gets the best setting, however the lines arrive" (seed: u32) {
  expect_best_settings(untidy_portal(seed))
}

test "each slot gets the best setting within its greatest height" (seed: u32) {
  expect_best_settings(wrapped_portal(seed))
}

test "each slot gets the best setting, rounded to its step" (seed: u32) {
  expect_best_settings(stepped_portal(seed))
}

// In simple_portal, a row of several slots is often refused or has few baselines to choose from.
test "a row of tall scripts and deep ones gets the best of its many baselines" (seed: u32) {
  var rng = random.new(seed), portal = Portal { ..simple_portal(seed), lines: [] }
  for edit part in portal.components {
    part.min_font_size = 1
    part.max_line_height += rng.below(20)
    part.design.line_height = rng.between(part.design.line_height, part.max_line_height)
    part.design.baseline = rng.between(part.design.line_height / 2, part.design.line_height)
  }

  row = rng.sample(portal.slots(), rng.between(2, 6))
  portal.rows = [row]
  for slot in row {
    edge = i32(rng.between(-16, 8))
    glyph = InkBox { left: 0, bottom: min(edge, 0), right: 1, top: max(edge, 0) }
    portal.lines.push(Line { slot, key: "word", units_per_em: 8, glyphs: [glyph] })
  }

  expect_best_settings(portal)
}

test "a step changes nothing but the height of its own component's grown lines" (seed: u32) {
  portal = stepped_portal(seed)
  components = portal.components.map(part => Component { ..part, step: none })
  without_steps = Portal { ..portal, components }.catalog().recommend()
  for slot, advice in portal.catalog().recommend() {
    part = portal.component(slot)
    var expected = advice_in(without_steps, slot)
    if part.step is some(step)
        and expected.verdict is :fits(before)
        and advice.verdict is :fits(after)
        and before.line_height > part.design.line_height {
      expect before.line_height <= after.line_height < before.line_height + step
      expected.verdict = :fits(Setting { ..before, line_height: after.line_height })
    }

    expect advice == expected
  }
}

test "a row that can't fit is told the least limits that would do" (seed: u32) {
  portal = each_portal(seed)
  for slot, advice in portal.catalog().recommend() {
    if advice.verdict is :needs(limits) { expect limits == portal.least_limits(slot) }
  }
}

test "everything fits once the limits are raised to what's needed" (seed: u32) {
  var portal = each_portal(seed)
  for slot, advice in portal.catalog().recommend() {
    :needs(limits) = advice.verdict else continue
    for edit part in portal.components {
      if part.name != slot.component { continue }
      part.max_line_height = max(part.max_line_height, limits.line_height)
      if part.max_width is some(width) { part.max_width = max(width, limits.width) }
      if part.max_height is some(height) { part.max_height = max(height, Int(try limits.height)) }
    }
  }

  expect portal.catalog().recommend().all((_, advice) => advice.verdict is :fits(_))
}

// Which strings are named.

test "the culprits are exactly the strings that the design clips, alone or on its row" (seed: u32) {
  portal = simple_portal(seed)
  plan = portal.catalog().recommend()
  for slot in portal.slots() {
    row = portal.row_of(slot)
    baseline = portal.design_baseline(row)
    lines = portal.lines.filter(line => row.has(line.slot))
    clipped = lines.filter(line => {
      design = portal.component(line.slot).design
      raised = Setting { ..design, baseline: portal.room_above(line.slot) }
      portal.clips(line, design) or portal.clips(line, raised)
    })

    named = advice_in(plan, slot).culprits.map(culprit => culprit.key)
    expect named.sorted() == clipped.map(line => line.key).sorted()

    keeps_design = row.all(member => {
      setting_for(plan, member) == Setting { ..portal.component(member).design, baseline }
    })

    expect keeps_design == lines.all(line => {
      not portal.clips(line, Setting { ..portal.component(line.slot).design, baseline })
    })
  }
}

test "a row of large and small components matches the model" (seed: u32) {
  expect_plain_culprits(mixed_row(seed))
}

test "culprits match the model at any font size" (seed: u32, font_size: FontSize) {
  var portal = untidy_portal(seed)
  for edit part in portal.components { part.design.font_size = max(font_size, part.min_font_size) }
  expect_plain_culprits(portal)
}

test "sharing a row never hides a culprit, or makes its excess look smaller" (seed: u32) {
  portal = each_portal(seed)
  plan = portal.catalog().recommend()
  for slot, alone in Portal { ..portal, rows: [] }.catalog().recommend() {
    for culprit in alone.culprits {
      expect advice_in(plan, slot).culprits.any(named => {
        named.slot == slot
          and named.key == culprit.key
          and named.excess.above >= culprit.excess.above
          and named.excess.below == culprit.excess.below
          and named.excess.width == culprit.excess.width
          and named.excess.height == culprit.excess.height
      })
    }
  }
}

test "a row that keeps its designs names only the strings that they clip" (seed: u32) {
  portal = each_portal(seed)
  plan = portal.catalog().recommend()
  for slot, advice in plan {
    if not keeps_designs(portal, plan, portal.row_of(slot)) { continue }
    for culprit in advice.culprits {
      design = portal.component(culprit.slot).design
      expect portal.lines.any(line => belongs_to(line, culprit) and portal.clips(line, design))
    }
  }
}

test "without the named strings, every slot keeps its design" (seed: u32) {
  var portal = each_portal(seed)
  culprits = portal.catalog().recommend().values().flat_map(advice => advice.culprits.value)
  portal.lines.retain(line => not culprits.any(culprit => belongs_to(line, culprit)))
  expect keeps_designs(portal, portal.catalog().recommend(), portal.slots())
}
