// Compares the package with a slow model on random portals. The model tries every setting on every
// glyph, and calls none of the package's code.

import lineheights { Advice, Catalog, Component, Culprit, Excess, InkBox, Overflows, Setting, Slot }
import random { Rng }
import /bench/portal as benchmark

const languages: List<Text> = ["en", "hi", "te"]
const all_zero = Overflows { lines: 0, glyphs: 0 }

data Line { slot: Slot, key: Text, units_per_em: Int, glyphs: List<InkBox> }
data Portal { components: List<Component>, lines: List<Line>, rows: List<List<Slot>> }

fn between(edit rng: Rng, low: Int, high: Int) -> Int { low + rng.below(high - low + 1) }

fn any_component(edit rng: Rng, name: Str) -> Component {
  font_size = between(edit rng, 3, 9)
  line_height = font_size + rng.below(4)
  Component {
    name,
    design: Setting { font_size, baseline: between(edit rng, 0, line_height), line_height },
    min_font_size: between(edit rng, 1, font_size),
    max_line_height: line_height + rng.below(7),
    max_width: if rng.below(3) == 0 { between(edit rng, 8, 30) } else { none },
  }
}

// Some glyphs are spaces, and some lie wholly above or below the baseline.
fn any_glyph(edit rng: Rng, em: Int) -> InkBox {
  left = between(edit rng, -em / 2, 2 * em)
  bottom = between(edit rng, -em * 2 / 3, em / 2)
  (width, height) = if rng.below(5) == 0 { (0, 0) } else { (rng.below(em), rng.below(em)) }
  InkBox {
    left: i32(left),
    bottom: i32(bottom),
    right: i32(left + width),
    top: i32(bottom + height),
  }
}

fn any_portal(seed: u32) -> Portal {
  var rng = random.new(seed)
  components: List<Component> = [any_component(edit rng, "button"), any_component(edit rng, "tab")]
  var portal = Portal { components, lines: [], rows: [] }
  slots = portal.slots()
  for number in 0..rng.below(14) {
    // A tiny em makes ties common, and a huge one takes edges past 16 bits.
    units_per_em = [4, 1000, 2048, 65_535][rng.below(4)]
    glyphs = List.filled_by(rng.below(5), _ => any_glyph(edit rng, units_per_em))
    portal.lines.push(Line {
      slot: slots[rng.below(slots.size)],
      key: "{number}",
      units_per_em,
      glyphs,
    })
  }

  for _ in 0..rng.below(4) {
    portal.rows.push(List.filled_by(rng.below(4), _ => slots[rng.below(slots.size)]))
  }

  portal
}

fn Portal.catalog(self) -> Catalog {
  var catalog = Catalog(languages, @components)
  for line in @lines {
    catalog.add_line(line.slot, line.key, line.units_per_em, line.glyphs)
  }

  for row in @rows { catalog.share_row(row) }
  catalog
}

fn Portal.slots(self) -> List<Slot> {
  @components.flat_map(part => languages.map(language => Slot { language, component: part.name }))
}

fn Portal.component(self, slot: Slot) -> Component {
  @components.first_where(part => part.name == slot.component) else panic("a slot has a component")
}

// Returns the slots that are joined to this one by any chain of rows.
fn Portal.row_of(self, slot: Slot) -> List<Slot> {
  var joined = Set.of([slot])
  for _ in @rows {
    for row in @rows {
      if row.any(member => joined.has(member)) { joined.extend(row) }
    }
  }

  joined.keys()
}

fn Line.inked(self) -> List<InkBox> {
  @glyphs.filter(glyph => glyph.left < glyph.right or glyph.bottom < glyph.top)
}

// Positions are measured down from the top of the line box, in pixels times units_per_em.
fn Line.overflowing_glyphs(self, setting: Setting) -> Int {
  baseline = setting.baseline * @units_per_em
  @inked().count(glyph => {
    baseline - glyph.top * setting.font_size < 0
      or baseline - glyph.bottom * setting.font_size > setting.line_height * @units_per_em
  })
}

fn Portal.clips(self, line: Line, setting: Setting) -> Bool {
  line.overflowing_glyphs(setting) > 0 or @is_too_wide(line, setting.font_size)
}

fn Portal.is_too_wide(self, line: Line, font_size: Int) -> Bool {
  max_width = @component(line.slot).max_width else return false
  line.is_too_wide(font_size, max_width)
}

fn Line.is_too_wide(self, font_size: Int, room: Int) -> Bool {
  var xs: List<Int> = [0]
  for glyph in @inked() { xs.extend([Int(glyph.left), Int(glyph.right)]) }
  xs.any(a => xs.any(b => (a - b) * font_size > room * @units_per_em))
}

// Counts the lines of the string that this line belongs to.
fn Portal.lines_with(self, line: Line) -> Int {
  @lines.count(other => other.slot == line.slot and other.key == line.key)
}

fn Portal.most_lines(self, slot: Slot) -> Int {
  @lines.filter(line => line.slot == slot).map(line => @lines_with(line)).max() else 1
}

// Returns the pixels by which this line's whole string is too tall.
fn Portal.excess_height(self, line: Line, line_height: Int) -> Int {
  max_height = @component(line.slot).max_height else return 0
  max(@lines_with(line) * line_height - max_height, 0)
}

// Returns the safe setting on a baseline that has the largest text, and then the shortest line.
fn Portal.best_on(self, slot: Slot, baseline: Int) -> Setting? {
  (part, most_lines) = (@component(slot), @most_lines(slot))
  for font_size in reverse part.min_font_size..=part.design.font_size {
    for line_height in max(baseline, part.design.line_height)..=part.max_line_height {
      setting = Setting { font_size, baseline, line_height }
      if part.max_height is some(room) and most_lines * line_height > room { continue }
      if not @lines.any(line => line.slot == slot and @clips(line, setting)) { return setting }
    }
  }

  none
}

// Adds pixels under a grown line until it's on the scale, or adds none if it meets a limit first.
fn Portal.rounded(self, slot: Slot, setting: Setting) -> Setting {
  part = @component(slot)
  step = part.step else return setting
  if setting.line_height == part.design.line_height { return setting }
  for line_height in setting.line_height..=part.max_line_height {
    if part.max_height is some(room) and @most_lines(slot) * line_height > room { break }
    if line_height % step == 0 { return Setting { ..setting, line_height } }
  }

  setting
}

// Returns a row's settings on each baseline that all of its slots can use.
fn Portal.solutions(self, row: [Slot]) -> List<List<Setting>> {
  List
    .filled_by(@component(row[0]).max_line_height + 1, baseline => {
      row.filter_map(slot => @best_on(slot, baseline))
    })
    .filter(settings => settings.size == row.size)
}

fn Portal.design_baseline(self, row: [Slot]) -> Int {
  row.map(slot => @component(slot).design.baseline).sorted()[0]
}

// Lowers the design's baseline until one more pixel would push ink out of the bottom of the line.
fn Portal.allowed_baseline(self, slot: Slot) -> Int {
  design = @component(slot).design
  lines = @lines.filter(line => line.slot == slot)
  for baseline in design.baseline..design.line_height {
    room = design.line_height - baseline - 1
    if lines.any(line => line.is_too_deep(design.font_size, room)) { return baseline }
  }

  design.line_height
}

fn Line.is_too_deep(self, font_size: Int, room: Int) -> Bool {
  @inked().any(glyph => -glyph.bottom * font_size > room * @units_per_em)
}

fn Portal.room_above(self, slot: Slot) -> Int {
  allowed = @row_of(slot).map(member => @allowed_baseline(member)).sorted()[0]
  min(@component(slot).design.baseline, allowed)
}

// The order of preference that README.md gives.
fn Portal.rank(self, row: [Slot], settings: [Setting]) -> (List<Int>, Int, Int) {
  losses =
    List.filled_by(row.size, i => @component(row[i]).design.font_size - settings[i].font_size)
  shift = (settings[0].baseline - @design_baseline(row)).abs()
  (losses.sorted().reversed(), settings.sum(setting => setting.line_height), shift)
}

fn advice_for(plan: Map<Slot, Advice>, slot: Slot) -> Advice {
  plan.get(slot) else panic("every slot has advice")
}

fn setting_for(plan: Map<Slot, Advice>, slot: Slot) -> Setting? {
  if advice_for(plan, slot).verdict is :fits(setting) { setting } else { none }
}

test "no glyph is clipped, no text is too small, and no row is ragged" (seed: u32) {
  portal = each(any_portal(seed), wrapped_portal(seed), stepped_portal(seed))
  plan = portal.catalog().recommend()
  for line in portal.lines {
    setting = setting_for(plan, line.slot) else continue
    expect not portal.clips(line, setting)
    expect portal.excess_height(line, setting.line_height) == 0
    expect setting.font_size >= portal.component(line.slot).min_font_size
  }

  for row in portal.rows {
    baselines = row.map(slot => setting_for(plan, slot)?.baseline)
    expect baselines.all(baseline => baseline == baselines[0])
  }
}

test "each slot gets the best setting that there is" (seed: u32) {
  expect_best_settings(each(any_portal(seed), wrapped_portal(seed), stepped_portal(seed)))
}

// In any_portal, a row of several slots is often refused or has few baselines to choose from.
test "a row of tall scripts and deep ones gets the best of its many baselines" (seed: u32) {
  var rng = random.new(seed), portal = Portal { ..any_portal(seed), lines: [] }
  for edit part in portal.components {
    part.min_font_size = 1
    part.max_line_height += rng.below(20)
    part.design.line_height = between(edit rng, part.design.line_height, part.max_line_height)
    part.design.baseline = between(edit rng, part.design.line_height / 2, part.design.line_height)
  }

  row = rng.sample(portal.slots(), between(edit rng, 2, 6))
  portal.rows = [row]
  for slot in row {
    edge = i32(between(edit rng, -16, 8))
    glyph = InkBox { left: 0, bottom: min(edge, 0), right: 1, top: max(edge, 0) }
    portal.lines.push(Line { slot, key: "word", units_per_em: 8, glyphs: [glyph] })
  }

  expect_best_settings(portal)
}

fn expect_best_settings(portal: Portal) {
  plan = portal.catalog().recommend()
  for slot in portal.slots() {
    row = portal.row_of(slot)
    solutions = portal.solutions(row).sorted_by(settings => portal.rank(row, settings))
    expect setting_for(plan, slot)
      == solutions.first().map(settings => portal.rounded(slot, settings[0]))
  }
}

test "the culprits are exactly the strings that the design clips, alone or on its row" (seed: u32) {
  portal = any_portal(seed)
  plan = portal.catalog().recommend()
  for slot in portal.slots() {
    row = portal.row_of(slot)
    baseline = portal.design_baseline(row)
    lines = portal.lines.filter(line => row.has(line.slot))
    clipped = lines.filter(line => {
      design = portal.component(line.slot).design
      raised = Setting { ..design, baseline: portal.room_above(line.slot) }
      portal.clips(line, design) or portal.clips(line, raised)
    })

    named = advice_for(plan, slot).culprits.map(culprit => culprit.key)
    expect named.sorted() == clipped.map(line => line.key).sorted()

    keeps_design = row.all(member => {
      setting_for(plan, member) == Setting { ..portal.component(member).design, baseline }
    })

    expect keeps_design == lines.all(line => {
      not portal.clips(line, Setting { ..portal.component(line.slot).design, baseline })
    })
  }
}

test "everything fits once the limits are raised to what's needed" (seed: u32) {
  var portal = each(any_portal(seed), wrapped_portal(seed), stepped_portal(seed))
  for slot, advice in portal.catalog().recommend() {
    :needs(limits) = advice.verdict else continue
    for edit part in portal.components {
      if part.name != slot.component { continue }
      part.max_line_height = max(part.max_line_height, limits.line_height)
      if part.max_width is some(width) { part.max_width = max(width, limits.width) }
      if part.max_height is some(height) { part.max_height = max(height, Int(try limits.height)) }
    }
  }

  expect portal.catalog().recommend().all((_, advice) => advice.verdict is :fits(_))
}

// Searches upward from nothing for the limits that let a slot's smallest text share its row.
fn Portal.least_limits(self, slot: Slot) -> lineheights.Limits {
  var baseline = 0
  while @row_of(slot).any(member => @overflows(member, baseline, 1000)) { baseline += 1 }

  var line_height = baseline
  while @overflows(slot, baseline, line_height) { line_height += 1 }

  size = @component(slot).min_font_size
  var width = 0
  while @lines.any(line => line.slot == slot and line.is_too_wide(size, width)) { width += 1 }

  part = @component(slot)
  height = @most_lines(slot) * max(line_height, part.design.line_height)
  lineheights.Limits { line_height, width, height: part.max_height.map(_ => i128(height)) }
}

fn Portal.overflows(self, slot: Slot, baseline: Int, line_height: Int) -> Bool {
  setting = Setting { font_size: @component(slot).min_font_size, baseline, line_height }
  @lines.any(line => line.slot == slot and line.overflowing_glyphs(setting) > 0)
}

test "a row that can't fit is told the least limits that would do" (seed: u32) {
  portal = each(any_portal(seed), untidy_portal(seed), wrapped_portal(seed), stepped_portal(seed))
  for slot, advice in portal.catalog().recommend() {
    if advice.verdict is :needs(limits) { expect limits == portal.least_limits(slot) }
  }
}

test "overflow counts match a plain scan" (seed: u32, extreme: Setting) {
  expect_plain_counts(any_portal(seed), [extreme])
}

test "counts match a plain scan at font sizes that repeat, in any order" (seed: u32) {
  var rng = random.new(seed)
  expect_plain_counts(
    untidy_portal(seed),
    List.filled_by(12, _ => Setting {
      font_size: rng.between(1, 16),
      baseline: rng.below(12),
      line_height: 12,
    }),
  )
}

fn expect_plain_counts(portal: Portal, others: List<Setting>) {
  catalog = portal.catalog()
  candidates = portal.components.map(part => part.design) + others
  for slot in portal.slots() {
    lines = portal.lines.filter(line => line.slot == slot)
    expected = candidates.map(candidate => {
      counts = lines.map(line => line.overflowing_glyphs(candidate))
      too_tall = lines.filter(line => portal.excess_height(line, candidate.line_height) > 0)
      Overflows {
        lines: counts.count(count => count > 0),
        glyphs: counts.sum(),
        tall_strings: Set.of(too_tall.map(line => line.key)).size,
        wide_lines: lines.count(line => portal.is_too_wide(line, candidate.font_size)),
      }
    })

    expect catalog.count_overflows(slot, candidates) == expected
  }
}

test "a candidate's counts are all zero just when it cuts nothing off" (seed: u32) {
  portal = each(any_portal(seed), wrapped_portal(seed))
  catalog = portal.catalog()

  // These have room for nearly any glyph's top and bottom, so that the other limits decide.
  roomy = List.filled_by(14, n => Setting {
    font_size: n + 1,
    baseline: 2 * n + 1,
    line_height: 3 * n + 2,
  })

  candidates = portal.components.map(part => part.design) + roomy
  for slot in portal.slots() {
    lines = portal.lines.filter(line => line.slot == slot)
    for i, counts in catalog.count_overflows(slot, candidates) {
      is_cut_off = lines.any(line => {
        portal.clips(line, candidates[i])
          or portal.excess_height(line, candidates[i].line_height) > 0
      })

      expect (counts != all_zero) == is_cut_off
    }
  }
}

test "all the counts of a recommended setting are zero" (seed: u32) {
  catalog = each(any_portal(seed), wrapped_portal(seed), stepped_portal(seed)).catalog()
  for slot, advice in catalog.recommend() {
    :fits(setting) = advice.verdict else continue
    expect catalog.count_overflows(slot, [setting]) == [all_zero]
  }
}

test "a slot's bounds match a plain scan" (seed: u32) { expect_plain_bounds(any_portal(seed)) }

fn expect_plain_bounds(portal: Portal) {
  catalog = portal.catalog()
  for slot in portal.slots() {
    var expected = Map<Int, InkBox>()
    for line in portal.lines.filter(line => line.slot == slot) {
      for glyph in line.inked() {
        edit bounds = expected.get_or_insert(line.units_per_em, glyph)
        if glyph.left < bounds.left { bounds.left = glyph.left }
        if glyph.bottom < bounds.bottom { bounds.bottom = glyph.bottom }
        if glyph.right > bounds.right { bounds.right = glyph.right }
        if glyph.top > bounds.top { bounds.top = glyph.top }
      }
    }

    found = catalog.ink_bounds(slot)
    expect found.size == expected.size and found.all((em, bounds) => expected.get(em) == bounds)
  }
}

fn Portal.excess(self, line: Line, room_above: Int) -> Excess {
  part = @component(line.slot)
  var top = 0, bottom = 0, left = 0, right = 0
  for glyph in line.inked() {
    (top, bottom) = (max(top, glyph.top), min(bottom, glyph.bottom))
    (left, right) = (min(left, glyph.left), max(right, glyph.right))
  }

  pixels = [top, -bottom, right - left].map(units => {
    (units * part.design.font_size).ceil_div(line.units_per_em)
  })

  Excess {
    above: max(pixels[0] - room_above, 0),
    below: max(part.design.baseline + pixels[1] - part.design.line_height, 0),
    width: if part.max_width is some(room) { max(pixels[2] - room, 0) } else { 0 },
    height: @excess_height(line, part.design.line_height),
  }
}

fn Portal.culprits(self, row: [Slot]) -> List<Culprit> {
  var found = Map<(Slot, Text), Culprit>()
  for slot in @slots().filter(slot => row.has(slot)) {
    room_above = @room_above(slot)
    for line in @lines {
      if line.slot != slot { continue }
      excess = @excess(line, room_above)
      if excess.above + excess.below + excess.width + excess.height == 0 { continue }
      edit culprit = found.get_or_insert((slot, line.key), Culprit { slot, key: line.key, excess })
      culprit.excess.above = max(culprit.excess.above, excess.above)
      culprit.excess.below = max(culprit.excess.below, excess.below)
      culprit.excess.width = max(culprit.excess.width, excess.width)
    }
  }

  found.values().sorted_by(named => {
    -(named.excess.above + named.excess.below + named.excess.width + named.excess.height)
  })
}

fn expect_plain_culprits(portal: Portal) {
  plan = portal.catalog().recommend()
  for slot in portal.slots() {
    expect advice_for(plan, slot).culprits.value == portal.culprits(portal.row_of(slot))
  }
}

// Strings wrap, come back later, skip languages, move between components and mix many fonts. Their
// keys have up to 80 bytes, and may differ in just one of them.
fn untidy_portal(seed: u32) -> Portal {
  var rng = random.new(seed), portal = any_portal(seed)
  fonts =
    rng.sample([1, 4, 7, 256, 1000, 1024, 2000, 2048, 4096, 16_384, 65_535], rng.between(1, 11))
  key_size = rng.below(80)
  keys = List.filled_by(rng.below(16), _ => {
    at = rng.below(key_size + 1)
    "k".repeat(at) + ["", "a", "b"][rng.below(3)] + "k".repeat(key_size - at)
  })

  for language in languages {
    for index, key in keys {
      slot = Slot(language, portal.components[(index + Int(rng.below(8) == 0)) % 2].name)
      for _ in 0..rng.below(4) {
        units_per_em = fonts[rng.below(fonts.size)]
        glyphs = List.filled_by(rng.below(12), _ => any_glyph(edit rng, units_per_em))
        portal.lines.push(Line { slot, key, units_per_em, glyphs })
      }
    }
  }

  if rng.below(3) == 0 { rng.shuffle(edit portal.lines) }
  portal
}

test "every answer matches the model, however the lines arrive" (seed: u32, extreme: Setting) {
  portal = each(untidy_portal(seed), wrapped_portal(seed), stepped_portal(seed))
  expect_plain_bounds(portal)
  expect_plain_counts(portal, [extreme])
  expect_plain_culprits(portal)
  expect_best_settings(portal)
}

test "sharing a row never hides a culprit, or makes its excess look smaller" (seed: u32) {
  portal = each(
    mixed_row(seed),
    any_portal(seed),
    untidy_portal(seed),
    wrapped_portal(seed),
    stepped_portal(seed),
  )
  plan = portal.catalog().recommend()
  for slot, alone in Portal { ..portal, rows: [] }.catalog().recommend() {
    for culprit in alone.culprits {
      expect advice_for(plan, slot).culprits.any(named => {
        named.slot == slot
          and named.key == culprit.key
          and named.excess.above >= culprit.excess.above
          and named.excess.below == culprit.excess.below
          and named.excess.width == culprit.excess.width
          and named.excess.height == culprit.excess.height
      })
    }
  }
}

// One row of large and small components, whose designs hold most of their strings. In the other
// portals, a row of different designs seldom keeps them.
fn mixed_row(seed: u32) -> Portal {
  var rng = random.new(seed)
  components = List.filled_by(3, number => {
    font_size = rng.between(4, 24)
    baseline = rng.between(font_size / 2, font_size)
    design = Setting { font_size, baseline, line_height: baseline + rng.below(20) }
    Component {
      name: "part {number}",
      design,
      min_font_size: font_size - rng.below(3),
      max_line_height: design.line_height + rng.below(10),
    }
  })

  var portal = Portal { components, lines: [], rows: [] }
  row = rng.sample(portal.slots(), rng.between(2, 4))
  portal.rows = [row]
  for slot in row {
    design = portal.component(slot).design
    for _ in 0..rng.below(4) {
      units_per_em = [design.font_size, 1000, 2048, 65_535][rng.below(4)]
      edges = [design.baseline, design.line_height - design.baseline].map(room => {
        i32(rng.between(0, (room + 1) * units_per_em / design.font_size))
      })

      glyph = InkBox { left: 0, bottom: -edges[1], right: 1, top: edges[0] }
      portal.lines.push(Line { slot, key: "{rng.below(4)}", units_per_em, glyphs: [glyph] })
    }
  }

  portal
}

// One of the other portals, where most components have a greatest height of a few lines, and some
// strings have more lines, which are copies or blank, anywhere in the order.
fn wrapped_portal(seed: u32) -> Portal {
  var rng = random.new(u64(seed) + 1)
  var portal = match rng.below(3) {
    0 => any_portal(seed)
    1 => untidy_portal(seed)
    else => mixed_row(seed)
  }

  for edit part in portal.components {
    if rng.below(5) == 0 { continue }
    part.max_height = rng.between(1, 4) * (part.design.line_height + rng.below(3)) + rng.below(2)
  }

  for _ in 0..rng.below(portal.lines.size / 2 + 2) {
    var line = rng.choice(portal.lines) else break
    if rng.below(2) == 0 { line.glyphs = [] }
    portal.lines.insert(rng.below(portal.lines.size + 1), line)
  }

  portal
}

test "each slot's longest string matches the model" (seed: u32) {
  portal = wrapped_portal(seed)
  for slot, advice in portal.catalog().recommend() {
    most_lines = portal.most_lines(slot)
    first =
      portal.lines.first_where(line => line.slot == slot and portal.lines_with(line) == most_lines)
    expected = first.map(line => lineheights.LongestString { key: line.key, lines: most_lines })
    expect advice.longest == if portal.component(slot).max_height is none { none } else { expected }
  }
}

// One of the other portals, where most components have a step, and some more room to grow.
fn stepped_portal(seed: u32) -> Portal {
  var rng = random.new(u64(seed) + 2)
  var portal = match rng.below(3) {
    0 => any_portal(seed)
    1 => mixed_row(seed)
    else => wrapped_portal(seed)
  }

  for edit part in portal.components {
    if rng.below(4) > 0 { part.step = rng.between(1, 8) }
    part.max_line_height += rng.below(6)
  }

  portal
}

test "a step changes nothing but the height of its own component's grown lines" (seed: u32) {
  portal = stepped_portal(seed)
  components = portal.components.map(part => Component { ..part, step: none })
  without_steps = Portal { ..portal, components }.catalog().recommend()
  for slot, advice in portal.catalog().recommend() {
    part = portal.component(slot)
    var expected = advice_for(without_steps, slot)
    if part.step is some(step)
        and expected.verdict is :fits(before)
        and advice.verdict is :fits(after)
        and before.line_height > part.design.line_height {
      expect before.line_height <= after.line_height < before.line_height + step
      expected.verdict = :fits(Setting { ..before, line_height: after.line_height })
    }

    expect advice == expected
  }
}

// Whether each of these slots gets its design's font size and line height.
fn Portal.keeps_designs(self, plan: Map<Slot, Advice>, slots: [Slot]) -> Bool {
  slots.all(slot => {
    design = @component(slot).design
    setting_for(plan, slot) is some(setting)
      and (setting.font_size, setting.line_height) == (design.font_size, design.line_height)
  })
}

test "a row of large and small components matches the model" (seed: u32) {
  expect_plain_culprits(mixed_row(seed))
}

test "a row that keeps its designs names only the strings that they clip" (seed: u32) {
  portal = each(
    mixed_row(seed),
    any_portal(seed),
    untidy_portal(seed),
    wrapped_portal(seed),
    stepped_portal(seed),
  )
  plan = portal.catalog().recommend()
  for slot, advice in plan {
    if not portal.keeps_designs(plan, portal.row_of(slot)) { continue }
    for culprit in advice.culprits {
      design = portal.component(culprit.slot).design
      expect portal.lines.any(line => line.belongs_to(culprit) and portal.clips(line, design))
    }
  }
}

test "without the named strings, every slot keeps its design" (seed: u32) {
  var portal = each(
    mixed_row(seed),
    any_portal(seed),
    untidy_portal(seed),
    wrapped_portal(seed),
    stepped_portal(seed),
  )
  culprits = portal.catalog().recommend().values().flat_map(advice => advice.culprits.value)
  portal.lines.retain(line => not culprits.any(culprit => line.belongs_to(culprit)))
  expect portal.keeps_designs(portal.catalog().recommend(), portal.slots())
}

fn Line.belongs_to(self, culprit: Culprit) -> Bool { @slot == culprit.slot and @key == culprit.key }

test "culprits match the model at any font size" (seed: u32, font_size: lineheights.FontSize) {
  var portal = untidy_portal(seed)
  for edit part in portal.components { part.design.font_size = max(font_size, part.min_font_size) }
  expect_plain_culprits(portal)
}

test "the benchmark's text matches the model, with thousands of glyphs in a slot" {
  site = benchmark.Portal(1000)
  var portal = Portal { components: site.components[..2], lines: [], rows: [] }
  for index, language in languages {
    edition = site.editions[index]
    for line in edition.lines {
      message = site.messages[line.message]
      portal.lines.push(Line {
        slot: Slot(language, portal.components[message.component % 2].name),
        key: message.key,
        units_per_em: edition.units_per_em,
        glyphs: line.glyphs,
      })
    }
  }

  portal.rows.push(portal.slots().filter(slot => slot.language == "hi"))
  expect_plain_bounds(portal)
  expect_plain_counts(portal, List.filled_by(8, step => Setting {
    font_size: 16,
    baseline: 10 + step,
    line_height: 20,
  }))

  expect_plain_culprits(portal)
}
