// A slow, plain statement of the package's rules, which tries every setting on every glyph. Its
// rules use the package's types, but call none of its code.

import lineheights {
  Catalog, Component, Culprit, Excess, InkBox, Limits, LongestString, Overflows, Setting, Slot,
}

// The input: all that a caller supplies.

pub const languages: List<Text> = ["en", "hi", "te"]

pub data Line { slot: Slot, key: Text, units_per_em: Int, glyphs: List<InkBox> }
pub data Portal { components: List<Component>, lines: List<Line>, rows: List<List<Slot>> }

// Gives the same input to the package, so that a test can compare the two.
pub fn Portal.catalog(self) -> Catalog {
  var catalog = Catalog(languages, @components)
  for line in @lines {
    catalog.add_line(line.slot, line.key, line.units_per_em, line.glyphs)
  }

  for row in @rows { catalog.share_row(row) }
  catalog
}

pub fn Portal.slots(self) -> List<Slot> {
  @components.flat_map(part => languages.map(language => Slot { language, component: part.name }))
}

pub fn Portal.component(self, slot: Slot) -> Component {
  @components.first_where(part => part.name == slot.component) else panic("a slot has a component")
}

// Returns this slot, and then those that are joined to it by any chain of rows.
pub fn Portal.row_of(self, slot: Slot) -> List<Slot> {
  var joined = Set.of([slot])
  for _ in @rows {
    for row in @rows {
      if row.any(member => joined.has(member)) { joined.extend(row) }
    }
  }

  joined.keys()
}

// What a setting cuts off.

fn Line.inked(self) -> List<InkBox> {
  @glyphs.filter(glyph => glyph.left < glyph.right or glyph.bottom < glyph.top)
}

// Positions are measured down from the top of the line box, in pixels times units_per_em.
fn Line.overflowing_glyphs(self, setting: Setting) -> Int {
  baseline = setting.baseline * @units_per_em
  @inked().count(glyph => {
    baseline - glyph.top * setting.font_size < 0
      or baseline - glyph.bottom * setting.font_size > setting.line_height * @units_per_em
  })
}

fn Line.is_too_wide(self, font_size: Int, room: Int) -> Bool {
  var xs: List<Int> = [0]
  for glyph in @inked() { xs.extend([Int(glyph.left), Int(glyph.right)]) }
  xs.any(a => xs.any(b => (a - b) * font_size > room * @units_per_em))
}

fn Portal.is_too_wide(self, line: Line, font_size: Int) -> Bool {
  max_width = @component(line.slot).max_width else return false
  line.is_too_wide(font_size, max_width)
}

pub fn Portal.clips(self, line: Line, setting: Setting) -> Bool {
  line.overflowing_glyphs(setting) > 0 or @is_too_wide(line, setting.font_size)
}

// Counts the lines of the string that this line belongs to.
fn Portal.lines_with(self, line: Line) -> Int {
  @lines.count(other => other.slot == line.slot and other.key == line.key)
}

// Returns the pixels by which this line's whole string is too tall.
pub fn Portal.excess_height(self, line: Line, line_height: Int) -> Int {
  max_height = @component(line.slot).max_height else return 0
  max(@lines_with(line) * line_height - max_height, 0)
}

// A slot's measurements: its bounds, its counts and its longest string.

pub fn Portal.bounds(self, slot: Slot) -> Map<Int, InkBox> {
  var found = Map<Int, InkBox>()
  for line in @lines.filter(line => line.slot == slot) {
    for glyph in line.inked() {
      edit bounds = found.get_or_insert(line.units_per_em, glyph)
      if glyph.left < bounds.left { bounds.left = glyph.left }
      if glyph.bottom < bounds.bottom { bounds.bottom = glyph.bottom }
      if glyph.right > bounds.right { bounds.right = glyph.right }
      if glyph.top > bounds.top { bounds.top = glyph.top }
    }
  }

  found
}

pub fn Portal.counts(self, slot: Slot, candidate: Setting) -> Overflows {
  lines = @lines.filter(line => line.slot == slot)
  clipped = lines.map(line => line.overflowing_glyphs(candidate))
  too_tall = lines.filter(line => @excess_height(line, candidate.line_height) > 0)
  Overflows {
    lines: clipped.count(count => count > 0),
    glyphs: clipped.sum(),
    tall_strings: Set.of(too_tall.map(line => line.key)).size,
    wide_lines: lines.count(line => @is_too_wide(line, candidate.font_size)),
  }
}

fn Portal.most_lines(self, slot: Slot) -> Int {
  @lines.filter(line => line.slot == slot).map(line => @lines_with(line)).max() else 1
}

pub fn Portal.longest(self, slot: Slot) -> LongestString? {
  if @component(slot).max_height is none { return none }
  lines = @most_lines(slot)
  first = try @lines.first_where(line => line.slot == slot and @lines_with(line) == lines)
  LongestString { key: first.key, lines }
}

// How a setting is chosen, and what a row needs if it has none.

pub fn Portal.best_setting(self, slot: Slot) -> Setting? {
  row = @row_of(slot)
  solutions = @solutions(row).sorted_by(settings => @rank(row, settings))
  solutions.first().map(settings => @rounded(slot, settings[0]))
}

// Returns a row's settings on each baseline that all of its slots can use.
fn Portal.solutions(self, row: [Slot]) -> List<List<Setting>> {
  List
    .filled_by(@component(row[0]).max_line_height + 1, baseline => {
      row.filter_map(slot => @best_on(slot, baseline))
    })
    .filter(settings => settings.size == row.size)
}

// Returns the safe setting on a baseline that has the largest text, and then the shortest line.
fn Portal.best_on(self, slot: Slot, baseline: Int) -> Setting? {
  (part, most_lines) = (@component(slot), @most_lines(slot))
  for font_size in reverse part.min_font_size..=part.design.font_size {
    for line_height in max(baseline, part.design.line_height)..=part.max_line_height {
      setting = Setting { font_size, baseline, line_height }
      if part.max_height is some(room) and most_lines * line_height > room { continue }
      if not @lines.any(line => line.slot == slot and @clips(line, setting)) { return setting }
    }
  }

  none
}

// The order of preference that README.md gives.
fn Portal.rank(self, row: [Slot], settings: [Setting]) -> (List<Int>, Int, Int) {
  losses =
    List.filled_by(row.size, i => @component(row[i]).design.font_size - settings[i].font_size)
  shift = (settings[0].baseline - @design_baseline(row)).abs()
  (losses.sorted().reversed(), settings.sum(setting => setting.line_height), shift)
}

pub fn Portal.design_baseline(self, row: [Slot]) -> Int {
  row.map(slot => @component(slot).design.baseline).sorted()[0]
}

// Adds pixels under a grown line until it's on the scale, or adds none if it meets a limit first.
fn Portal.rounded(self, slot: Slot, setting: Setting) -> Setting {
  part = @component(slot)
  step = part.step else return setting
  if setting.line_height == part.design.line_height { return setting }
  for line_height in setting.line_height..=part.max_line_height {
    if part.max_height is some(room) and @most_lines(slot) * line_height > room { break }
    if line_height % step == 0 { return Setting { ..setting, line_height } }
  }

  setting
}

// Searches upward from nothing for the limits that let a slot's smallest text share its row.
pub fn Portal.least_limits(self, slot: Slot) -> Limits {
  var baseline = 0
  while @row_of(slot).any(member => @clips_smallest_text(member, baseline, 1000)) { baseline += 1 }

  var line_height = baseline
  while @clips_smallest_text(slot, baseline, line_height) { line_height += 1 }

  size = @component(slot).min_font_size
  var width = 0
  while @lines.any(line => line.slot == slot and line.is_too_wide(size, width)) { width += 1 }

  part = @component(slot)
  height = @most_lines(slot) * max(line_height, part.design.line_height)
  Limits { line_height, width, height: part.max_height.map(_ => i128(height)) }
}

fn Portal.clips_smallest_text(self, slot: Slot, baseline: Int, line_height: Int) -> Bool {
  setting = Setting { font_size: @component(slot).min_font_size, baseline, line_height }
  @lines.any(line => line.slot == slot and line.overflowing_glyphs(setting) > 0)
}

// Which strings are named.

pub fn Portal.culprits(self, row: [Slot]) -> List<Culprit> {
  var found = Map<(Slot, Text), Culprit>()
  for slot in @slots().filter(slot => row.has(slot)) {
    room_above = @room_above(slot)
    for line in @lines {
      if line.slot != slot { continue }
      excess = @excess(line, room_above)
      if excess.above + excess.below + excess.width + excess.height == 0 { continue }
      edit culprit = found.get_or_insert((slot, line.key), Culprit { slot, key: line.key, excess })
      culprit.excess.above = max(culprit.excess.above, excess.above)
      culprit.excess.below = max(culprit.excess.below, excess.below)
      culprit.excess.width = max(culprit.excess.width, excess.width)
    }
  }

  found.values().sorted_by(named => {
    -(named.excess.above + named.excess.below + named.excess.width + named.excess.height)
  })
}

fn Portal.excess(self, line: Line, room_above: Int) -> Excess {
  part = @component(line.slot)
  var top = 0, bottom = 0, left = 0, right = 0
  for glyph in line.inked() {
    (top, bottom) = (max(top, glyph.top), min(bottom, glyph.bottom))
    (left, right) = (min(left, glyph.left), max(right, glyph.right))
  }

  pixels = [top, -bottom, right - left].map(units => {
    (units * part.design.font_size).ceil_div(line.units_per_em)
  })

  Excess {
    above: max(pixels[0] - room_above, 0),
    below: max(part.design.baseline + pixels[1] - part.design.line_height, 0),
    width: if part.max_width is some(room) { max(pixels[2] - room, 0) } else { 0 },
    height: @excess_height(line, part.design.line_height),
  }
}

pub fn Portal.room_above(self, slot: Slot) -> Int {
  allowed = @row_of(slot).map(member => @allowed_baseline(member)).sorted()[0]
  min(@component(slot).design.baseline, allowed)
}

// Lowers the design's baseline until one more pixel would push ink out of the bottom of the line.
fn Portal.allowed_baseline(self, slot: Slot) -> Int {
  design = @component(slot).design
  lines = @lines.filter(line => line.slot == slot)
  for baseline in design.baseline..design.line_height {
    room = design.line_height - baseline - 1
    if lines.any(line => line.is_too_deep(design.font_size, room)) { return baseline }
  }

  design.line_height
}

fn Line.is_too_deep(self, font_size: Int, room: Int) -> Bool {
  @inked().any(glyph => -glyph.bottom * font_size > room * @units_per_em)
}
