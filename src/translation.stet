// Holds the measurements of all the lines that one component shows in one language.

part safety, proofs/translation

import parallel
import ./cell { Cell, Component, Setting }
import ./ink { InkBox }
import ./line { Excess, Line }
import ./planes { Gauge, Store, room_of }
import ./records { Placed, Record, Records }
import ./slot { Slot }
import ./spans { Spans }
import ./strings { LineCount, Strings, Tally }
import ./units { FontSize, FontUnits, Length, Pixels, Reach, UnitsPerEm }

// How many lines and glyphs would cross the top or the bottom of the line box, how many strings
// would be taller than max_height, and how many lines would be wider than max_width.
pub data Overflows { lines: Int, glyphs: Int, tall_strings: Int = 0, wide_lines: Int = 0 }

// Whether every count is zero.
pub spec fn Overflows.is_clean(self) -> Bool { self == Overflows { lines: 0, glyphs: 0 } }

// The ink of the lines that are measured in the same font units.
type FontInk { bounds: InkBox, widest: FontUnits = 0, glyphs: Spans = Spans.new() }

fn FontInk.reach(self, units_per_em: UnitsPerEm) -> Reach {
  claim every line: Line {
    if line.units_per_em == units_per_em and @holds(line) { result.covers(line.reach()) }
  }

  Reach { ..Reach.of_line(@bounds, units_per_em), width: Length { units: @widest, units_per_em } }
}

spec fn FontInk.holds(self, line: Line) -> Bool {
  @bounds.holds(line.bounds) and line.reach().width.units <= @widest
}

// Each of the font's extremes comes from one of its lines.
spec fn FontInk.is_tight(self, units_per_em: UnitsPerEm, lines: [Line]) -> Bool {
  (any line in lines {
    line.units_per_em == units_per_em and line.bounds.left == @bounds.left
  })
    and (any line in lines {
      line.units_per_em == units_per_em and line.bounds.bottom == @bounds.bottom
    })
    and (any line in lines {
      line.units_per_em == units_per_em and line.bounds.right == @bounds.right
    })
    and (any line in lines {
      line.units_per_em == units_per_em and line.bounds.top == @bounds.top
    })
    and (any line in lines {
      line.units_per_em == units_per_em and line.reach().width.units == @widest
    })
}

// Only the claims see `lines`, which has every inked line that was added.
pub type Translation {
  pub readonly slot: Slot,
  pub readonly component: Component,
  fonts: Map<UnitsPerEm, FontInk> = Map(),
  last_font: Size = 0,
  records: Records = Records(),

  // Each line's largest font size within max_width, if that's given. This is for counting wide
  // lines at any size, and a record's excess_width is for a culprit's pixels at the design's. Both
  // are rounded, so neither can be worked out from the other.
  largest_sizes: List<u16> = [],

  pub readonly strings: Strings = Strings(),  // This stays empty if there's no max_height.
  pub readonly lines: ProofOnly<List<Line>> = proof_only([]),
}
  claim every line in @lines {
    @fonts.get(line.units_per_em) is some(font) and font.holds(line)
  }
  claim every units_per_em, font in @fonts { font.is_tight(units_per_em, @lines) }
  claim every units_per_em, font in @fonts { font.glyphs.boxes == glyphs_in(@lines, units_per_em) }
  claim @component.max_height is not none or @strings.keys.is_empty()
  claim if @component.max_width is some(room) {
    @largest_sizes.size == @lines.size
      and every i, line in @lines { @largest_sizes[i] == line.largest_size(room) }
  }
  claim @records.all.size == @lines.size
  claim every i, record in @records.all {
    record.font < @fonts.size
      and @fonts.entry_list()[record.font].key == @lines[i].units_per_em
      and record
        == Record(@lines[i], record.font, @component.design.font_size, @component.max_width)
  }

pub fn Translation.new(language: Str, take component: Component) -> Translation {
  Translation { slot: Slot(language, component.name), component }
}

// Whether this is the store that has the slot's glyphs.
pub spec fn Translation.is_in(self, store: Store) -> Bool {
  every _, font in @fonts { font.glyphs.is_in(store) }
}

pub inline fn Translation.add_line(
  edit self,
  edit store: Store,
  key: Size,
  units_per_em: UnitsPerEm,
  glyphs: [InkBox],
) {
  claim @has_added(old self, key, units_per_em, glyphs)
  claim store.extends(old store) and if (old self).is_in(old store) { @is_in(store) }

  if @component.max_height is not none { @strings.add_line(key, @records.count()) }

  proof has_no_glyphs(@lines, units_per_em)
  if @last_font >= @fonts.size or @fonts.key_at(@last_font) != units_per_em {
    @last_font = find_font(edit @fonts, units_per_em, glyphs) else return
  }

  edit font = @fonts.value_at(@last_font)
  found = font.glyphs.add(edit store, glyphs)
  proof still_in(old store, store, old self)
  bounds = found else return  // A blank line has no ink to keep.
  line = Line(key, bounds, units_per_em, glyphs)
  font.bounds = font.bounds.union(bounds)
  font.widest = max(font.widest, line.reach().width.units)

  @records.add(Record(line, @last_font, @component.design.font_size, @component.max_width))
  if @component.max_width is some(room) { @largest_sizes.push(line.largest_size(room)) }
  @lines = proof_only(@lines + [line])
}

// Whether the only change since `before` is one more line. Its string counts it if there's a
// max_height, and all its glyphs are kept if any has ink.
pub spec fn Translation.has_added(
  self,
  before: Translation,
  key: Size,
  units_per_em: Int,
  glyphs: [InkBox],
) -> Bool {
  if @slot != before.slot or @component != before.component { return false }
  counted = if @component.max_height is none { [] } else { [key] }
  if @strings.keys != before.strings.keys + counted { return false }
  if not ink.has_ink(glyphs) { return identical(@lines, before.lines) }
  @lines.last() is some(added)
    and identical(@lines, before.lines + [added])
    and added.key == key
    and added.units_per_em == units_per_em
    and added.glyphs == glyphs
}

// Returns a font's position. A new font is only added for a line that has ink.
fn find_font(
  edit fonts: Map<UnitsPerEm, FontInk>,
  units_per_em: UnitsPerEm,
  glyphs: [InkBox],
) -> Size? {
  if fonts.position(units_per_em) is some(position) { return position }
  fonts.position_or_insert(units_per_em, FontInk { bounds: try ink.bounds(glyphs) })
}

pub fn Translation.cell(self) -> Cell {
  claim @has_cell(result)

  var reach = Reach {}
  for units_per_em, font in @fonts {
    invariant every line in @lines { _rest.has(line.units_per_em) or reach.covers(line.reach()) }
    invariant is_reached(reach, @lines)

    reach = reach.union(font.reach(units_per_em))
  }

  Cell { component: @component, reach, longest: @strings.longest() }
}

// Whether a cell has the slot's component, the reach of all its ink and its longest string.
pub spec fn Translation.has_cell(self, cell: Cell) -> Bool {
  cell.component == @component
    and (every line in @lines { cell.reach.covers(line.reach()) })
    and is_reached(cell.reach, @lines)
    and @strings.has_longest(cell.longest)
}

// Each side of the reach is nothing, or else is that of a line.
pub spec fn is_reached(reach: Reach, lines: [Line]) -> Bool {
  (reach.above.units == 0 or any line in lines { line.reach().above == reach.above })
    and (reach.below.units == 0 or any line in lines { line.reach().below == reach.below })
    and (reach.width.units == 0 or any line in lines { line.reach().width == reach.width })
}

// The glyphs of all the lines that are measured in these units.
pub spec fn glyphs_in(lines: [Line], units_per_em: Int) -> [InkBox] {
  last = lines.last() else return []
  earlier = glyphs_in(lines[..lines.size - 1], units_per_em)
  if last.units_per_em == units_per_em { earlier + last.glyphs } else { earlier }
}

// Whether these are the bounds that a plain scan finds for each units_per_em that has ink.
pub spec fn Translation.has_bounds(self, found: Map<UnitsPerEm, InkBox>) -> Bool {
  every units_per_em: UnitsPerEm {
    glyphs = glyphs_in(@lines, units_per_em)
    if found.get(units_per_em) is some(bounds) {
      bounds.is_bounds_of(glyphs)
    } else {
      not ink.has_ink(glyphs)
    }
  }
}

pub fn Translation.ink_bounds(self) -> Map<UnitsPerEm, InkBox> {
  claim @has_bounds(result)

  prove every units_per_em: UnitsPerEm {
    if @fonts.get(units_per_em) is some(font) {
      font.bounds.is_bounds_of(glyphs_in(@lines, units_per_em))
    } else {
      not ink.has_ink(glyphs_in(@lines, units_per_em))
    }
  } by {
    font_bounds_are_exact(self, units_per_em)
  }

  Map.of_pairs(@fonts.map((units_per_em, font) => (units_per_em, font.bounds)))
}

// Whether these are the counts that a plain scan of every glyph finds for each candidate.
pub spec fn Translation.has_overflows(self, candidates: [Setting], found: [Overflows]) -> Bool {
  found.size == candidates.size and every i, candidate in candidates {
    found[i].lines == @lines.count(line => line.overflowing_glyphs(candidate) > 0)
      and found[i].glyphs == @lines.sum(line => line.overflowing_glyphs(candidate))
      and found[i].tall_strings == @too_tall_at(candidate.line_height)
      and found[i].wide_lines == @too_wide_at(candidate.font_size)
  }
}

spec fn Translation.too_tall_at(self, line_height: Int) -> Int {
  if @component.max_height is some(room) { @strings.taller_than(room, line_height) } else { 0 }
}

spec fn Translation.too_wide_at(self, size: Int) -> Int {
  room = @component.max_width else return 0
  @lines.count(line => not line.fits_across(room, size))
}

pub fn Translation.count_overflows(self, store: Store, candidates: [Setting]) -> List<Overflows> {
  proved require @is_in(store)
  claim @has_overflows(candidates, result)

  var totals = List.filled(candidates.size, Overflows { lines: 0, glyphs: 0 })
  for font in 0..@fonts.size {
    invariant totals.size == candidates.size
    invariant every i, candidate in candidates { @is_total(totals[i], font, candidate) }

    units_per_em = @fonts.key_at(font)
    counts =
      @count_font(store, font, Gauge(candidates.map(candidate => room_of(candidate, units_per_em))))
    prove every i, candidate in candidates {
      @packed_lines_out(@lines.size, font + 1, candidate) == totals[i].lines + counts[i].lines
        and @glyphs_out(@lines.size, font + 1, candidate) == totals[i].glyphs + counts[i].glyphs
    } by {
      adds_font(self, @lines.size, font, candidate)
    }

    totals = List.filled_by(totals.size, i => Overflows {
      lines: totals[i].lines + counts[i].lines,
      glyphs: totals[i].glyphs.checked_add(counts[i].glyphs)
        else panic("a slot has fewer than 2^63 glyphs"),
    })
  }

  prove every i, candidate in candidates {
    totals[i].lines + @large_lines_out(@records.large, candidate)
        == @lines.count(line => line.overflowing_glyphs(candidate) > 0)
      and totals[i].glyphs == @lines.sum(line => line.overflowing_glyphs(candidate))
  } by {
    counts_every_line(self, @lines.size, candidate)
  }

  line_counts = @strings.line_counts()
  wide_lines = @count_wide(candidates)
  List.filled_by(totals.size, i => Overflows {
    ..totals[i],
    lines: totals[i].lines + @count_large(candidates[i]),
    tall_strings: @count_tall(line_counts, candidates[i]),
    wide_lines: wide_lines[i],
  })
}

fn Translation.count_tall(self, line_counts: [LineCount], candidate: Setting) -> Size {
  proved require @strings.has_line_counts(line_counts)
  claim result == @too_tall_at(candidate.line_height)

  room = @component.max_height else return 0
  fitting = line_counts.partition_point(lines => lines * candidate.line_height <= room)
  prove every i, lines in line_counts { (lines * candidate.line_height > room) == (i >= fitting) }
  prove line_counts.count(lines => lines * candidate.line_height > room)
    == line_counts.size - fitting
  line_counts.size - fitting
}

// Candidates often have a font size in common, which is counted once.
fn Translation.count_wide(self, candidates: [Setting]) -> List<Size> {
  claim result.size == candidates.size
  claim every i, candidate in candidates { result[i] == @too_wide_at(candidate.font_size) }

  if @component.max_width is none { return List.filled(candidates.size, 0) }

  var counted = Map<FontSize, Size>()
  candidates.map(candidate => {
    invariant every size, count in counted { count == @too_wide_at(size) }

    counted.get_or_insert_by(candidate.font_size, () => @count_wide_at(candidate.font_size))
  })
}

simd fn Translation.count_wide_at(self, size: FontSize) -> Size {
  proved require @component.max_width is not none
  claim result == @too_wide_at(size)

  proof sizes_count_as_lines(@largest_sizes, @lines, @component.max_width else 0, size)
  @largest_sizes.count(largest => largest < u16(size))
}

// Counts one font's glyphs, and those of its lines that are packed.
fn Translation.count_font(self, store: Store, font: Size, gauge: Gauge) -> List<Overflows> {
  require font < @fonts.size
  proved require @is_in(store)
  claim result.size == gauge.rooms.size
  claim every i, room in gauge.rooms {
    result[i].lines == records.count_packed(@records.all, font, room)
      and result[i].glyphs == spans.count_boxes(@fonts.value_at(font).glyphs.boxes, room)
  }

  // The first job counts the lines, and each of the others a part of the glyphs.
  glyphs = @fonts.value_at(font).glyphs
  jobs = parallel.filled_by(1 + glyphs.part_count(), job => {
    if job > 0 {
      return (List<Int>(), glyphs.count_part(store, gauge, job - 1))
    }

    (gauge.count_spans(@records.spans(font)), glyphs.count_rest(store, gauge))
  })

  (lines, rest) = jobs[0]
  List.filled_by(gauge.rooms.size, i => {
    var in_parts = 0
    for part in 0..glyphs.part_count() {
      invariant in_parts == glyphs.count_before(part, gauge.rooms[i])

      in_parts += jobs[part + 1].1[i]
    }

    Overflows { lines: lines[i], glyphs: in_parts + rest[i] }
  })
}

fn Translation.count_large(self, candidate: Setting) -> Size {
  claim result == @large_lines_out(@records.large, candidate)

  @records.large.count(
    record => record.crosses_top_or_bottom(candidate, @fonts.key_at(record.font))
  )
}

pub spec fn Translation.has_keys_below(self, count: Int) -> Bool {
  (every line in @lines { line.key < count }) and every key in @strings.keys { key < count }
}

// Whether the string with this key is a culprit on a row that allows this baseline.
pub spec fn Translation.is_culprit(self, key: Int, allowed_baseline: Pixels) -> Bool {
  @clips_ink(key, allowed_baseline) or @is_too_tall(key)
}

pub spec fn Translation.is_too_tall(self, key: Int) -> Bool {
  @component.max_height is some(room)
    and @strings.lines_of(key) * @component.design.line_height > room
}

// Whether a line with this key is clipped by its own design, or is taller than its row allows.
pub spec fn Translation.clips_ink(self, key: Int, allowed_baseline: Pixels) -> Bool {
  design = @component.design
  any line in @lines {
    line.key == key
      and not (line.is_inside(design, @component.max_width)
        and line.fits_above(allowed_baseline, design.font_size))
  }
}

// The design, with its top edge lowered if it has more room above than its row allows. Moving the
// baseline up instead would add room underneath, and hide the strings that the design clips there.
inline fn Translation.trimmed_design(self, allowed_baseline: Pixels) -> Setting {
  design = @component.design
  baseline = min(design.baseline, allowed_baseline)
  Setting { ..design, baseline, line_height: baseline + design.line_height - design.baseline }
}

// Returns the records of the lines that are culprits on a row that allows this baseline, in order.
pub fn Translation.clipped_lines(self, allowed_baseline: Pixels) -> List<Placed> {
  claim every key: Size {
    @clips_ink(key, allowed_baseline) == any placed in result { placed.record.key == key }
  }

  claim every placed in result { @has_font(placed.record.font) }

  design = @trimmed_design(allowed_baseline)
  rooms = @fonts.map((units_per_em, _) => room_of(design, units_per_em))
  prove every i, record in @records.all {
    record.crosses_any_side(rooms[record.font])
      == not @lines[i].is_inside(design, @component.max_width)
  } by {
    clipped_means_outside(@lines[i], record.font, design, @component.max_width)
  }

  @records.clipped(rooms)
}

pub spec fn Translation.has_font(self, font: Size) -> Bool { font < @fonts.size }

// Returns how much more room a line needs than its design and its row allow.
pub inline fn Translation.excess(self, record: Record, allowed_baseline: Pixels) -> Excess {
  proved require @has_font(record.font)

  record.excess(@trimmed_design(allowed_baseline), @fonts.key_at(record.font))
}

pub spec fn Translation.has_tall_strings(self, tall: [Tally]) -> Bool {
  every key: Size {
    @is_too_tall(key) == any tally in tall { tally.key == key }
  }
}

// Returns the strings that are too tall at the design's line height, in the order they were
// started.
pub fn Translation.tall_strings(self) -> List<Tally> {
  claim @has_tall_strings(result)

  @strings.tallies().filter(tally => @excess_height(tally) > 0)
}

pub fn Translation.excess_height(self, tally: Tally) -> Size {
  room = @component.max_height else return 0
  tally.excess(@component.design.line_height, room)
}
