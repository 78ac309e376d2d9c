// Holds the measurements of all the lines that one component shows in one language.

part safety, proofs/translation

import ./cell { Cell, Component, Setting }
import ./ink { InkBox }
import ./line { Line }
import ./planes { Store }
import ./records { Record, Records }
import ./slot { Slot }
import ./spans { Spans }
import ./strings { Strings }
import ./units { FontUnits, Length, Pixels, Reach, UnitsPerEm }

// The ink of the lines that are measured in the same font units.
pub type FontInk { bounds: InkBox, widest: FontUnits = 0, pub readonly glyphs: Spans = Spans.new() }

fn FontInk.reach(self, units_per_em: UnitsPerEm) -> Reach {
  claim every line: Line {
    if line.units_per_em == units_per_em and @holds(line) { result.covers(line.reach()) }
  }

  Reach { ..Reach.of_line(@bounds, units_per_em), width: Length { units: @widest, units_per_em } }
}

spec fn FontInk.holds(self, line: Line) -> Bool {
  @bounds.holds(line.bounds) and line.reach().width.units <= @widest
}

// Each of the font's extremes comes from one of its lines.
spec fn FontInk.is_tight(self, units_per_em: UnitsPerEm, lines: [Line]) -> Bool {
  (any line in lines {
    line.units_per_em == units_per_em and line.bounds.left == @bounds.left
  })
    and (any line in lines {
      line.units_per_em == units_per_em and line.bounds.bottom == @bounds.bottom
    })
    and (any line in lines {
      line.units_per_em == units_per_em and line.bounds.right == @bounds.right
    })
    and (any line in lines {
      line.units_per_em == units_per_em and line.bounds.top == @bounds.top
    })
    and (any line in lines {
      line.units_per_em == units_per_em and line.reach().width.units == @widest
    })
}

// Only the claims see `lines`, which has every inked line that was added.
pub type Translation {
  pub readonly slot: Slot,
  pub readonly component: Component,
  pub readonly fonts: Map<UnitsPerEm, FontInk> = Map(),
  last_font: Size = 0,
  pub readonly records: Records = Records(),

  // Each line's largest font size within max_width, if that's given. This is for counting wide
  // lines at any size, and a record's excess_width is for a culprit's pixels at the design's. Both
  // are rounded, so neither can be worked out from the other.
  pub readonly largest_sizes: List<u16> = [],

  pub readonly strings: Strings = Strings(),  // This stays empty if there's no max_height.
  pub readonly lines: ProofOnly<List<Line>> = proof_only([]),
}
  claim every line in @lines {
    @fonts.get(line.units_per_em) is some(font) and font.holds(line)
  }
  claim every units_per_em, font in @fonts { font.is_tight(units_per_em, @lines) }
  claim every units_per_em, font in @fonts { font.glyphs.boxes == glyphs_in(@lines, units_per_em) }
  claim @component.max_height is not none or @strings.keys.is_empty()
  claim if @component.max_width is some(room) {
    @largest_sizes.size == @lines.size
      and every i, line in @lines { @largest_sizes[i] == line.largest_size(room) }
  }
  claim @records.all.size == @lines.size
  claim every i, record in @records.all {
    record.font < @fonts.size
      and @fonts.entry_list()[record.font].key == @lines[i].units_per_em
      and record
        == Record(@lines[i], record.font, @component.design.font_size, @component.max_width)
  }

pub fn Translation.new(language: Str, take component: Component) -> Translation {
  Translation { slot: Slot(language, component.name), component }
}

// Whether this is the store that has the slot's glyphs.
pub spec fn Translation.is_in(self, store: Store) -> Bool {
  every _, font in @fonts { font.glyphs.is_in(store) }
}

pub inline fn Translation.add_line(
  edit self,
  edit store: Store,
  key: Size,
  units_per_em: UnitsPerEm,
  glyphs: [InkBox],
) {
  claim @has_added(old self, key, units_per_em, glyphs)
  claim store.extends(old store) and if (old self).is_in(old store) { @is_in(store) }

  if @component.max_height is not none { @strings.add_line(key, @records.count()) }

  proof has_no_glyphs(@lines, units_per_em)
  if @last_font >= @fonts.size or @fonts.key_at(@last_font) != units_per_em {
    @last_font = find_font(edit @fonts, units_per_em, glyphs) else return
  }

  edit font = @fonts.value_at(@last_font)
  found = font.glyphs.add(edit store, glyphs)
  proof still_in(old store, store, old self)
  bounds = found else return  // A blank line has no ink to keep.
  line = Line(key, bounds, units_per_em, glyphs)
  font.bounds = font.bounds.union(bounds)
  font.widest = max(font.widest, line.reach().width.units)

  @records.add(Record(line, @last_font, @component.design.font_size, @component.max_width))
  if @component.max_width is some(room) { @largest_sizes.push(line.largest_size(room)) }
  @lines = proof_only(@lines + [line])
}

// Whether the only change since `before` is one more line. Its string counts it if there's a
// max_height, and all its glyphs are kept if any has ink.
pub spec fn Translation.has_added(
  self,
  before: Translation,
  key: Size,
  units_per_em: Int,
  glyphs: [InkBox],
) -> Bool {
  if @slot != before.slot or @component != before.component { return false }
  counted = if @component.max_height is none { [] } else { [key] }
  if @strings.keys != before.strings.keys + counted { return false }
  if not ink.has_ink(glyphs) { return identical(@lines, before.lines) }
  @lines.last() is some(added)
    and identical(@lines, before.lines + [added])
    and added.key == key
    and added.units_per_em == units_per_em
    and added.glyphs == glyphs
}

// Returns a font's position. A new font is only added for a line that has ink.
fn find_font(
  edit fonts: Map<UnitsPerEm, FontInk>,
  units_per_em: UnitsPerEm,
  glyphs: [InkBox],
) -> Size? {
  if fonts.position(units_per_em) is some(position) { return position }
  fonts.position_or_insert(units_per_em, FontInk { bounds: try ink.bounds(glyphs) })
}

pub fn Translation.cell(self) -> Cell {
  claim @has_cell(result)

  var reach = Reach {}
  for units_per_em, font in @fonts {
    invariant every line in @lines { _rest.has(line.units_per_em) or reach.covers(line.reach()) }
    invariant is_reached(reach, @lines)

    reach = reach.union(font.reach(units_per_em))
  }

  Cell { component: @component, reach, longest: @strings.longest() }
}

// Whether a cell has the slot's component, the reach of all its ink and its longest string.
pub spec fn Translation.has_cell(self, cell: Cell) -> Bool {
  cell.component == @component
    and (every line in @lines { cell.reach.covers(line.reach()) })
    and is_reached(cell.reach, @lines)
    and @strings.has_longest(cell.longest)
}

// Each side of the reach is nothing, or else is that of a line.
pub spec fn is_reached(reach: Reach, lines: [Line]) -> Bool {
  (reach.above.units == 0 or any line in lines { line.reach().above == reach.above })
    and (reach.below.units == 0 or any line in lines { line.reach().below == reach.below })
    and (reach.width.units == 0 or any line in lines { line.reach().width == reach.width })
}

// The glyphs of all the lines that are measured in these units.
pub spec fn glyphs_in(lines: [Line], units_per_em: Int) -> [InkBox] {
  last = lines.last() else return []
  earlier = glyphs_in(lines[..lines.size - 1], units_per_em)
  if last.units_per_em == units_per_em { earlier + last.glyphs } else { earlier }
}

// Whether these are the bounds that a plain scan finds for each units_per_em that has ink.
pub spec fn Translation.has_bounds(self, found: Map<UnitsPerEm, InkBox>) -> Bool {
  every units_per_em: UnitsPerEm {
    glyphs = glyphs_in(@lines, units_per_em)
    if found.get(units_per_em) is some(bounds) {
      bounds.is_bounds_of(glyphs)
    } else {
      not ink.has_ink(glyphs)
    }
  }
}

pub fn Translation.ink_bounds(self) -> Map<UnitsPerEm, InkBox> {
  claim @has_bounds(result)

  prove every units_per_em: UnitsPerEm {
    if @fonts.get(units_per_em) is some(font) {
      font.bounds.is_bounds_of(glyphs_in(@lines, units_per_em))
    } else {
      not ink.has_ink(glyphs_in(@lines, units_per_em))
    }
  } by {
    font_bounds_are_exact(self, units_per_em)
  }

  Map.of_pairs(@fonts.map((units_per_em, font) => (units_per_em, font.bounds)))
}

pub spec fn Translation.has_keys_below(self, count: Int) -> Bool {
  (every line in @lines { line.key < count }) and every key in @strings.keys { key < count }
}
