// Holds the measurements of all the lines that one component shows in one language.

import parallel
import ./cell { Cell, Component, Setting }
import ./ink { InkBox }
import ./line { Excess, Line }
import ./planes { Gauge, Room, Store }
import ./records { Records }
import ./spans { Spans }
import ./units { FontUnits, Length, Pixels, Reach, UnitsPerEm }

// Names one language in one component.
pub data Slot { language: Text, component: Text }

pub fn Slot.new(language: Str, component: Str) -> Slot { Slot { language, component } }

// How many lines and glyphs would cross the top or the bottom of the line box.
pub data Overflows { lines: Int, glyphs: Int }

// The ink of the lines that are measured in the same font units.
type FontInk { bounds: InkBox, widest: FontUnits = 0, glyphs: Spans = Spans.new() }

fn FontInk.reach(self, units_per_em: UnitsPerEm) -> Reach {
  claim every line: Line {
    if line.units_per_em == units_per_em and @holds(line) { result.covers(line.reach()) }
  }

  Reach { ..Reach.of_line(@bounds, units_per_em), width: Length { units: @widest, units_per_em } }
}

spec fn FontInk.holds(self, line: Line) -> Bool {
  line.bounds.top <= @bounds.top
    and line.bounds.bottom >= @bounds.bottom
    and line.reach().width.units <= @widest
}

// Only the claims see `lines`, which has every inked line that was added.
pub type Translation {
  pub readonly slot: Slot,
  pub readonly component: Component,
  fonts: Map<UnitsPerEm, FontInk> = Map(),
  last_font: Size = 0,
  records: Records = Records(),
  lines: ProofOnly<List<Line>> = proof_only([]),
}
  claim every line in @lines {
    @fonts.get(line.units_per_em) is some(font) and font.holds(line)
  }

pub fn Translation.new(language: Str, take component: Component) -> Translation {
  Translation { slot: Slot(language, component.name), component }
}

pub inline fn Translation.add_line(
  edit self,
  edit store: Store,
  key: Size,
  units_per_em: UnitsPerEm,
  glyphs: [InkBox],
) {
  if @last_font >= @fonts.size or @fonts.key_at(@last_font) != units_per_em {
    @last_font = find_font(edit @fonts, units_per_em, glyphs) else return
  }

  edit font = @fonts.value_at(@last_font)
  bounds = font.glyphs.add(edit store, glyphs) else return  // A blank line needs no room.
  line = Line { key, bounds, units_per_em }
  font.bounds = font.bounds.union(bounds)
  font.widest = max(font.widest, line.reach().width.units)

  @records.add(line.record(@last_font, @component.design.font_size, @component.max_width))
  @lines = proof_only(@lines + [line])
}

// Returns a font's position. A new font is only added for a line that has ink.
fn find_font(
  edit fonts: Map<UnitsPerEm, FontInk>,
  units_per_em: UnitsPerEm,
  glyphs: [InkBox],
) -> Size? {
  if fonts.position(units_per_em) is some(position) { return position }
  fonts.position_or_insert(units_per_em, FontInk { bounds: try ink.bounds(glyphs) })
}

pub fn Translation.cell(self) -> Cell {
  claim result.component == @component
  claim every line in @lines { result.reach.covers(line.reach()) }

  var reach = Reach {}
  for units_per_em, font in @fonts {
    invariant every line in @lines { _rest.has(line.units_per_em) or reach.covers(line.reach()) }

    reach = reach.union(font.reach(units_per_em))
  }

  Cell { component: @component, reach }
}

// Whether a setting keeps to the component's limits, and shows all of every line.
pub spec fn Translation.is_safe(self, setting: Setting) -> Bool {
  @component.allows(setting)
    and every line in @lines { line.is_inside(setting, @component.max_width) }
}

pub fn Translation.ink_bounds(self) -> Map<UnitsPerEm, InkBox> {
  Map.of_pairs(@fonts.map((units_per_em, font) => (units_per_em, font.bounds)))
}

pub fn Translation.count_overflows(self, store: Store, candidates: [Setting]) -> List<Overflows> {
  var totals = List.filled(candidates.size, Overflows { lines: 0, glyphs: 0 })
  for font in 0..@fonts.size {
    glyphs = @fonts.value_at(font).glyphs
    gauge = Gauge(candidates.map(candidate => room_of(candidate, @fonts.key_at(font))))

    // The first job counts the lines, and each of the others a part of the glyphs.
    jobs = parallel.filled_by(1 + glyphs.part_count(), job => {
      if job > 0 {
        return (List<Int>(), glyphs.count_part(store, gauge, job - 1))
      }

      (gauge.count_spans(@records.spans(font)), glyphs.count_rest(store, gauge))
    })

    for (line_counts, glyph_counts) in jobs {
      for index, count in line_counts { totals[index].lines += count }
      for index, count in glyph_counts { totals[index].glyphs += count }
    }
  }

  for record in @records.large {
    units_per_em = @fonts.key_at(record.font)
    for index, candidate in candidates {
      totals[index].lines += Int(record.overflows(candidate, units_per_em))
    }
  }

  totals
}

// Passes on the key and the excess of each line that the design would clip on a baseline, in order.
pub inline fn Translation.each_clipped_line(self, baseline: Pixels, visit: fn(Size, Excess)) {
  design = Setting { ..@component.design, baseline }
  rooms = @fonts.map((units_per_em, _) => room_of(design, units_per_em))
  @records.each_clipped(rooms, record => {
    visit(record.key, record.excess(design, @fonts.key_at(record.font)))
  })
}

// Edges are whole numbers, so rounding the room down doesn't change which of them are inside it.
fn room_of(setting: Setting, units_per_em: UnitsPerEm) -> Room {
  claim every edge: Int {
    (edge <= result.above) == (edge * setting.font_size <= setting.baseline * units_per_em)
  }

  claim every edge: Int {
    (edge <= result.below)
      == (edge * setting.font_size <= (setting.line_height - setting.baseline) * units_per_em)
  }

  Room {
    above: setting.baseline * units_per_em / setting.font_size,
    below: (setting.line_height - setting.baseline) * units_per_em / setting.font_size,
  }
}
