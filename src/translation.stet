// Holds the measurements of all the lines that one component shows in one language.

import ./cell { Cell, Component, Setting }
import ./ink { InkBox }
import ./line { Line }
import ./planes { Room, Store }
import ./spans { Spans }
import ./units { Reach, UnitsPerEm }

// Names one language in one component.
pub data Slot { language: Text, component: Text }

pub fn Slot.new(language: Str, component: Str) -> Slot { Slot { language, component } }

// How many lines and glyphs would cross the top or the bottom of the line box.
pub data Overflows { lines: Int, glyphs: Int }

// The ink of the lines that are measured in the same font units.
type FontInk { bounds: InkBox, lines: Spans = Spans.new(), glyphs: Spans = Spans.new() }

pub type Translation {
  pub readonly slot: Slot,
  pub readonly component: Component,
  pub readonly lines: List<Line> = [],
  reach: Reach = Reach {},
  fonts: Map<UnitsPerEm, FontInk> = Map(),
}
  claim every line in @lines { @reach.covers(line.reach()) }

pub fn Translation.new(language: Str, take component: Component) -> Translation {
  Translation { slot: Slot(language, component.name), component }
}

pub fn Translation.add_line(
  edit self,
  edit store: Store,
  key: Size,
  units_per_em: UnitsPerEm,
  glyphs: [InkBox],
) {
  edit font = @fonts.get(units_per_em) else {
    // A blank line needs no room, and doesn't put its font in use.
    @fonts[units_per_em] = FontInk { bounds: ink.bounds(glyphs) else return }
    return @add_line(edit store, key, units_per_em, glyphs)
  }

  bounds = font.glyphs.add(edit store, glyphs) else return
  font.bounds = font.bounds.union(bounds)
  _ = font.lines.add(edit store, [bounds])

  line = Line { key, bounds, units_per_em }
  @reach = @reach.union(line.reach())
  @lines.push(line)
}

pub fn Translation.cell(self) -> Cell { Cell { component: @component, reach: @reach } }

// Whether a setting keeps to the component's limits, and shows all of every line.
pub spec fn Translation.is_safe(self, setting: Setting) -> Bool {
  @component.allows(setting)
    and every line in @lines { line.is_inside(setting, @component.max_width) }
}

pub fn Translation.ink_bounds(self) -> Map<UnitsPerEm, InkBox> {
  Map.of_pairs(@fonts.map((units_per_em, font) => (units_per_em, font.bounds)))
}

pub fn Translation.count_overflows(self, store: Store, candidates: [Setting]) -> List<Overflows> {
  var totals = List.filled(candidates.size, Overflows { lines: 0, glyphs: 0 })
  for units_per_em, font in @fonts {
    rooms = candidates.map(candidate => room_of(candidate, units_per_em))
    for index, count in font.lines.count_overflows(store, rooms) { totals[index].lines += count }
    for index, count in font.glyphs.count_overflows(store, rooms) { totals[index].glyphs += count }
  }

  totals
}

// Edges are whole numbers, so rounding the room down doesn't change which of them are inside it.
fn room_of(setting: Setting, units_per_em: UnitsPerEm) -> Room {
  claim every edge: Int {
    (edge <= result.above) == (edge * setting.font_size <= setting.baseline * units_per_em)
  }

  claim every edge: Int {
    (edge <= result.below)
      == (edge * setting.font_size <= (setting.line_height - setting.baseline) * units_per_em)
  }

  Room {
    above: setting.baseline * units_per_em / setting.font_size,
    below: (setting.line_height - setting.baseline) * units_per_em / setting.font_size,
  }
}
