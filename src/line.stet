// One translated line, after its glyphs have been measured.

import ./cell { Setting }
import ./ink { InkBox }
import ./units { FontSize, FontUnits, Length, Pixels, Reach, UnitsPerEm }

// The key is its number among the catalog's keys.
pub data Line { key: Size, bounds: InkBox, units_per_em: UnitsPerEm }

// The whole pixels by which ink passes the top, the bottom and the width of a line box.
pub data Excess { above: Int, below: Int, width: Int }

pub fn Excess.total(self) -> Int { @above + @below + @width }

pub fn Excess.union(self, other: Excess) -> Excess {
  Excess {
    above: max(@above, other.above),
    below: max(@below, other.below),
    width: max(@width, other.width),
  }
}

pub inline fn Line.reach(self) -> Reach { Reach.of_line(@bounds, @units_per_em) }

// What it means for a line not to be clipped. Both sides of each comparison are multiplied by
// units_per_em, so nothing is rounded.
pub spec fn Line.is_inside(self, setting: Setting, max_width: Pixels?) -> Bool {
  width = max(@bounds.right, 0) - min(@bounds.left, 0)
  @bounds.top * setting.font_size <= setting.baseline * @units_per_em
    and @bounds.bottom * setting.font_size
      >= (setting.baseline - setting.line_height) * @units_per_em
    and if max_width is some(room) { width * setting.font_size <= room * @units_per_em }
}

// What's kept of a line: how far its ink goes above and below the baseline, and the pixels by which
// it's too wide at the design's size. The font is its number among the slot's fonts.
pub data Record { key: Size, font: Size, above: FontUnits, below: FontUnits, excess_width: Size }

pub inline fn Line.record(self, font: Size, size: FontSize, max_width: Pixels?) -> Record {
  reach = @reach()
  var excess_width = 0

  // Few lines are too wide, so the rest skip the division.
  room = max_width else 0
  if (max_width is not none) & (reach.width.units * size > room * @units_per_em) {
    excess_width = reach.width.pixels(size) - room
  }

  Record { key: @key, font, above: reach.above.units, below: reach.below.units, excess_width }
}

// Whether the line crosses the top or the bottom of a setting's line box.
pub inline fn Record.overflows(self, setting: Setting, units_per_em: UnitsPerEm) -> Bool {
  (@above * setting.font_size > setting.baseline * units_per_em)
    | (@below * setting.font_size > (setting.line_height - setting.baseline) * units_per_em)
}

// Returns how much more room the line needs than a setting of the design's size gives it.
pub inline fn Record.excess(self, setting: Setting, units_per_em: UnitsPerEm) -> Excess {
  above = Length { units: @above, units_per_em }.pixels(setting.font_size)
  below = Length { units: @below, units_per_em }.pixels(setting.font_size)
  Excess {
    above: max(above - setting.baseline, 0),
    below: max(below - (setting.line_height - setting.baseline), 0),
    width: @excess_width,
  }
}

// A line has an excess exactly when it would be clipped.
pub proof fn excess_means_clipped(line: Line, font: Size, setting: Setting, max_width: Pixels?) {
  spec record = line.record(font, setting.font_size, max_width)

  claim (record.excess(setting, line.units_per_em).total() == 0)
    == line.is_inside(setting, max_width)
}
