// One translated line, after its glyphs have been measured.

import ./cell { Setting }
import ./ink { InkBox }
import ./units { Pixels, Reach, UnitsPerEm }

// The key is its number among the catalog's keys.
pub data Line { key: Size, bounds: InkBox, units_per_em: UnitsPerEm }

// The whole pixels by which ink passes the top, the bottom and the width of a line box.
pub data Excess { above: Int, below: Int, width: Int }

pub fn Excess.total(self) -> Int { @above + @below + @width }

pub fn Excess.union(self, other: Excess) -> Excess {
  Excess {
    above: max(@above, other.above),
    below: max(@below, other.below),
    width: max(@width, other.width),
  }
}

pub fn Line.reach(self) -> Reach { Reach.of_line(@bounds, @units_per_em) }

// What it means for a line not to be clipped. Both sides of each comparison are multiplied by
// units_per_em, so nothing is rounded.
pub spec fn Line.is_inside(self, setting: Setting, max_width: Pixels?) -> Bool {
  width = max(@bounds.right, 0) - min(@bounds.left, 0)
  @bounds.top * setting.font_size <= setting.baseline * @units_per_em
    and @bounds.bottom * setting.font_size
      >= (setting.baseline - setting.line_height) * @units_per_em
    and if max_width is some(room) { width * setting.font_size <= room * @units_per_em }
}

// Returns how much more room the line needs than a setting gives it, or none if it has enough.
pub fn Line.excess(self, setting: Setting, max_width: Pixels?) -> Excess? {
  claim (result is none) == @is_inside(setting, max_width)

  reach = @reach()
  size = setting.font_size
  excess = Excess {
    above: max(reach.above.pixels(size) - setting.baseline, 0),
    below: max(reach.below.pixels(size) - (setting.line_height - setting.baseline), 0),
    width: if max_width is some(room) { max(reach.width.pixels(size) - room, 0) } else { 0 },
  }

  if excess.total() > 0 { excess } else { none }
}
