// One translated line, after its glyphs have been measured.

import ./cell { Setting }
import ./ink { InkBox }
import ./units { Pixels, Reach, UnitsPerEm }

pub data Line { bounds: InkBox, units_per_em: UnitsPerEm }

pub fn Line.reach(self) -> Reach { Reach.of_line(@bounds, @units_per_em) }

// What it means for a line not to be clipped. Both sides of each comparison are multiplied by
// units_per_em, so nothing is rounded.
pub spec fn Line.is_inside(self, setting: Setting, max_width: Pixels?) -> Bool {
  width = max(@bounds.right, 0) - min(@bounds.left, 0)
  @bounds.top * setting.font_size <= setting.baseline * @units_per_em
    and @bounds.bottom * setting.font_size
      >= (setting.baseline - setting.line_height) * @units_per_em
    and if max_width is some(room) { width * setting.font_size <= room * @units_per_em }
}
