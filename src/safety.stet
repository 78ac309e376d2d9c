// What it means for a setting to be safe for a slot. Only claims use these, and they go by the
// glyphs and keys that were supplied, and not by the measurements that are kept.

part of translation

// Whether a setting keeps to the component's limits, and shows all of every line.
pub spec fn Translation.is_safe(self, setting: Setting) -> Bool {
  @component.allows(setting)
    and (if @component.max_height is some(room) { @fits_height(room, setting.line_height) })
    and every line in @lines { line.is_inside(setting, @component.max_width) }
}

// Whether a setting cuts off none of the text, even if the component doesn't allow its sizes.
pub spec fn Translation.shows_all(self, setting: Setting) -> Bool {
  (every line in @lines { line.is_inside(setting, @component.max_width) })
    and if @component.max_height is some(room) {
      every key in @strings.keys { @strings.lines_of(key) * setting.line_height <= room }
    }
}

// Whether no safe line height is better than a setting's, at its font size and baseline.
pub spec fn Translation.has_best_line(self, setting: Setting) -> Bool {
  every other: Setting {
    if @is_safe(other) { not @component.has_better_line(other, setting) }
  }
}

// Whether any setting on this baseline is safe.
pub spec fn Translation.can_use(self, baseline: Pixels) -> Bool {
  any setting: Setting { setting.baseline == baseline and @is_safe(setting) }
}

// Whether so many pixels hold all the lines of each string, and one line even if there's no string.
pub spec fn Translation.fits_height(self, room: Int, line_height: Int) -> Bool {
  line_height <= room
    and every key in @strings.keys { @strings.lines_of(key) * line_height <= room }
}

// These three say that so many pixels hold every line at the smallest size.
pub spec fn Translation.fits_above(self, room: Int) -> Bool {
  every line in @lines { line.fits_above(room, @component.min_font_size) }
}

pub spec fn Translation.fits_below(self, room: Int) -> Bool {
  every line in @lines { line.fits_below(room, @component.min_font_size) }
}

pub spec fn Translation.fits_across(self, room: Int) -> Bool {
  every line in @lines { line.fits_across(room, @component.min_font_size) }
}

// Whether the baseline can go this far down without the slot's ink needing a taller line than its
// design has. The design's own baseline is always allowed.
pub spec fn Translation.allows(self, baseline: Int) -> Bool {
  design = @component.design
  room = design.line_height - baseline
  baseline <= design.baseline
    or (room >= 0 and every line in @lines { line.fits_below(room, design.font_size) })
}
