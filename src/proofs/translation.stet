// Why a slot's fonts and records give the same answers as its glyphs.

part of translation

// A slot's reach says all that its glyphs do about whether they fit.
pub proof fn reach_is_exact(member: Translation, cell: Cell, room: Int, size: Int) {
  require member.has_cell(cell), room >= 0, size >= 0

  spec reach = cell.reach
  claim reach.above.is_within(room, size)
    == every each in member.lines { each.fits_above(room, size) }
  claim reach.below.is_within(room, size)
    == every each in member.lines { each.fits_below(room, size) }
  claim reach.width.is_within(room, size)
    == every each in member.lines { each.fits_across(room, size) }

  prove every each in member.lines {
    each.fits_above(room, size) == each.reach().above.is_within(room, size)
      and each.fits_below(room, size) == each.reach().below.is_within(room, size)
      and each.fits_across(room, size) == each.reach().width.is_within(room, size)
  } by {
    line.reach_is_exact(each, room, size)
  }
}

// The longest string says all that the others do about whether they fit.
pub proof fn height_is_exact(member: Translation, cell: Cell, room: Int, line_height: Int) {
  require member.has_cell(cell), line_height >= 0
  claim member.fits_height(room, line_height) == (cell.line_count() * line_height <= room)
}

pub proof fn cell_is_exact(member: Translation, cell: Cell, setting: Setting) {
  require member.has_cell(cell)
  claim cell.accepts(setting) == member.is_safe(setting)

  reach_is_exact(member, cell, setting.baseline, setting.font_size)
  reach_is_exact(member, cell, setting.line_height - setting.baseline, setting.font_size)
  reach_is_exact(member, cell, member.component.max_width else 0, setting.font_size)
  height_is_exact(member, cell, member.component.max_height else 0, setting.line_height)
}

pub proof fn allowance_is_exact(member: Translation, cell: Cell, baseline: Int) {
  require member.has_cell(cell)
  claim member.allows(baseline) == (baseline <= cell.allowed_baseline())

  design = member.component.design
  reach_is_exact(member, cell, max(design.line_height - baseline, 0), design.font_size)
}

proof fn glyphs_come_from_lines(lines: [Line], units_per_em: Int) {
  spec glyphs = glyphs_in(lines, units_per_em)
  claim every glyph in glyphs {
    any each in lines { each.units_per_em == units_per_em and each.glyphs.has(glyph) }
  }

  claim every each in lines {
    if each.units_per_em == units_per_em {
      every glyph in each.glyphs { glyphs.has(glyph) }
    }
  }

  if not lines.is_empty() {
    glyphs_come_from_lines(lines[..lines.size - 1], units_per_em)
  }
}

proof fn font_bounds_are_exact(member: Translation, units_per_em: UnitsPerEm) {
  spec glyphs = glyphs_in(member.lines, units_per_em)
  claim if member.fonts.get(units_per_em) is some(font) {
    font.bounds.is_bounds_of(glyphs)
  } else {
    not ink.has_ink(glyphs)
  }

  glyphs_come_from_lines(member.lines, units_per_em)
}

proof fn clipped_means_outside(each: Line, font: Size, setting: Setting, max_width: Pixels?) {
  spec record = Record(each, font, setting.font_size, max_width)
  claim record.crosses_any_side(room_of(setting, each.units_per_em))
    == not each.is_inside(setting, max_width)

  line.reach_is_exact(each, setting.baseline, setting.font_size)
  line.reach_is_exact(each, setting.line_height - setting.baseline, setting.font_size)
  line.reach_is_exact(each, max_width else 0, setting.font_size)
}

pub proof fn still_in(before: Store, after: Store, member: Translation) {
  require after.extends(before)
  claim if member.is_in(before) { member.is_in(after) }

  prove every _, font in member.fonts {
    if font.glyphs.is_in(before) { font.glyphs.is_in(after) }
  } by {
    spans.still_in(before, after, font.glyphs)
  }
}

proof fn has_no_glyphs(lines: [Line], units_per_em: Int) {
  claim if every each in lines { each.units_per_em != units_per_em } {
    glyphs_in(lines, units_per_em).is_empty()
  }

  if not lines.is_empty() { has_no_glyphs(lines[..lines.size - 1], units_per_em) }
}

// These two count among the first `end` lines, and only in the first few fonts.
spec fn Translation.glyphs_out(self, end: Int, fonts: Int, setting: Setting) -> Int {
  require 0 <= end <= @lines.size
  claim fonts > 0 or result == 0

  if end == 0 { return 0 }
  is_counted = @records.all[end - 1].font < fonts
  @glyphs_out(end - 1, fonts, setting)
    + if is_counted { @lines[end - 1].overflowing_glyphs(setting) } else { 0 }
}

spec fn Translation.packed_lines_out(self, end: Int, fonts: Int, setting: Setting) -> Int {
  require 0 <= end <= @lines.size
  claim 0 <= result <= end and (fonts > 0 or result == 0)

  if end == 0 { return 0 }
  record = @records.all[end - 1]
  is_counted = record.font < fonts and records.is_small(record)
  @packed_lines_out(end - 1, fonts, setting)
    + Int(is_counted and @lines[end - 1].overflowing_glyphs(setting) > 0)
}

spec fn Translation.large_lines_out(self, large: [Record], setting: Setting) -> Int {
  large.count(
    record => record.font < @fonts.size
      and record.crosses_top_or_bottom(setting, @fonts.key_at(record.font))
  )
}

spec fn Translation.is_total(self, total: Overflows, fonts: Int, setting: Setting) -> Bool {
  total.lines == @packed_lines_out(@lines.size, fonts, setting)
    and total.glyphs == @glyphs_out(@lines.size, fonts, setting)
}

proof fn line_overflows(each: Line, setting: Setting) {
  spec room = room_of(setting, each.units_per_em)
  spec reach = each.reach()
  claim each.overflowing_glyphs(setting) == spans.count_boxes(each.glyphs, room)
  claim (each.overflowing_glyphs(setting) > 0)
    == (reach.above.units > room.above or reach.below.units > room.below)
}

proof fn adds_font(member: Translation, end: Int, font: Size, setting: Setting) {
  require 0 <= end <= member.lines.size, font < member.fonts.size

  spec units_per_em = member.fonts.key_at(font)
  spec room = room_of(setting, units_per_em)
  claim member.glyphs_out(end, font + 1, setting)
    == member.glyphs_out(end, font, setting)
      + spans.count_boxes(glyphs_in(member.lines[..end], units_per_em), room)
  claim member.packed_lines_out(end, font + 1, setting)
    == member.packed_lines_out(end, font, setting)
      + records.count_packed(member.records.all[..end], font, room)

  if end > 0 {
    adds_font(member, end - 1, font, setting)
    line_overflows(member.lines[end - 1], setting)
  }
}

proof fn counts_every_line(member: Translation, end: Int, setting: Setting) {
  require 0 <= end <= member.lines.size

  spec lines = member.lines[..end]
  spec large = records.large_among(member.records.all[..end])
  claim member.glyphs_out(end, member.fonts.size, setting)
    == lines.sum(each => each.overflowing_glyphs(setting))
  claim member.packed_lines_out(end, member.fonts.size, setting)
      + member.large_lines_out(large, setting)
    == lines.count(each => each.overflowing_glyphs(setting) > 0)

  if end > 0 {
    counts_every_line(member, end - 1, setting)
    line_overflows(member.lines[end - 1], setting)
  }
}

proof fn sizes_count_as_lines(sizes: [u16], lines: [Line], room: Pixels, size: FontSize) {
  require sizes.size == lines.size
  require every i, each in lines { sizes[i] == each.largest_size(room) }
  claim sizes.count(largest => largest < size)
    == lines.count(each => not each.fits_across(room, size))

  if lines.last() is some(last) {
    sizes_count_as_lines(sizes[..sizes.size - 1], lines[..lines.size - 1], room, size)
    line.reach_is_exact(last, room, size)
  }
}

// The counts leave out no way in which text can be cut off.
pub proof fn clean_means_shown(
  member: Translation,
  candidates: [Setting],
  found: [Overflows],
  index: Int,
) {
  require member.has_overflows(candidates, found), 0 <= index < candidates.size

  spec candidate = candidates[index]
  claim found[index].is_clean() == member.shows_all(candidate)

  prove every each in member.lines {
    (each.overflowing_glyphs(candidate) == 0)
      == (each.fits_above(candidate.baseline, candidate.font_size)
        and each.fits_below(candidate.line_height - candidate.baseline, candidate.font_size))
  }

  prove (found[index].tall_strings == 0)
    == if member.component.max_height is some(room) {
      every key in member.strings.keys {
        member.strings.lines_of(key) * candidate.line_height <= room
      }
    }
}
