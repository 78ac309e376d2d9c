// Why a slot's fonts and records give the same answers as its glyphs.

part of translation

// A slot's reach says all that its glyphs do about whether they fit.
pub proof fn reach_is_exact(member: Translation, room: Int, size: Int) {
  require room >= 0, size >= 0

  spec reach = member.cell().reach
  claim reach.above.is_within(room, size)
    == every each in member.lines { each.fits_above(room, size) }
  claim reach.below.is_within(room, size)
    == every each in member.lines { each.fits_below(room, size) }
  claim reach.width.is_within(room, size)
    == every each in member.lines { each.fits_across(room, size) }

  prove every each in member.lines {
    each.fits_above(room, size) == each.reach().above.is_within(room, size)
      and each.fits_below(room, size) == each.reach().below.is_within(room, size)
      and each.fits_across(room, size) == each.reach().width.is_within(room, size)
  } by {
    line.reach_is_exact(each, room, size)
  }
}

pub proof fn cell_is_exact(member: Translation, setting: Setting) {
  claim member.cell().accepts(setting) == member.is_safe(setting)

  reach_is_exact(member, setting.baseline, setting.font_size)
  reach_is_exact(member, setting.line_height - setting.baseline, setting.font_size)
  reach_is_exact(member, member.component.max_width else 0, setting.font_size)
}

proof fn glyphs_come_from_lines(lines: [Line], units_per_em: Int) {
  spec glyphs = glyphs_in(lines, units_per_em)
  claim every glyph in glyphs {
    any each in lines { each.units_per_em == units_per_em and each.glyphs.has(glyph) }
  }

  claim every each in lines {
    if each.units_per_em == units_per_em {
      every glyph in each.glyphs { glyphs.has(glyph) }
    }
  }

  if not lines.is_empty() {
    glyphs_come_from_lines(lines[..lines.size - 1], units_per_em)
  }
}

proof fn font_bounds_are_exact(member: Translation, units_per_em: UnitsPerEm) {
  spec glyphs = glyphs_in(member.lines, units_per_em)
  claim if member.fonts.get(units_per_em) is some(font) {
    font.bounds.is_bounds_of(glyphs)
  } else {
    not ink.has_ink(glyphs)
  }

  glyphs_come_from_lines(member.lines, units_per_em)
}

proof fn clipped_means_outside(each: Line, font: Size, setting: Setting, max_width: Pixels?) {
  spec record = each.record(font, setting.font_size, max_width)
  claim records.is_clipped(record, room_of(setting, each.units_per_em))
    == not each.is_inside(setting, max_width)

  line.reach_is_exact(each, setting.baseline, setting.font_size)
  line.reach_is_exact(each, setting.line_height - setting.baseline, setting.font_size)
  line.reach_is_exact(each, max_width else 0, setting.font_size)
}

pub proof fn still_in(before: Store, after: Store, member: Translation) {
  require after.extends(before)
  claim if member.is_in(before) { member.is_in(after) }

  prove every _, font in member.fonts {
    if font.glyphs.is_in(before) { font.glyphs.is_in(after) }
  } by {
    spans.still_in(before, after, font.glyphs)
  }
}
