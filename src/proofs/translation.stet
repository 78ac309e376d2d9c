// Why a slot's fonts and records give the same answers as its glyphs.

part of translation

// A slot's reach says all that its glyphs do about whether they fit.
pub proof fn reach_is_exact(member: Translation, cell: Cell, room: Int, size: Int) {
  require member.has_cell(cell), room >= 0, size >= 0

  spec reach = cell.reach
  claim reach.above.is_within(room, size)
    == every each in member.lines { each.fits_above(room, size) }
  claim reach.below.is_within(room, size)
    == every each in member.lines { each.fits_below(room, size) }
  claim reach.width.is_within(room, size)
    == every each in member.lines { each.fits_across(room, size) }

  prove every each in member.lines {
    each.fits_above(room, size) == each.reach().above.is_within(room, size)
      and each.fits_below(room, size) == each.reach().below.is_within(room, size)
      and each.fits_across(room, size) == each.reach().width.is_within(room, size)
  } by {
    line.reach_is_exact(each, room, size)
  }
}

// The longest string says all that the others do about whether they fit.
pub proof fn height_is_exact(member: Translation, cell: Cell, room: Int, line_height: Int) {
  require member.has_cell(cell), line_height >= 0
  claim member.fits_height(room, line_height) == (cell.line_count() * line_height <= room)
}

pub proof fn cell_is_exact(member: Translation, cell: Cell, setting: Setting) {
  require member.has_cell(cell)
  claim cell.accepts(setting) == member.is_safe(setting)

  reach_is_exact(member, cell, setting.baseline, setting.font_size)
  reach_is_exact(member, cell, setting.line_height - setting.baseline, setting.font_size)
  reach_is_exact(member, cell, member.component.max_width else 0, setting.font_size)
  height_is_exact(member, cell, member.component.max_height else 0, setting.line_height)
}

pub proof fn allowance_is_exact(member: Translation, cell: Cell, baseline: Int) {
  require member.has_cell(cell)
  claim member.allows(baseline) == (baseline <= cell.allowed_baseline())

  design = member.component.design
  reach_is_exact(member, cell, max(design.line_height - baseline, 0), design.font_size)
}

proof fn glyphs_come_from_lines(lines: [Line], units_per_em: Int) {
  spec glyphs = glyphs_in(lines, units_per_em)
  claim every glyph in glyphs {
    any each in lines { each.units_per_em == units_per_em and each.glyphs.has(glyph) }
  }

  claim every each in lines {
    if each.units_per_em == units_per_em {
      every glyph in each.glyphs { glyphs.has(glyph) }
    }
  }

  if not lines.is_empty() {
    glyphs_come_from_lines(lines[..lines.size - 1], units_per_em)
  }
}

proof fn font_bounds_are_exact(member: Translation, units_per_em: UnitsPerEm) {
  spec glyphs = glyphs_in(member.lines, units_per_em)
  claim if member.fonts.get(units_per_em) is some(font) {
    font.bounds.is_bounds_of(glyphs)
  } else {
    not ink.has_ink(glyphs)
  }

  glyphs_come_from_lines(member.lines, units_per_em)
}

pub proof fn still_in(before: Store, after: Store, member: Translation) {
  require after.extends(before)
  claim if member.is_in(before) { member.is_in(after) }

  prove every _, font in member.fonts {
    if font.glyphs.is_in(before) { font.glyphs.is_in(after) }
  } by {
    spans.still_in(before, after, font.glyphs)
  }
}

proof fn has_no_glyphs(lines: [Line], units_per_em: Int) {
  claim if every each in lines { each.units_per_em != units_per_em } {
    glyphs_in(lines, units_per_em).is_empty()
  }

  if not lines.is_empty() { has_no_glyphs(lines[..lines.size - 1], units_per_em) }
}
