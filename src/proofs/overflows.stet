// Why a slot's fonts and records give the same counts as its glyphs.

part of overflows

// These two count among the first `end` lines, and only in the first few fonts.
spec fn glyphs_out(member: Translation, end: Int, fonts: Int, setting: Setting) -> Int {
  require 0 <= end <= member.lines.size
  claim fonts > 0 or result == 0

  if end == 0 { return 0 }
  is_counted = member.records.all[end - 1].font < fonts
  glyphs_out(member, end - 1, fonts, setting)
    + if is_counted { member.lines[end - 1].overflowing_glyphs(setting) } else { 0 }
}

spec fn packed_lines_out(member: Translation, end: Int, fonts: Int, setting: Setting) -> Int {
  require 0 <= end <= member.lines.size
  claim 0 <= result <= end and (fonts > 0 or result == 0)

  if end == 0 { return 0 }
  record = member.records.all[end - 1]
  is_counted = record.font < fonts and records.is_small(record)
  packed_lines_out(member, end - 1, fonts, setting)
    + Int(is_counted and member.lines[end - 1].overflowing_glyphs(setting) > 0)
}

spec fn large_lines_out(member: Translation, large: [Record], setting: Setting) -> Int {
  large.count(
    record => record.font < member.fonts.size
      and record.crosses_top_or_bottom(setting, member.fonts.key_at(record.font))
  )
}

// The total has all the large lines, and the packed lines and the glyphs of the first few fonts.
spec fn is_total(member: Translation, total: Clipped, fonts: Int, setting: Setting) -> Bool {
  large = large_lines_out(member, member.records.large, setting)
  total.lines == large + packed_lines_out(member, member.lines.size, fonts, setting)
    and total.glyphs == glyphs_out(member, member.lines.size, fonts, setting)
}

proof fn line_overflows(each: Line, setting: Setting) {
  spec room = room_of(setting, each.units_per_em)
  spec reach = each.reach()
  claim each.overflowing_glyphs(setting) == spans.count_boxes(each.glyphs, room)
  claim (each.overflowing_glyphs(setting) > 0)
    == (reach.above.units > room.above or reach.below.units > room.below)
}

proof fn adds_font(member: Translation, end: Int, font: Size, setting: Setting) {
  require 0 <= end <= member.lines.size, font < member.fonts.size

  spec units_per_em = member.fonts.key_at(font)
  spec room = room_of(setting, units_per_em)
  claim glyphs_out(member, end, font + 1, setting)
    == glyphs_out(member, end, font, setting)
      + spans.count_boxes(translation.glyphs_in(member.lines[..end], units_per_em), room)
  claim packed_lines_out(member, end, font + 1, setting)
    == packed_lines_out(member, end, font, setting)
      + records.count_packed(member.records.all[..end], font, room)

  if end > 0 {
    adds_font(member, end - 1, font, setting)
    line_overflows(member.lines[end - 1], setting)
  }
}

proof fn counts_every_line(member: Translation, end: Int, setting: Setting) {
  require 0 <= end <= member.lines.size

  spec lines = member.lines[..end]
  spec large = records.large_among(member.records.all[..end])
  claim glyphs_out(member, end, member.fonts.size, setting)
    == lines.sum(each => each.overflowing_glyphs(setting))
  claim packed_lines_out(member, end, member.fonts.size, setting)
      + large_lines_out(member, large, setting)
    == lines.count(each => each.overflowing_glyphs(setting) > 0)

  if end > 0 {
    counts_every_line(member, end - 1, setting)
    line_overflows(member.lines[end - 1], setting)
  }
}

proof fn sizes_count_as_lines(sizes: [u16], lines: [Line], room: Pixels, size: FontSize) {
  require sizes.size == lines.size
  require every i, each in lines { sizes[i] == each.largest_size(room) }
  claim sizes.count(largest => largest < size)
    == lines.count(each => not each.fits_across(room, size))

  if lines.last() is some(last) {
    sizes_count_as_lines(sizes[..sizes.size - 1], lines[..lines.size - 1], room, size)
    line.reach_is_exact(last, room, size)
  }
}

// The counts leave out no way in which text can be cut off.
pub proof fn clean_means_shown(
  member: Translation,
  candidates: [Setting],
  found: [Overflows],
  index: Int,
) {
  require are_exact(member, candidates, found), 0 <= index < candidates.size

  spec candidate = candidates[index]
  claim found[index].is_clean() == member.shows_all(candidate)

  prove every each in member.lines {
    (each.overflowing_glyphs(candidate) == 0)
      == (each.fits_above(candidate.baseline, candidate.font_size)
        and each.fits_below(candidate.line_height - candidate.baseline, candidate.font_size))
  }

  prove (found[index].tall_strings == 0)
    == if member.component.max_height is some(room) {
      every key in member.strings.keys {
        member.strings.lines_of(key) * candidate.line_height <= room
      }
    }
}
