// Counts what each of some candidate settings would cut off in a slot.

part proofs/overflows

import parallel
import ./cell { Setting }
import ./line { Line }
import ./planes { Gauge, Store, room_of }
import ./records { Record, Records }
import ./spans { Spans }
import ./strings { LineCount }
import ./translation { Translation }
import ./units { FontSize, Pixels }

// How many lines and glyphs would cross the top or the bottom of the line box, how many strings
// would be taller than max_height, and how many lines would be wider than max_width.
pub data Overflows { lines: Int, glyphs: Int, tall_strings: Int = 0, wide_lines: Int = 0 }

// Whether every count is zero.
pub spec fn Overflows.is_clean(self) -> Bool { self == Overflows { lines: 0, glyphs: 0 } }

// How many lines and glyphs would cross the top or the bottom of the line box.
data Clipped { lines: Int, glyphs: Int }

inline fn Clipped.plus(self, other: Clipped) -> Clipped {
  proved require 0 <= @lines + other.lines <= Int.max_value()

  Clipped {
    lines: @lines + other.lines,
    glyphs: @glyphs.checked_add(other.glyphs) else panic("a slot has fewer than 2^63 glyphs"),
  }
}

// Whether these are the counts that a plain scan of every glyph finds for each candidate.
pub spec fn are_exact(member: Translation, candidates: [Setting], found: [Overflows]) -> Bool {
  found.size == candidates.size and every i, candidate in candidates {
    found[i].lines == clipped_lines_at(member, candidate)
      and found[i].glyphs == clipped_glyphs_at(member, candidate)
      and found[i].tall_strings == too_tall_at(member, candidate.line_height)
      and found[i].wide_lines == too_wide_at(member, candidate.font_size)
  }
}

spec fn clipped_lines_at(member: Translation, setting: Setting) -> Int {
  member.lines.count(line => line.overflowing_glyphs(setting) > 0)
}

spec fn clipped_glyphs_at(member: Translation, setting: Setting) -> Int {
  member.lines.sum(line => line.overflowing_glyphs(setting))
}

spec fn too_tall_at(member: Translation, line_height: Int) -> Int {
  room = member.component.max_height else return 0
  member.strings.taller_than(room, line_height)
}

spec fn too_wide_at(member: Translation, size: Int) -> Int {
  room = member.component.max_width else return 0
  member.lines.count(line => not line.fits_across(room, size))
}

pub fn count(member: Translation, store: Store, candidates: [Setting]) -> List<Overflows> {
  proved require member.is_in(store)
  claim are_exact(member, candidates, result)

  clipped = count_clipped(member, store, candidates)
  tall = count_tall(member, candidates)
  wide = count_wide(member, candidates)
  List.filled_by(candidates.size, i => Overflows {
    lines: clipped[i].lines,
    glyphs: clipped[i].glyphs,
    tall_strings: tall[i],
    wide_lines: wide[i],
  })
}

// The vector code works in font units, so it counts one font at a time. It can't see the lines
// whose records are too large to pack, so the totals start with those.
fn count_clipped(member: Translation, store: Store, candidates: [Setting]) -> List<Clipped> {
  proved require member.is_in(store)
  claim result.size == candidates.size
  claim every i, candidate in candidates {
    result[i].lines == clipped_lines_at(member, candidate)
      and result[i].glyphs == clipped_glyphs_at(member, candidate)
  }

  var totals = count_large_lines(member, candidates).map(lines => Clipped { lines, glyphs: 0 })
  for font in 0..member.fonts.size {
    invariant every i, candidate in candidates { is_total(member, totals[i], font, candidate) }

    units_per_em = member.fonts.key_at(font)
    gauge = Gauge(candidates.map(candidate => room_of(candidate, units_per_em)))
    counts = count_font(member, store, font, gauge)
    prove every i, candidate in candidates {
      packed_lines_out(member, member.lines.size, font + 1, candidate)
          == packed_lines_out(member, member.lines.size, font, candidate) + counts[i].lines
        and glyphs_out(member, member.lines.size, font + 1, candidate)
          == totals[i].glyphs + counts[i].glyphs
    } by {
      adds_font(member, member.lines.size, font, candidate)
    }

    totals = List.filled_by(totals.size, i => totals[i].plus(counts[i]))
  }

  prove every i, candidate in candidates {
    totals[i].lines == clipped_lines_at(member, candidate)
      and totals[i].glyphs == clipped_glyphs_at(member, candidate)
  } by {
    counts_every_line(member, member.lines.size, candidate)
  }

  totals
}

// So many records take 20 KB, and stay in the cache while every candidate is tried on them.
const batch_size = 512

fn count_large_lines(member: Translation, candidates: [Setting]) -> List<Int> {
  claim result.size == candidates.size
  claim every i, candidate in candidates {
    result[i] == large_lines_out(member, member.records.large, candidate)
  }

  large = member.records.large
  var counts = List.filled(candidates.size, 0), start: Size = 0
  while start < large.size {
    invariant start <= large.size and counts.size == candidates.size
    invariant every i, candidate in candidates {
      counts[i] == large_lines_out(member, large[..start], candidate)
    }

    batch = large[start..min(start + batch_size, large.size)]
    counts = List.filled_by(counts.size, i => counts[i] + count_batch(member, batch, candidates[i]))
    start += batch.size
  }

  counts
}

fn count_batch(member: Translation, batch: [Record], candidate: Setting) -> Size {
  proved require every record in batch { record.font < member.fonts.size }
  claim result == large_lines_out(member, batch, candidate)

  batch.count(record => record.crosses_top_or_bottom(candidate, member.fonts.key_at(record.font)))
}

// Counts one font's packed lines and all its glyphs. Each job returns its share of those counts.
// They're in one parallel loop because nesting one for the parts takes about a third longer.
fn count_font(member: Translation, store: Store, font: Size, gauge: Gauge) -> List<Clipped> {
  require font < member.fonts.size
  proved require member.is_in(store)
  claim result.size == gauge.rooms.size
  claim every i, room in gauge.rooms {
    result[i].lines == records.count_packed(member.records.all, font, room)
      and result[i].glyphs == spans.count_boxes(member.fonts.value_at(font).glyphs.boxes, room)
  }

  glyphs = member.fonts.value_at(font).glyphs
  shares = parallel.filled_by(1 + glyphs.part_count(), job => {
    if job == 0 {
      count_lines_and_rest(member.records, font, glyphs, store, gauge)
    } else {
      glyphs.count_part(store, gauge, job - 1).map(count => Clipped { lines: 0, glyphs: count })
    }
  })

  List.filled_by(gauge.rooms.size, i => {
    var total = shares[0][i]
    for job in 1..shares.size {
      invariant total.lines == shares[0][i].lines
      invariant total.glyphs == shares[0][i].glyphs + glyphs.count_before(job - 1, gauge.rooms[i])

      total = total.plus(shares[job][i])
    }

    total
  })
}

// Counts what's in no part: a font's packed lines, and the glyphs that are left over.
fn count_lines_and_rest(
  lines: Records,
  font: Size,
  glyphs: Spans,
  store: Store,
  gauge: Gauge,
) -> List<Clipped> {
  proved require glyphs.is_in(store)
  claim result.size == gauge.rooms.size
  claim every i, room in gauge.rooms {
    in_parts = glyphs.count_before(glyphs.part_count(), room)
    result[i].lines == records.count_packed(lines.all, font, room)
      and result[i].glyphs == spans.count_boxes(glyphs.boxes, room) - in_parts
  }

  packed = gauge.count_spans(lines.spans(font))
  rest = glyphs.count_rest(store, gauge)
  List.filled_by(gauge.rooms.size, i => Clipped { lines: packed[i], glyphs: rest[i] })
}

fn count_tall(member: Translation, candidates: [Setting]) -> List<Size> {
  claim result.size == candidates.size
  claim every i, candidate in candidates { result[i] == too_tall_at(member, candidate.line_height) }

  room = member.component.max_height else return List.filled(candidates.size, 0)
  line_counts = member.strings.line_counts()
  candidates.map(candidate => count_tall_at(line_counts, room, candidate.line_height))
}

fn count_tall_at(line_counts: [LineCount], room: Pixels, line_height: Pixels) -> Size {
  proved require line_counts.is_sorted()
  claim result == line_counts.count(lines => lines * line_height > room)

  fitting = line_counts.partition_point(lines => lines * line_height <= room)
  prove every i, lines in line_counts { (lines * line_height > room) == (i >= fitting) }
  line_counts.size - fitting
}

// Candidates often have a font size in common, which is counted once.
fn count_wide(member: Translation, candidates: [Setting]) -> List<Size> {
  claim result.size == candidates.size
  claim every i, candidate in candidates { result[i] == too_wide_at(member, candidate.font_size) }

  if member.component.max_width is none { return List.filled(candidates.size, 0) }

  var counted = Map<FontSize, Size>()
  candidates.map(candidate => {
    invariant every size, lines in counted { lines == too_wide_at(member, size) }

    counted.get_or_insert_by(candidate.font_size, () => count_wide_at(member, candidate.font_size))
  })
}

simd fn count_wide_at(member: Translation, size: FontSize) -> Size {
  proved require member.component.max_width is not none
  claim result == too_wide_at(member, size)

  spec room = member.component.max_width else 0
  proof sizes_count_as_lines(member.largest_sizes, member.lines, room, size)
  member.largest_sizes.count(largest => largest < u16(size))
}
