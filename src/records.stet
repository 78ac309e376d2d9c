// Keeps a record of each of a slot's lines, in order, and nearly always in eight bytes.

part proofs/records

import masks
import ./cell { Setting }
import ./line { Excess, Line }
import ./planes { Room, Span }
import ./units { FontSize, FontUnits, Length, Pixels, UnitsPerEm }

// What's kept of an inked line, to count it if a candidate clips it, and to name it as a culprit.
//
// `above` and `below` serve for any setting. The width would need too many bits, so a record only
// has the excess at the design's font size, which is all that a culprit needs. For other sizes,
// there's Translation.largest_sizes.
pub data Record {
  key: Size,           // Its number among the catalog's keys.
  font: Size,          // Its number among the slot's fonts.
  above: FontUnits,    // How far the ink goes above the baseline.
  below: FontUnits,    // How far it goes below.
  excess_width: Size,  // The pixels by which it passes max_width.
}

pub inline fn Record.new(
  line: Line,
  font: Size,
  design_size: FontSize,
  max_width: Pixels?,
) -> Record {
  reach = line.reach()
  var excess_width = 0

  // Few lines are too wide, so the rest skip the division.
  room = max_width else 0
  if (max_width is not none) & (reach.width.units * design_size > room * line.units_per_em) {
    excess_width = reach.width.pixels(design_size) - room
  }

  Record { key: line.key, font, above: reach.above.units, below: reach.below.units, excess_width }
}

// Whether a setting clips the line at the top or the bottom. Its width plays no part.
pub inline fn Record.crosses_top_or_bottom(
  self,
  setting: Setting,
  units_per_em: UnitsPerEm,
) -> Bool {
  (@above * setting.font_size > setting.baseline * units_per_em)
    | (@below * setting.font_size > (setting.line_height - setting.baseline) * units_per_em)
}

// Whether the line is clipped at the top or the bottom, or is too wide. The width is only known at
// the design's font size, so the room has to be for that size too.
pub inline fn Record.crosses_any_side(self, room: Room) -> Bool {
  (@above > room.above) | (@below > room.below) | (@excess_width > 0)
}

// Returns how much more room the line needs than a setting of the design's size gives it.
pub inline fn Record.excess(self, setting: Setting, units_per_em: UnitsPerEm) -> Excess {
  above = Length { units: @above, units_per_em }.pixels(setting.font_size)
  below = Length { units: @below, units_per_em }.pixels(setting.font_size)
  Excess {
    above: max(above - setting.baseline, 0),
    below: max(below - (setting.line_height - setting.baseline), 0),
    width: @excess_width,
  }
}

// A line has an excess exactly when it would be clipped. This is a law of Record.excess, and the
// only proof about it. It's proved for every line, so nothing has to call it.
pub proof fn excess_means_clipped(each: Line, font: Size, setting: Setting, max_width: Pixels?) {
  spec record = Record(each, font, setting.font_size, max_width)

  claim (record.excess(setting, each.units_per_em).total() == 0)
    == each.is_inside(setting, max_width)

  line.reach_is_exact(each, setting.baseline, setting.font_size)
  line.reach_is_exact(each, setting.line_height - setting.baseline, setting.font_size)
  line.reach_is_exact(each, max_width else 0, setting.font_size)
}

// From its lowest bit up, a word holds a record's above, font, below, excess_width and key. The
// font fills the gap that's left by putting the two sides where a Span has them, at bits 0 and 16.
const side_bits = 13
const font_bits = 3
const width_bits = 11
const key_bits = 24

const font_shift = side_bits
const below_shift = font_shift + font_bits
const width_shift = below_shift + side_bits
const key_shift = width_shift + width_bits

const side_mask = (1 << side_bits) - 1
const font_mask = (1 << font_bits) - 1
const width_mask = (1 << width_bits) - 1

// This word stands for a record that doesn't fit in one. It takes up the last font number.
const placeholder = u64.max_value()
const packed_fonts = (1 << font_bits) - 1

// Each record has a word. Those whose word is the placeholder are kept whole in `large`.
pub type Records {
  words: List<u64> = [],
  pub readonly large: List<Record> = [],
  pub readonly all: ProofOnly<List<Record>> = proof_only([]),
}
  claim @words.size == @all.size and every i, record in @all { @words[i] == word_of(record) }
  claim @large == large_among(@all)

pub fn Records.new() -> Records {
  claim result.all.is_empty()

  Records {}
}

pub inline fn Records.count(self) -> Size {
  claim result == @all.size

  @words.size
}

pub inline fn Records.add(edit self, record: Record) {
  claim @all == old @all + [record]

  fits = ((record.above | record.below) < 1 << side_bits)
    & (record.font < packed_fonts)
    & (record.excess_width < 1 << width_bits)
    & (record.key < 1 << key_bits)

  if not fits { @large.push(record) }
  @words.push(if fits { pack(record) } else { placeholder })
  @all = proof_only(@all + [record])
}

pub spec fn is_small(record: Record) -> Bool {
  record.above < 1 << side_bits
    and record.below < 1 << side_bits
    and record.font < packed_fonts
    and record.excess_width < 1 << width_bits
    and record.key < 1 << key_bits
}

pub spec fn large_among(records: [Record]) -> [Record] {
  records.filter(record => not is_small(record))
}

inline fn pack(record: Record) -> u64 {
  proved require is_small(record)

  u64(record.above)
    | (u64(record.font) << font_shift)
    | (u64(record.below) << below_shift)
    | (u64(record.excess_width) << width_shift)
    | (u64(record.key) << key_shift)
}

inline fn unpack(word: u64) -> Record {
  Record {
    above: Int(word & side_mask),
    font: Int((word >> font_shift) & font_mask),
    below: Int((word >> below_shift) & side_mask),
    excess_width: Int((word >> width_shift) & width_mask),
    key: Int(word >> key_shift),
  }
}

// Returns the spans of a font's lines, apart from the large ones, with some padding among them.
pub simd fn Records.spans(self, font: Size) -> List<Span> {
  claim every room: Room {
    planes.count_out(result, room) == count_packed(@all, font, room)
  }

  if font >= packed_fonts { return [] }

  var spans = List<Span>.filled(@words.size, 0)
  for index, word in @words { spans[index] = span_in(word, font) }

  prove every room: Room {
    planes.count_out(spans, room) == count_packed(@all, font, room)
  } by {
    spans_count_as_records(spans, @all, font, room)
  }

  spans
}

inline fn span_in(word: u64, font: Size) -> Span {
  require font < packed_fonts

  low = u32.wrap(word)
  is_in_font = low & (font_mask << font_shift) == u32(font) << font_shift
  if is_in_font { low & (side_mask | (side_mask << below_shift)) } else { 0 }
}

// How many of a font's lines stick out of a room, apart from the large ones.
pub spec fn count_packed(records: [Record], font: Int, room: Room) -> Int {
  records.count(record => {
    is_small(record)
      and record.font == font
      and (record.above > room.above or record.below > room.below)
  })
}

// A record, and how many came before it.
pub data Placed { place: Size, record: Record }

// Returns the lines that are too wide, or that stick out of the room for their font, in order.
pub fn Records.clipped(self, rooms: [Room]) -> List<Placed> {
  proved require every record in @all { record.font < rooms.size }
  claim result.map(placed => placed.record) == clipped_among(@all, rooms)

  // The placeholder's font has no room, so every large record gets looked at.
  var limits = [Room { above: 0, below: 0 }; packed_fonts + 1]
  for font, room in rooms.first_items(packed_fonts) { limits[font] = room }

  prove every i, record in @all {
    is_marked(@words[i], limits)
      == (not is_small(record) or record.crosses_any_side(rooms[record.font]))
  }

  var found = List<Placed>(), next_large: Size = 0, start: Size = 0
  while start < @words.size {
    invariant start <= @words.size and @has_found(found, next_large, rooms, start)

    group = @words[start..min(start + 64, @words.size)]

    // This fetches the next group, which has eight words in each cache line.
    for cache_line in 0..8 { group.prefetch(64 + 8 * cache_line) }

    var marks = marks_of(group, limits)
    spec var seen = 0
    while marks != 0 {
      invariant 0 <= seen <= group.size and @has_found(found, next_large, rooms, start + seen)
      invariant every k in 0..64 {
        has_bit(marks, k) == (seen <= k < group.size and is_marked(group[k], limits))
      }

      at = masks.first_set_bit(marks)
      marks = masks.clear_first_set_bit(marks)
      prove seen <= at < group.size and every k in seen..at { not is_marked(group[k], limits) }
      proof skips(self, rooms, start + seen, start + at)
      proof steps(self, rooms, start + at)
      proof unpacks(@all[start + at])
      spec seen = at + 1

      if group[at] != placeholder {
        found.push(Placed { place: start + at, record: unpack(group[at]) })
        continue
      }

      record = @large[next_large]
      next_large += 1
      if record.crosses_any_side(rooms[record.font]) {
        found.push(Placed { place: start + at, record })
      }
    }

    proof skips(self, rooms, start + seen, start + group.size)
    start += group.size
  }

  found
}

pub spec fn clipped_among(records: [Record], rooms: [Room]) -> [Record] {
  records.filter(record => rooms.get(record.font) is some(room) and record.crosses_any_side(room))
}

// Which lines are clipped is hard to predict, so they're marked without a branch.
inline fn marks_of(words: [u64], limits: [Room; packed_fonts + 1]) -> u64 {
  require words.size <= 64
  claim every k in 0..64 {
    has_bit(result, k) == (k < words.size and is_marked(words[k], limits))
  }

  var marks: u64 = 0
  for at, word in reverse words {
    invariant every k in 0..64 {
      has_bit(marks, k) == (at + k < words.size and is_marked(words[at + k], limits))
    }

    marks = (marks <<% 1) | u64(is_marked(word, limits))
  }

  marks
}

inline fn is_marked(word: u64, limits: [Room; packed_fonts + 1]) -> Bool {
  record = unpack(word)
  record.crosses_any_side(limits[record.font])
}
