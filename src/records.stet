// Keeps a record of each of a slot's lines, in order, and nearly always in eight bytes.

import ./line { Record }
import ./planes { Room, Span }

// From the lowest bit up, a word holds these fields of a record:
//
//   above (13 bits), font (3), below (13), excess_width (11), key (24)
//
// That puts above and below where a Span has them. A record that doesn't fit goes in `large`, and
// its word is `placeholder`.
pub type Records { words: List<u64> = [], pub readonly large: List<Record> = [] }

const placeholder = u64.max_value()

// The eighth font number is the placeholder's.
const packed_fonts = 7

pub fn Records.new() -> Records { Records {} }

pub inline fn Records.add(edit self, record: Record) {
  fits = ((record.above | record.below) < 1 << 13)
    & (record.font < packed_fonts)
    & (record.excess_width < 1 << 11)
    & (record.key < 1 << 24)

  if not fits { @large.push(record) }
  @words.push(if fits { pack(record) } else { placeholder })
}

inline fn pack(record: Record) -> u64 {
  u64(record.above)
    | (u64(record.font) << 13)
    | (u64(record.below) << 16)
    | (u64(record.excess_width) << 29)
    | (u64(record.key) << 40)
}

inline fn unpack(word: u64) -> Record {
  Record {
    above: Int(word & 0x1fff),
    font: Int((word >> 13) & 7),
    below: Int((word >> 16) & 0x1fff),
    excess_width: Int((word >> 29) & 0x7ff),
    key: Int(word >> 40),
  }
}

// Returns the spans of a font's lines, apart from the large ones, with some padding among them.
pub simd fn Records.spans(self, font: Size) -> List<Span> {
  if font >= packed_fonts { return [] }

  var spans = List<Span>.filled(@words.size, 0)
  wanted = u32(font) << 13
  for index, word in @words {
    low = u32.wrap(word)
    spans[index] = if low & 0xe000 == wanted { low & 0x1fff_1fff } else { 0 }
  }

  spans
}

// Visits the lines that are too wide, or that stick out of the room for their font, in order.
pub inline fn Records.each_clipped(self, rooms: [Room], visit: fn(Record)) {
  // The placeholder's font has no room, so every large record gets looked at.
  var limits = [Room { above: 0, below: 0 }; packed_fonts + 1], next_large = 0
  for font, room in rooms.first_items(packed_fonts) { limits[font] = room }

  for group in @words.chunks(64) {
    for step in 0..8 { group.prefetch(64 + 8 * step) }

    // Which lines are clipped is hard to predict, so they're marked without a branch.
    var marks: u64 = 0
    for word in reverse group {
      record = unpack(word)
      marks = (marks <<% 1) | u64(is_clipped(record, limits[record.font]))
    }

    while marks != 0 {
      word = group[marks.trailing_zeros()]
      marks &= marks - 1
      if word != placeholder {
        visit(unpack(word))
        continue
      }

      record = @large[next_large]
      next_large += 1
      if is_clipped(record, rooms[record.font]) { visit(record) }
    }
  }
}

inline fn is_clipped(record: Record, room: Room) -> Bool {
  (record.above > room.above) | (record.below > room.below) | (record.excess_width > 0)
}
