// Keeps a record of each of a slot's lines, in order, and nearly always in eight bytes.

part proofs/records

import masks
import ./line { Record }
import ./planes { Room, Span }

// From the lowest bit up, a word holds these fields of a record:
//
//   above (13 bits), font (3), below (13), excess_width (11), key (24)
//
// That puts above and below where a Span has them. A record that doesn't fit goes in `large`, and
// its word is `placeholder`.
pub type Records {
  words: List<u64> = [],
  pub readonly large: List<Record> = [],
  pub readonly all: ProofOnly<List<Record>> = proof_only([]),
}
  claim @words.size == @all.size and every i, record in @all { @words[i] == word_of(record) }
  claim @large == large_among(@all)

const placeholder = u64.max_value()

// The eighth font number is the placeholder's.
const packed_fonts = 7

pub fn Records.new() -> Records {
  claim result.all.is_empty()

  Records {}
}

pub inline fn Records.count(self) -> Size {
  claim result == @all.size

  @words.size
}

pub inline fn Records.add(edit self, record: Record) {
  claim @all == old @all + [record]

  fits = ((record.above | record.below) < 1 << 13)
    & (record.font < packed_fonts)
    & (record.excess_width < 1 << 11)
    & (record.key < 1 << 24)

  if not fits { @large.push(record) }
  @words.push(if fits { pack(record) } else { placeholder })
  @all = proof_only(@all + [record])
}

pub spec fn is_small(record: Record) -> Bool {
  record.above < 1 << 13
    and record.below < 1 << 13
    and record.font < packed_fonts
    and record.excess_width < 1 << 11
    and record.key < 1 << 24
}

pub spec fn large_among(records: [Record]) -> [Record] {
  records.filter(record => not is_small(record))
}

inline fn pack(record: Record) -> u64 {
  require record.above < 1 << 13, record.font < packed_fonts, record.below < 1 << 13
  require record.excess_width < 1 << 11, record.key < 1 << 24

  u64(record.above)
    | (u64(record.font) << 13)
    | (u64(record.below) << 16)
    | (u64(record.excess_width) << 29)
    | (u64(record.key) << 40)
}

inline fn unpack(word: u64) -> Record {
  Record {
    above: Int(word & 0x1fff),
    font: Int((word >> 13) & 7),
    below: Int((word >> 16) & 0x1fff),
    excess_width: Int((word >> 29) & 0x7ff),
    key: Int(word >> 40),
  }
}

// Returns the spans of a font's lines, apart from the large ones, with some padding among them.
pub simd fn Records.spans(self, font: Size) -> List<Span> {
  claim every room: Room {
    planes.count_out(result, room) == count_packed(@all, font, room)
  }

  if font >= packed_fonts { return [] }

  var spans = List<Span>.filled(@words.size, 0)
  for index, word in @words { spans[index] = span_in(word, font) }

  prove every room: Room {
    planes.count_out(spans, room) == count_packed(@all, font, room)
  } by {
    spans_count_as_records(spans, @all, font, room)
  }

  spans
}

inline fn span_in(word: u64, font: Size) -> Span {
  require font < packed_fonts

  low = u32.wrap(word)
  if low & 0xe000 == u32(font) << 13 { low & 0x1fff_1fff } else { 0 }
}

// How many of a font's lines stick out of a room, apart from the large ones.
pub spec fn count_packed(records: [Record], font: Int, room: Room) -> Int {
  records.count(record => {
    is_small(record)
      and record.font == font
      and (record.above > room.above or record.below > room.below)
  })
}

// A record, and how many came before it.
pub data Placed { place: Size, record: Record }

// Returns the lines that are too wide, or that stick out of the room for their font, in order.
pub fn Records.clipped(self, rooms: [Room]) -> List<Placed> {
  proved require every record in @all { record.font < rooms.size }
  claim result.map(placed => placed.record) == clipped_among(@all, rooms)

  // The placeholder's font has no room, so every large record gets looked at.
  var limits = [Room { above: 0, below: 0 }; packed_fonts + 1]
  for font, room in rooms.first_items(packed_fonts) { limits[font] = room }

  prove every i, record in @all {
    is_marked(@words[i], limits) == (not is_small(record) or is_clipped(record, rooms[record.font]))
  }

  var found = List<Placed>(), next_large: Size = 0, start: Size = 0
  while start < @words.size {
    invariant start <= @words.size and @has_found(found, next_large, rooms, start)

    group = @words[start..min(start + 64, @words.size)]

    // This fetches the next group, which has eight words in each cache line.
    for cache_line in 0..8 { group.prefetch(64 + 8 * cache_line) }

    var marks = marks_of(group, limits)
    spec var seen = 0
    while marks != 0 {
      invariant 0 <= seen <= group.size and @has_found(found, next_large, rooms, start + seen)
      invariant every k in 0..64 {
        has_bit(marks, k) == (seen <= k < group.size and is_marked(group[k], limits))
      }

      at = masks.first_set_bit(marks)
      marks = masks.clear_first_set_bit(marks)
      prove seen <= at < group.size and every k in seen..at { not is_marked(group[k], limits) }
      proof skips(self, rooms, start + seen, start + at)
      proof steps(self, rooms, start + at)
      proof unpacks(@all[start + at])
      spec seen = at + 1

      if group[at] != placeholder {
        found.push(Placed { place: start + at, record: unpack(group[at]) })
        continue
      }

      record = @large[next_large]
      next_large += 1
      if is_clipped(record, rooms[record.font]) { found.push(Placed { place: start + at, record }) }
    }

    proof skips(self, rooms, start + seen, start + group.size)
    start += group.size
  }

  found
}

pub spec fn clipped_among(records: [Record], rooms: [Room]) -> [Record] {
  records.filter(record => rooms.get(record.font) is some(room) and is_clipped(record, room))
}

// Which lines are clipped is hard to predict, so they're marked without a branch.
inline fn marks_of(words: [u64], limits: [Room; packed_fonts + 1]) -> u64 {
  require words.size <= 64
  claim every k in 0..64 {
    has_bit(result, k) == (k < words.size and is_marked(words[k], limits))
  }

  var marks: u64 = 0
  for at, word in reverse words {
    invariant every k in 0..64 {
      has_bit(marks, k) == (at + k < words.size and is_marked(words[at + k], limits))
    }

    marks = (marks <<% 1) | u64(is_marked(word, limits))
  }

  marks
}

inline fn is_marked(word: u64, limits: [Room; packed_fonts + 1]) -> Bool {
  record = unpack(word)
  is_clipped(record, limits[record.font])
}

pub inline fn is_clipped(record: Record, room: Room) -> Bool {
  (record.above > room.above) | (record.below > room.below) | (record.excess_width > 0)
}
