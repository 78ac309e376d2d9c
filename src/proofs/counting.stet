// Why comparing a block's planes with a limit counts the spans that pass it.

part of planes

spec fn all_if(condition: Bool) -> u32 {
  if condition { 0xffff_ffff } else { 0 }
}

// One of the quartet's limits has been filled in for its lowest `bits` bits.
spec fn Quartet.is_limit(self, n: Int, limit: u16, bits: Int) -> Bool {
  require 0 <= n < 4, bits <= 16

  @ends[16][n] == all_if(true) and every bit in 0..bits {
    @zeros[bit][n] == all_if(not has_bit32(limit, bit))
      and @ends[bit][n] == all_if(u32(limit) >> bit == 0)
  }
}

spec fn has_limit(quartets: [Quartet], index: Int, limit: u16) -> Bool {
  0 <= index < 4 * quartets.size and quartets[index / 4].is_limit(index % 4, limit, 16)
}

spec fn overruled(greater: u32, word: u32, zero: u32) -> u32 {
  (greater & word) | (zero & (greater | word))
}

// What a lane holds once its lowest `bits` planes have been compared with one of the limits.
spec fn greater_after(planes: [Plane], bits: Int, quartet: Quartet, n: Int, k: Int) -> u32 {
  require 0 <= bits <= planes.size <= 16, 0 <= n < 4, 0 <= k < 16

  if bits == 0 { return 0 }
  overruled(
    greater_after(planes, bits - 1, quartet, n, k),
    planes[bits - 1][k],
    quartet.zeros[bits - 1][n],
  )
}

spec fn is_greater(greater: Plane, planes: [Plane], bits: Int, quartet: Quartet, n: Int) -> Bool {
  require 0 <= bits <= planes.size <= 16, 0 <= n < 4

  every k in 0..16 { greater[k] == greater_after(planes, bits, quartet, n, k) }
}

spec fn is_compared(marks: Plane, planes: [Plane], quartet: Quartet, n: Int) -> Bool {
  require planes.size <= 16, 0 <= n < 4

  every k in 0..16 {
    marks[k] == greater_after(planes, planes.size, quartet, n, k) & quartet.ends[planes.size][n]
  }
}

spec fn low_bits(number: u32, bits: Int) -> u32 {
  require 0 <= bits <= 16

  number & ((u32(1) << bits) - 1)
}

proof fn compares_next_bit(greater: u32, word: u32, row: Int, number: u32, limit: u32, bit: Int) {
  require 0 <= row < 32, 0 <= bit < 16
  require has_bit32(greater, row) == (low_bits(number, bit) > low_bits(limit, bit))
  require has_bit32(word, row) == has_bit32(number, bit)
  claim has_bit32(overruled(greater, word, all_if(not has_bit32(limit, bit))), row)
    == (low_bits(number, bit + 1) > low_bits(limit, bit + 1)) by bits
}

proof fn compares_low_bits(
  planes: [Plane],
  bits: Int,
  quartet: Quartet,
  n: Int,
  k: Int,
  row: Int,
  number: u32,
  limit: u16,
) {
  require 0 <= bits <= planes.size <= 16, 0 <= n < 4, 0 <= k < 16, 0 <= row < 32
  require quartet.is_limit(n, limit, 16)
  require every bit, plane in planes { has_bit32(plane[k], row) == has_bit32(number, bit) }
  claim has_bit32(greater_after(planes, bits, quartet, n, k), row)
    == (low_bits(number, bits) > low_bits(limit, bits))

  if bits > 0 {
    compares_low_bits(planes, bits - 1, quartet, n, k, row, number, limit)
    compares_next_bit(
      greater_after(planes, bits - 1, quartet, n, k),
      planes[bits - 1][k],
      row,
      number,
      limit,
      bits - 1,
    )
  }
}

// A limit with more bits than the number is never passed.
proof fn compares_high_bits(greater: u32, row: Int, number: u32, limit: u16, bits: Int) {
  require 0 <= row < 32, 0 <= bits <= 16, number >> bits == 0
  require has_bit32(greater, row) == (low_bits(number, bits) > low_bits(limit, bits))
  claim has_bit32(greater & all_if(u32(limit) >> bits == 0), row) == (number > limit) by bits
}

// The plane has a bit for each span that passes the limit on one side.
spec fn is_marked(marks: Plane, spans: [Span], shift: Int, limit: u16) -> Bool {
  require spans.size == block_size

  every k in 0..16 {
    every row in 0..32 {
      has_bit32(marks[k], row) == (half(span_at(spans, row, k), shift) > limit)
    }
  }
}

proof fn marks_greater(
  planes: [Plane],
  shift: Int,
  spans: [Span],
  quartets: [Quartet],
  index: Int,
  limit: u16,
  marks: Plane,
) {
  require spans.size == block_size, shift == 0 or shift == 16, is_side(planes, shift, spans)
  require has_limit(quartets, index, limit),
    is_compared(marks, planes, quartets[index / 4], index % 4)
  claim is_marked(marks, spans, shift, limit)

  quartet = quartets[index / 4]
  n = index % 4

  prove every k in 0..16 {
    every row in 0..32 {
      has_bit32(marks[k], row) == (half(span_at(spans, row, k), shift) > limit)
    }
  } by {
    span = span_at(spans, row, k)

    compares_low_bits(planes, planes.size, quartet, n, k, row, half(span, shift), limit)
    compares_high_bits(
      greater_after(planes, planes.size, quartet, n, k),
      row,
      half(span, shift),
      limit,
      planes.size,
    )
  }
}

spec fn ones_below(word: u32, end: Int) -> Int {
  range_list(0, end).sum(row => Int(has_bit32(word, row)))
}

proof fn counts_low_ones(word: u32, end: Int) {
  require 0 <= end <= 32
  claim (word & u32((u64(1) << end) - 1)).count_ones() == ones_below(word, end)

  if end > 0 {
    counts_low_ones(word, end - 1)
    counts_next_one(word, end - 1)
  }
}

proof fn counts_next_one(word: u32, bit: Int) {
  require 0 <= bit < 32
  claim (word & u32((u64(1) << (bit + 1)) - 1)).count_ones()
    == (word & u32((u64(1) << bit) - 1)).count_ones() + Int(has_bit32(word, bit))
}

// 1 if the span in a row and a lane sticks out of the room, and otherwise 0.
spec fn out_at(spans: [Span], row: Int, k: Int, room: Room) -> Int {
  Int(spans.get(row * 16 + k) is some(span) and sticks_out(span, room))
}

spec fn out_in_row(spans: [Span], row: Int, room: Room) -> Int {
  range_list(0, 16).sum(k => out_at(spans, row, k, room))
}

spec fn out_in_lane(spans: [Span], k: Int, room: Room) -> Int {
  range_list(0, 32).sum(row => out_at(spans, row, k, room))
}

proof fn counts_row(spans: [Span], row: Int, lanes: Int, room: Room) {
  require spans.size == block_size, 0 <= row < 32, 0 <= lanes <= 16
  claim count_out(spans[..row * 16 + lanes], room)
    == count_out(spans[..row * 16], room)
      + range_list(0, lanes).sum(k => out_at(spans, row, k, room))

  if lanes > 0 { counts_row(spans, row, lanes - 1, room) }
}

proof fn counts_rows(spans: [Span], rows: Int, room: Room) {
  require spans.size == block_size, 0 <= rows <= 32
  claim count_out(spans[..rows * 16], room)
    == range_list(0, rows).sum(row => out_in_row(spans, row, room))

  if rows > 0 {
    counts_rows(spans, rows - 1, room)
    counts_row(spans, rows - 1, 16, room)
  }
}

proof fn counts_by_lane(spans: [Span], room: Room) {
  require spans.size == block_size
  claim count_out(spans, room) == range_list(0, 16).sum(k => out_in_lane(spans, k, room))

  counts_rows(spans, 32, room)
  sum_by_rows_or_columns(
    range_list(0, 32),
    range_list(0, 16),
    (row, k) => out_at(spans, row, k, room),
    row => out_in_row(spans, row, room),
    k => out_in_lane(spans, k, room),
  )
}

proof fn counts_lane(tall: Plane, deep: Plane, spans: [Span], k: Int, room: Room) {
  require spans.size == block_size, 0 <= k < 16
  require is_marked(tall, spans, 0, limit_of(room.above)),
    is_marked(deep, spans, 16, limit_of(room.below))

  spec word = tall[k] | deep[k]
  claim word.count_ones() == out_in_lane(spans, k, room) and word.count_ones() <= 32

  counts_low_ones(word, 32)
  prove every row in 0..32 { Int(has_bit32(word, row)) == out_at(spans, row, k, room) }

  sum_same(range_list(0, 32), row => Int(has_bit32(word, row)), row => out_at(spans, row, k, room))
}

spec fn lane_sum(lanes: Plane) -> Int { range_list(0, 16).sum(lane => lanes[lane]) }

// The lanes add up to the count for the first `done` blocks.
spec fn is_total(total: Plane, blocks: [Block], done: Int, room: Room) -> Bool {
  require 0 <= done <= blocks.size

  lane_sum(total) == count_in(blocks[..done], room) and every k in 0..16 { total[k] <= 32 * done }
}

spec fn has_added_ones(before: Plane, after: Plane, tall: Plane, deep: Plane) -> Bool {
  every k in 0..16 {
    after[k] == before[k] +% u32((tall[k] | deep[k]).count_ones())
  }
}

proof fn adds_block(
  before: Plane,
  after: Plane,
  tall: Plane,
  deep: Plane,
  blocks: [Block],
  index: Int,
  room: Room,
) {
  require 0 <= index < blocks.size <= batch_size, is_total(before, blocks, index, room)

  spec spans = blocks[index].spans

  require is_marked(tall, spans, 0, limit_of(room.above)),
    is_marked(deep, spans, 16, limit_of(room.below))
  require has_added_ones(before, after, tall, deep)

  claim is_total(after, blocks, index + 1, room)

  prove every k in 0..16 {
    after[k] == before[k] + out_in_lane(spans, k, room) and after[k] <= before[k] + 32
  } by {
    counts_lane(tall, deep, spans, k, room)
  }

  counts_by_lane(spans, room)
}

proof fn padding_is_ignored(spans: [Span], start: Int, size: Int, padded: [Span], room: Room) {
  require 0 <= start, 0 <= size <= padded.size, start + size <= spans.size
  require padded[..size] == spans[start..start + size],
    every i in size..padded.size { padded[i] == 0 }
  claim count_out(spans[..start + size], room)
    == count_out(spans[..start], room) + count_out(padded, room)
}
