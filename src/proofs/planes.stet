// Why a block's planes hold its spans.

part of planes

spec fn span_at(spans: [Span], row: Int, k: Int) -> Span {
  require spans.size == block_size, 0 <= row < 32, 0 <= k < 16

  spans[row * 16 + k]
}

// The plane has this bit of every span.
spec fn is_plane(plane: Plane, bit: Int, spans: [Span]) -> Bool {
  require spans.size == block_size

  every k in 0..16 {
    every row in 0..32 {
      has_bit32(plane[k], row) == has_bit32(span_at(spans, row, k), bit)
    }
  }
}

// The planes have the low bits of one half of the spans, and that half's other bits are zero.
spec fn is_side(planes: [Plane], shift: Int, spans: [Span]) -> Bool {
  require spans.size == block_size, shift == 0 or shift == 16

  planes.size <= 16
    and (every bit, plane in planes { is_plane(plane, shift + bit, spans) })
    and every span in spans { half(span, shift) >> planes.size == 0 }
}

spec fn half(span: Span, shift: Int) -> u32 {
  if shift == 0 { span & 0xffff } else { span >> 16 }
}

// The planes start with those of the spans.
spec fn are_planes(
  planes: [Plane],
  above_bits: BitCount,
  below_bits: BitCount,
  spans: [Span],
) -> Bool {
  spans.size == block_size
    and above_bits + below_bits <= planes.size
    and is_side(planes[..above_bits], 0, spans)
    and is_side(planes[above_bits..above_bits + below_bits], 16, spans)
}

spec fn Store.has_room_for(self, block: Block) -> Bool {
  block.page < @pages.size
    and block.start + block.above_bits + block.below_bits <= @pages[block.page].size
}

spec fn is_swapped(
  first: Plane,
  second: Plane,
  low: Plane,
  high: Plane,
  shift: Int,
  mask: u32,
) -> Bool {
  require 0 <= shift < 32

  every k in 0..16 {
    change = ((first[k] >> shift) ^ second[k]) & mask
    low[k] == first[k] ^ (change <<% shift) and high[k] == second[k] ^ change
  }
}

// Whether a row or a column is the first of a pair that are a power of two apart.
spec fn is_first(number: Int, apart: Int) -> Bool {
  match apart {
    1 => number % 2 < 1
    2 => number % 4 < 2
    4 => number % 8 < 4
    8 => number % 16 < 8
    else => number < 16
  }
}

// The pairs that start before `done` are swapped, and the others are as they were.
spec fn are_swapped(
  before: [Plane],
  after: [Plane],
  done: Int,
  apart: Int,
  shift: Int,
  mask: u32,
) -> Bool {
  require 0 <= shift < 32, apart > 0, before.size == after.size

  every row in 0..before.size - apart {
    if is_first(row, apart) {
      if row < done {
        is_swapped(before[row], before[row + apart], after[row], after[row + apart], shift, mask)
      } else {
        after[row] == before[row] and after[row + apart] == before[row + apart]
      }
    }
  }
}

// The bits within each byte have been transposed, but not the bytes.
spec fn is_half_done(plane: Plane, row: Int, spans: [Span]) -> Bool {
  require spans.size == block_size, 0 <= row < 32

  every k in 0..16 {
    every bit in 0..32 {
      has_bit32(plane[k], bit)
        == has_bit32(span_at(spans, row - row % 8 + bit % 8, k), bit - bit % 8 + row % 8)
    }
  }
}

spec fn are_bits_transposed(before: [Plane; 8], after: [Plane; 8]) -> Bool {
  every row in 0..8 {
    every k in 0..16 {
      every bit in 0..32 {
        has_bit32(after[row][k], bit) == has_bit32(before[bit % 8][k], bit - bit % 8 + row)
      }
    }
  }
}

spec fn are_bytes_transposed(before: [Plane; 4], after: [Plane; 4]) -> Bool {
  opaque

  every row in 0..4 {
    every k in 0..16 {
      every bit in 0..32 {
        has_bit32(after[row][k], bit) == has_bit32(before[bit / 8][k], 8 * row + bit % 8)
      }
    }
  }
}

// A round of swaps trades one bit of a row's number for one bit of a column's.
proof fn moves_bit(
  before: [Plane],
  after: [Plane],
  apart: Int,
  shift: Int,
  mask: u32,
  row: Int,
  k: Int,
  bit: Int,
) {
  require (apart, shift, mask) is (1, 1, 0x5555_5555)
    | (2, 2, 0x3333_3333)
    | (4, 4, 0x0f0f_0f0f)
    | (1, 8, 0x00ff_00ff)
    | (2, 16, 0x0000_ffff)
  require before.size == after.size, before.size == 8 or (before.size == 4 and apart < 4)
  require are_swapped(before, after, before.size, apart, shift, mask)
  require 0 <= row < before.size, 0 <= k < 16, 0 <= bit < 32

  spec from_row = source(row, bit, apart, shift).0
  spec from_bit = source(row, bit, apart, shift).1
  claim 0 <= from_row < before.size and 0 <= from_bit < 32
  claim has_bit32(after[row][k], bit) == has_bit32(before[from_row][k], from_bit)

  first = if is_first(row, apart) { row } else { row - apart }
  swaps_words(before[first][k], before[first + apart][k], shift, mask, bit)
}

spec fn source(row: Int, bit: Int, apart: Int, shift: Int) -> (Int, Int) {
  if is_first(row, apart) == is_first(bit, shift) { return (row, bit) }
  if is_first(row, apart) { (row + apart, bit - shift) } else { (row - apart, bit + shift) }
}

proof fn swaps_words(first: u32, second: u32, shift: Int, mask: u32, bit: Int) {
  require (shift, mask) is (1, 0x5555_5555)
    | (2, 0x3333_3333)
    | (4, 0x0f0f_0f0f)
    | (8, 0x00ff_00ff)
    | (16, 0x0000_ffff)
  require 0 <= bit < 32

  spec change = ((first >> shift) ^ second) & mask
  claim has_bit32(first ^ (change <<% shift), bit)
    == if is_first(bit, shift) { has_bit32(first, bit) } else { has_bit32(second, bit - shift) }
  claim has_bit32(second ^ change, bit)
    == if is_first(bit, shift) { has_bit32(first, bit + shift) } else { has_bit32(second, bit) }
}

proof fn transposes_bits(
  before: [Plane; 8],
  once: [Plane; 8],
  twice: [Plane; 8],
  after: [Plane; 8],
) {
  require are_swapped(before, once, 8, 1, 1, 0x5555_5555)
  require are_swapped(once, twice, 8, 2, 2, 0x3333_3333)
  require are_swapped(twice, after, 8, 4, 4, 0x0f0f_0f0f)
  claim are_bits_transposed(before, after)

  prove every row in 0..8 {
    every k in 0..16 {
      every bit in 0..32 {
        has_bit32(after[row][k], bit) == has_bit32(before[bit % 8][k], bit - bit % 8 + row)
      }
    }
  } by {
    second = source(row, bit, 4, 4)
    first = source(second.0, second.1, 2, 2)
    prove source(first.0, first.1, 1, 1) == (bit % 8, bit - bit % 8 + row)
    moves_bit(twice, after, 4, 4, 0x0f0f_0f0f, row, k, bit)
    moves_bit(once, twice, 2, 2, 0x3333_3333, second.0, k, second.1)
    moves_bit(before, once, 1, 1, 0x5555_5555, first.0, k, first.1)
  }
}

proof fn transposes_bytes(before: [Plane; 4], once: [Plane; 4], after: [Plane; 4]) {
  require are_swapped(before, once, 4, 1, 8, 0x00ff_00ff)
  require are_swapped(once, after, 4, 2, 16, 0x0000_ffff)
  claim are_bytes_transposed(before, after)

  prove every row in 0..4 {
    every k in 0..16 {
      every bit in 0..32 {
        has_bit32(after[row][k], bit) == has_bit32(before[bit / 8][k], 8 * row + bit % 8)
      }
    }
  } by {
    first = source(row, bit, 2, 16)

    // The bit is followed back through both rounds.
    moves_bit(once, after, 2, 16, 0x0000_ffff, row, k, bit)
    moves_bit(before, once, 1, 8, 0x00ff_00ff, first.0, k, first.1)
  }
}

proof fn finishes_planes(before: [Plane; 4], after: [Plane; 4], group: Int, spans: [Span]) {
  require spans.size == block_size, 0 <= group < 8, are_bytes_transposed(before, after)
  require every row in 0..4 { is_half_done(before[row], group + 8 * row, spans) }
  claim every row in 0..4 { is_plane(after[row], group + 8 * row, spans) }
}

// Each lane has every bit that's set in that lane of the first rows.
spec fn has_bits_of(used: Plane, spans: [Span], rows: Int) -> Bool {
  require spans.size == block_size, rows <= 32

  every row in 0..rows {
    every k in 0..16 { span_at(spans, row, k) & used[k] == span_at(spans, row, k) }
  }
}

proof fn needs_no_more_bits(used: Plane, bits: u32, spans: [Span]) {
  require spans.size == block_size, has_bits_of(used, spans, 32)
  require every k in 0..16 { used[k] & bits == used[k] }
  claim every i, span in spans {
    half(span, 0) >> (bits & 0xffff).bit_width() == 0
      and half(span, 16) >> (bits >> 16).bit_width() == 0
  } by {
    prove span == span_at(spans, i / 16, i % 16)
    is_no_wider(span, bits)
  }
}

proof fn is_no_wider(span: Span, bits: u32) {
  require span & bits == span
  claim half(span, 0) >> (bits & 0xffff).bit_width() == 0
    and half(span, 16) >> (bits >> 16).bit_width() == 0
}
