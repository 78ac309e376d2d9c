// Why a block's planes hold its spans.

part of planes

spec fn span_at(spans: [Span], row: Int, k: Int) -> Span {
  require spans.size == block_size, 0 <= row < 32, 0 <= k < 16

  spans[row * 16 + k]
}

// The plane has this bit of every span.
spec fn is_plane(plane: Plane, bit: Int, spans: [Span]) -> Bool {
  require spans.size == block_size

  every k in 0..16 {
    every row in 0..32 {
      has_bit32(plane[k], row) == has_bit32(span_at(spans, row, k), bit)
    }
  }
}

// The planes have the low bits of one half of the spans, and that half's other bits are zero.
spec fn is_side(planes: [Plane], shift: Int, spans: [Span]) -> Bool {
  require spans.size == block_size, shift == 0 or shift == 16

  planes.size <= 16
    and (every bit, plane in planes { is_plane(plane, shift + bit, spans) })
    and every span in spans { half(span, shift) >> planes.size == 0 }
}

spec fn half(span: Span, shift: Int) -> u32 {
  if shift == 0 { span & 0xffff } else { span >> 16 }
}

// The planes start with those of the spans.
spec fn are_planes(
  planes: [Plane],
  above_bits: BitCount,
  below_bits: BitCount,
  spans: [Span],
) -> Bool {
  spans.size == block_size
    and above_bits + below_bits <= planes.size
    and is_side(planes[..above_bits], 0, spans)
    and is_side(planes[above_bits..above_bits + below_bits], 16, spans)
}

spec fn Store.has_room_for(self, block: Block) -> Bool {
  block.page < @pages.size
    and block.start + block.above_bits + block.below_bits <= @pages[block.page].size
}

pub proof fn still_holds_all(before: Store, after: Store, blocks: [Block]) {
  require after.extends(before)
  claim if before.holds_all(blocks) { after.holds_all(blocks) }

  prove every block in blocks {
    if before.holds(block) { after.holds(block) }
  } by {
    still_holds(before, after, block)
  }
}

proof fn still_holds(before: Store, after: Store, block: Block) {
  require before.holds(block), after.extends(before)
  claim after.holds(block)

  unfold before.holds(block)
  unfold after.holds(block)
}

spec fn is_swapped(
  first: Plane,
  second: Plane,
  low: Plane,
  high: Plane,
  shift: Int,
  mask: u32,
) -> Bool {
  require 0 <= shift < 32

  every k in 0..16 {
    change = ((first[k] >> shift) ^ second[k]) & mask
    low[k] == first[k] ^ (change <<% shift) and high[k] == second[k] ^ change
  }
}

spec fn is_first(row: Int, apart: Int) -> Bool {
  if apart == 1 { row % 2 < 1 } else if apart == 2 { row % 4 < 2 } else { row % 8 < 4 }
}

// The pairs that start before `done` are swapped, and the others are as they were.
spec fn are_swapped(
  before: [Plane],
  after: [Plane],
  done: Int,
  apart: Int,
  shift: Int,
  mask: u32,
) -> Bool {
  require 0 <= shift < 32, apart > 0, before.size == after.size

  every row in 0..before.size - apart {
    if is_first(row, apart) {
      if row < done {
        is_swapped(before[row], before[row + apart], after[row], after[row + apart], shift, mask)
      } else {
        after[row] == before[row] and after[row + apart] == before[row + apart]
      }
    }
  }
}

// The bits within each byte have been transposed, but not the bytes.
spec fn is_half_done(plane: Plane, row: Int, spans: [Span]) -> Bool {
  require spans.size == block_size, 0 <= row < 32

  every k in 0..16 {
    every bit in 0..32 {
      has_bit32(plane[k], bit)
        == has_bit32(span_at(spans, row - row % 8 + bit % 8, k), bit - bit % 8 + row % 8)
    }
  }
}

spec fn are_bytes_transposed(before: [Plane; 4], after: [Plane; 4]) -> Bool {
  every row in 0..4 {
    every k in 0..16 {
      every bit in 0..32 {
        has_bit32(after[row][k], bit) == has_bit32(before[bit / 8][k], 8 * row + bit % 8)
      }
    }
  }
}

proof fn finishes_planes(before: [Plane; 4], after: [Plane; 4], group: Int, spans: [Span]) {
  require spans.size == block_size, 0 <= group < 8, are_bytes_transposed(before, after)
  require every row in 0..4 { is_half_done(before[row], group + 8 * row, spans) }
  claim every row in 0..4 { is_plane(after[row], group + 8 * row, spans) }
}

// Each lane has every bit that's set in that lane of the first rows.
spec fn has_bits_of(used: Plane, spans: [Span], rows: Int) -> Bool {
  require spans.size == block_size, rows <= 32

  every row in 0..rows {
    every k in 0..16 { span_at(spans, row, k) & used[k] == span_at(spans, row, k) }
  }
}

proof fn needs_no_more_bits(used: Plane, bits: u32, spans: [Span]) {
  require spans.size == block_size, has_bits_of(used, spans, 32)
  require every k in 0..16 { used[k] & bits == used[k] }
  claim every i, span in spans {
    half(span, 0) >> (bits & 0xffff).bit_width() == 0
      and half(span, 16) >> (bits >> 16).bit_width() == 0
  } by {
    prove span == span_at(spans, i / 16, i % 16)
    prove span & used[i % 16] == span and used[i % 16] & bits == used[i % 16]
    prove span & bits == span
    is_no_wider(span, bits)
  }
}

proof fn is_no_wider(span: Span, bits: u32) {
  require span & bits == span
  claim half(span, 0) >> (bits & 0xffff).bit_width() == 0
    and half(span, 16) >> (bits >> 16).bit_width() == 0
}
