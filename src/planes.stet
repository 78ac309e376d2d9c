// Stores blocks of 512 spans as bit planes, and counts those that pass given limits.
//
// A plane holds one bit of every span in its block, so one vector instruction takes a step in
// comparing all of them. The high planes are nearly always zero, and aren't stored.

part proofs/planes, proofs/counting

import ./cell { Setting }
import ./ink { InkBox }
import ./units { UnitsPerEm }

// How far a box goes above the baseline, in the low 16 bits, and below it, in the high 16. Zero
// passes no limit, so it serves as padding.
pub type Span = u32

pub fn fits_span(box: InkBox) -> Bool { box.top <= 0xffff and box.bottom >= -0xffff }

// The result means nothing unless the box `fits_span`, which a scan checks once for its whole line.
pub inline fn span_of(bottom: i32, top: i32) -> Span {
  claim if top <= 0xffff and bottom >= -0xffff {
    result & 0xffff == max(top, 0) and result >> 16 == max(-bottom, 0)
  }

  u32(max(top, 0)) -% (u32.wrap(min(bottom, 0)) <<% 16)
}

pub const block_size = 512

type Plane = [u32; 16]
type BitCount = u8 where it <= 16

// Where a block's planes are. Those for above come first, and each side starts at its lowest bit.
pub type Block {
  page: u32,
  start: u16,
  above_bits: BitCount,
  below_bits: BitCount,
  pub readonly spans: ProofOnly<List<Span>>,
}
  claim @spans.size == block_size

// All of a catalog's blocks share large pages, which never move and are cheap to allocate.
pub type Store { pages: List<List<Plane>> = [] }

const page_size = 4096

// A block has at most one plane for each bit of a span. It has to lie within one page, and its size
// isn't known until it's written, so a page needs this much room to take another.
const max_block_planes = 32

pub fn Store.new() -> Store { Store {} }

// Whether the block's place in the store has the planes of its spans.
pub spec fn Store.holds(self, block: Block) -> Bool {
  opaque

  @has_room_for(block)
    and are_planes(
      @pages[block.page][block.start..],
      block.above_bits,
      block.below_bits,
      block.spans,
    )
}

// Whether the store has only grown since `before`.
pub spec fn Store.extends(self, before: Store) -> Bool {
  before.pages.size <= @pages.size
    and every index, page in before.pages { page.is_prefix_of(@pages[index]) }
}

pub fn Store.add(edit self, spans: [Span]) -> Block {
  require spans.size == block_size
  claim result.spans == spans and @holds(result) and @extends(old self)

  if @pages.last() is not some(last) or last.size + max_block_planes > page_size {
    // The first page grows as it's filled, so that a small store stays small.
    @pages.push([])
    if @pages.size > 1 { @pages[@pages.size - 1].reserve_exact(page_size) }
  }

  page = @pages.size - 1
  start = @pages[page].size
  (above_bits, below_bits) = append_planes(spans, edit @pages[page])
  Block {
    page: u32.of(page) else panic("a catalog has fewer than 2^32 pages of glyphs"),
    start: u16(start),
    above_bits,
    below_bits,
    spans: proof_only(spans),
  }
}

pub spec fn Store.holds_all(self, blocks: [Block]) -> Bool {
  every block in blocks { @holds(block) }
}

// Stores a block of spans, and adds it to a list.
pub fn Store.add_to(edit self, edit blocks: List<Block>, spans: [Span]) {
  require spans.size == block_size
  claim @extends(old self) and if (old self).holds_all(old blocks) { @holds_all(blocks) }
  claim every room: Room {
    count_in(blocks, room) == count_in(old blocks, room) + count_out(spans, room)
  }

  block = @add(spans)
  blocks.push(block)
}

inline fn Store.planes(self, block: Block) -> [Plane] {
  proved require @holds(block)
  claim result.size == block.above_bits + block.below_bits
  claim is_side(result[..block.above_bits], 0, block.spans)
    and is_side(result[block.above_bits..], 16, block.spans)

  start: Int = block.start
  @pages[block.page][start..start + block.above_bits + block.below_bits]
}

simd fn append_planes(spans: [Span], edit page: List<Plane>) -> (BitCount, BitCount) {
  require spans.size == block_size
  claim (old page).is_prefix_of(page) and page.size == old page.size + result.0 + result.1
  claim are_planes(page[old page.size..], result.0, result.1, spans)

  // Each lane holds a matrix of 32 spans by 32 bits, which five rounds of swaps transpose. They go
  // a few rows at a time, so that those stay in registers.
  var planes: [Plane; 32] = [[0; 16]; 32], used: Plane = [0; 16]
  for group in 0..4 {
    invariant every row in 0..group * 8 { is_half_done(planes[row], row, spans) }

    var rows: [Plane; 8] = [[0; 16]; 8]
    for row in 0..8 {
      invariant every done in 0..row {
        every k in 0..16 { rows[done][k] == span_at(spans, group * 8 + done, k) }
      }

      invariant has_bits_of(used, spans, group * 8 + row)

      load_row(spans, group * 8 + row, edit rows[row], edit used)
    }

    transpose_bits(edit rows)
    for row in 0..8 { planes[group * 8 + row] = rows[row] }
  }

  for group in 0..8 {
    invariant every row in 0..32 {
      if row % 8 < group {
        is_plane(planes[row], row, spans)
      } else {
        is_half_done(planes[row], row, spans)
      }
    }

    var rows = [planes[group], planes[group + 8], planes[group + 16], planes[group + 24]]
    spec before = rows
    transpose_bytes(edit rows)
    proof finishes_planes(before, rows, group, spans)
    for row in 0..4 { planes[group + 8 * row] = rows[row] }
  }

  var bits: Span = 0
  for k in 0..16 { bits |= used[k] }

  (above_bits, below_bits) = ((bits & 0xffff).bit_width(), (bits >> 16).bit_width())
  proof needs_no_more_bits(used, bits, spans)
  page.extend(planes[..above_bits])
  page.extend(planes[16..16 + below_bits])
  (u8(above_bits), u8(below_bits))
}

inline fn load_row(spans: [Span], row: Int, edit lanes: Plane, edit used: Plane) {
  require spans.size == block_size, 0 <= row < 32
  claim every k in 0..16 {
    lanes[k] == span_at(spans, row, k) and used[k] == (old used)[k] | lanes[k]
  }

  for k in 0..16 { lanes[k] = spans[row * 16 + k] }
  for k in 0..16 { used[k] |= lanes[k] }
}

// In each byte of each lane, transposes the eight rows by eight bits.
inline fn transpose_bits(edit rows: [Plane; 8]) {
  claim are_bits_transposed(old rows, rows)

  swap_bits(edit rows, 1, 1, 0x5555_5555)
  spec once = rows
  swap_bits(edit rows, 2, 2, 0x3333_3333)
  spec twice = rows
  swap_bits(edit rows, 4, 4, 0x0f0f_0f0f)
  proof transposes_bits(old rows, once, twice, rows)
}

// In each lane, transposes the four rows by four bytes.
inline fn transpose_bytes(edit rows: [Plane; 4]) {
  claim are_bytes_transposed(old rows, rows)

  swap_bits(edit rows, 1, 8, 0x00ff_00ff)
  spec once = rows
  swap_bits(edit rows, 2, 16, 0x0000_ffff)
  proof transposes_bytes(old rows, once, rows)
}

// For each pair of rows that are `apart`, trades the second's bits under the mask for the first's
// bits that are `shift` higher.
inline fn swap_bits<n>(edit rows: [Plane; n], apart: Int, shift: Int, mask: u32) {
  proved require (n == 4 or n == 8)
    and (apart == 1 or apart == 2 or apart == 4)
    and apart < n
    and 0 <= shift < 32
  claim are_swapped(old rows, rows, n, apart, shift, mask)

  for first in 0..n {
    prove (first & apart == 0) == is_first(first, apart)
      and (first & apart != 0 or first | apart == first + apart)

    if first & apart == 0 {
      (low, high) = swap_pair(rows[first], rows[first | apart], shift, mask)
      rows[first] = low
      rows[first | apart] = high
    }
  }
}

inline fn swap_pair(first: Plane, second: Plane, shift: Int, mask: u32) -> (Plane, Plane) {
  require 0 <= shift < 32
  claim is_swapped(first, second, result.0, result.1, shift, mask)

  var change: Plane = [0; 16], low = first, high = second
  for k in 0..16 { change[k] = ((first[k] >> shift) ^ second[k]) & mask }
  for k in 0..16 { high[k] ^= change[k] }
  for k in 0..16 { low[k] ^= change[k] <<% shift }
  (low, high)
}

// The font units that a line box has above and below its baseline.
pub data Room { above: Size, below: Size }

// Edges are whole numbers, so rounding the room down doesn't change which of them are inside it.
pub fn room_of(setting: Setting, units_per_em: UnitsPerEm) -> Room {
  claim every edge: Int {
    (edge <= result.above) == (edge * setting.font_size <= setting.baseline * units_per_em)
  }

  claim every edge: Int {
    (edge <= result.below)
      == (edge * setting.font_size <= (setting.line_height - setting.baseline) * units_per_em)
  }

  Room {
    above: setting.baseline * units_per_em / setting.font_size,
    below: (setting.line_height - setting.baseline) * units_per_em / setting.font_size,
  }
}

// Four limits for one side, which are compared together. For each bit of each limit, this has all
// ones if that bit is zero. `ends` has all ones if the limit has no bits from there up.
type Quartet { zeros: [[u32; 4]; 16], ends: [[u32; 4]; 17] }

type LimitIndex = u8 where it < max_rooms

// The rooms that are tried in one pass. They often have a side in common, which is compared once.
type Pass {
  above: List<Quartet>,
  below: List<Quartet>,
  rooms: List<(LimitIndex, LimitIndex)>,
  asked: ProofOnly<List<Room>>,
} where rooms.size <= max_rooms and above.size <= max_rooms / 4 and below.size <= max_rooms / 4
  claim @asked.size == @rooms.size
  claim every i, room in @asked {
    has_limit(@above, @rooms[i].0, limit_of(room.above))
      and has_limit(@below, @rooms[i].1, limit_of(room.below))
  }

const max_rooms = 32

// Some rooms, made ready for counting.
pub type Gauge { pub readonly rooms: List<Room>, passes: List<Pass> }
  claim @passes.size == (@rooms.size + max_rooms - 1) / max_rooms
  claim every index, pass in @passes { pass.asked == rooms_of_pass(@rooms, index) }

pub fn Gauge.new(take rooms: List<Room>) -> Gauge {
  claim result.rooms == rooms

  passes =
    List.filled_by(rooms.size.ceil_div(max_rooms), index => Pass(rooms_of_pass(rooms, index)))
  Gauge { rooms, passes }
}

fn rooms_of_pass(rooms: [Room], index: Size) -> [Room] {
  require index * max_rooms < rooms.size

  rooms[index * max_rooms..min((index + 1) * max_rooms, rooms.size)]
}

fn Pass.new(rooms: [Room]) -> Pass {
  require rooms.size <= max_rooms
  claim result.asked == rooms

  var above = List<u16>(), below = List<u16>(), pairs = List<(LimitIndex, LimitIndex)>()
  for room in rooms {
    invariant every i, pair in pairs {
      above.get(pair.0) == limit_of(rooms[i].above)
        and below.get(pair.1) == limit_of(rooms[i].below)
    }

    pairs.push(
      (index_of(edit above, limit_of(room.above)), index_of(edit below, limit_of(room.below)))
    )
  }

  Pass {
    above: quartets_of(above),
    below: quartets_of(below),
    rooms: pairs,
    asked: proof_only(rooms),
  }
}

// No span passes 16 bits, so any more room than that makes no difference.
fn limit_of(units: Size) -> u16 { u16(min(units, 0xffff)) }

fn index_of(edit limits: List<u16>, limit: u16) -> LimitIndex {
  require limits.size < max_rooms
  claim (old limits).is_prefix_of(limits) and limits.size <= old limits.size + 1
  claim limits.get(result) == limit

  if limits.find(limit) is some(index) { return u8(index) }
  limits.push(limit)
  u8(limits.size - 1)
}

simd fn quartets_of(take limits: List<u16>) -> List<Quartet> {
  claim result.size == (limits.size + 3) / 4
  claim every index, limit in limits { has_limit(result, index, limit) }

  limits.grow_to(limits.size.round_up(4), 0)
  List.filled_by(limits.size / 4, index => quartet_of(limits[4 * index..4 * index + 4]))
}

inline fn quartet_of(limits: [u16]) -> Quartet {
  require limits.size == 4
  claim every k in 0..4 { result.is_limit(k, limits[k], 16) }

  var rest = [u32(0); 4], quartet = Quartet { zeros: [[0; 4]; 16], ends: [[0xffff_ffff; 4]; 17] }
  for k in 0..4 { rest[k] = limits[k] }
  for bit in 0..16 {
    invariant every k in 0..4 {
      rest[k] == u32(limits[k]) >> bit and quartet.is_limit(k, limits[k], bit)
    }

    var zeros = [u32(0); 4], ends = [u32(0); 4]
    for k in 0..4 { zeros[k] = (rest[k] & 1) -% 1 }
    for k in 0..4 {
      ends[k] = if rest[k] == 0 { 0xffff_ffff } else { 0 }
    }

    prove every k in 0..4 {
      zeros[k] == all_if(not has_bit32(limits[k], bit))
        and rest[k] >> 1 == u32(limits[k]) >> (bit + 1)
    }

    quartet.zeros[bit] = zeros
    quartet.ends[bit] = ends
    for k in 0..4 { rest[k] >>= 1 }
  }

  quartet
}

// The count for so many blocks fits in 32 bits.
const batch_size = 1 << 16

// How many of the spans stick out of a room, by a plain scan.
pub spec fn count_out(spans: [Span], room: Room) -> Int {
  spans.count(span => sticks_out(span, room))
}

pub inline fn sticks_out(span: Span, room: Room) -> Bool {
  (span & 0xffff > room.above) | (span >> 16 > room.below)
}

pub spec fn count_in(blocks: [Block], room: Room) -> Int {
  claim 0 <= result <= block_size * blocks.size

  blocks.sum(block => count_out(block.spans, room))
}

// Returns how many of the spans stick out of each room.
pub fn Gauge.count_spans(self, spans: [Span]) -> List<Int> {
  claim result.size == @rooms.size
  claim every i, room in @rooms { result[i] == count_out(spans, room) }

  // It's quicker to look at a few spans than to make a block of them.
  if @rooms.is_empty() or spans.size <= block_size / @rooms.size {
    return @rooms.map(room => spans.count(span => sticks_out(span, room)))
  }

  var scratch = Store.new(), blocks = List<Block>(), start: Size = 0
  while start < spans.size {
    group = spans[start..min(start + block_size, spans.size)]
    var padded: [Span; block_size] = [0; block_size]
    padded[..group.size].copy_from(group)
    prove every room: Room {
      count_out(spans[..start + group.size], room)
        == count_out(spans[..start], room) + count_out(padded, room)
    } by {
      padding_is_ignored(spans, start, group.size, padded, room)
    }

    scratch.add_to(edit blocks, padded)
    start += group.size
  }

  @count_blocks(scratch, blocks)
}

pub fn Gauge.count_blocks(self, store: Store, blocks: [Block]) -> List<Int> {
  proved require store.holds_all(blocks)
  claim result.size == @rooms.size
  claim every i, room in @rooms { result[i] == count_in(blocks, room) }

  var counts = List.filled(@rooms.size, 0), start: Size = 0
  while start < blocks.size {
    // Every pass has been over the earlier batches.
    invariant start <= blocks.size
      and counts.size == @rooms.size
      and every i, room in @rooms { counts[i] == count_in(blocks[..start], room) }

    batch = blocks[start..min(start + batch_size, blocks.size)]

    for index, pass in @passes {
      found = pass.count(store, batch)
      for i in 0..pass.rooms.size {
        invariant every j, room in @rooms {
          counts[j] == count_in(
            blocks[..if j < index * max_rooms + i { start + batch.size } else { start }],
            room,
          )
        }

        counts[index * max_rooms + i] += found[i]
      }
    }

    start += batch.size
  }

  counts
}

simd fn Pass.count(self, store: Store, blocks: [Block]) -> [u32; max_rooms] {
  require blocks.size <= batch_size
  proved require store.holds_all(blocks)
  claim every i, room in @asked { result[i] == count_in(blocks, room) }

  var totals: [Plane; max_rooms] = [[0; 16]; max_rooms]
  var past_top: [Plane; max_rooms] = [[0; 16]; max_rooms]
  var past_bottom: [Plane; max_rooms] = [[0; 16]; max_rooms]
  for block in blocks.first_items(2) {
    coming = store.planes(block)
    for plane in 0..coming.size { coming.prefetch(plane) }
  }

  for index, block in blocks {
    // Each room's count so far is spread over its lanes, none of which can wrap.
    invariant every i, room in @asked { is_total(totals[i], blocks, index, room) }

    planes = store.planes(block)
    compare(planes[..block.above_bits], @above, edit past_top)
    compare(planes[block.above_bits..], @below, edit past_bottom)

    // A slot's blocks are scattered among those of other slots. One is fetched a plane at a time,
    // so that the waiting overlaps the work.
    coming = store.planes(blocks[min(index + 2, blocks.size - 1)])
    for plane in @rooms.size..coming.size { coming.prefetch(plane) }
    for i in 0..@rooms.size {
      invariant every j, room in @asked { is_total(totals[j], blocks, index + Int(j < i), room) }

      if i < coming.size { coming.prefetch(i) }
      (above, below) = @rooms[i]
      (tall, deep) = (past_top[above], past_bottom[below])
      proof marks_greater(
        planes[..block.above_bits],
        0,
        block.spans,
        @above,
        above,
        limit_of(@asked[i].above),
        tall,
      )
      proof marks_greater(
        planes[block.above_bits..],
        16,
        block.spans,
        @below,
        below,
        limit_of(@asked[i].below),
        deep,
      )
      total = add_ones(totals[i], tall, deep)
      proof adds_block(totals[i], total, tall, deep, blocks, index, @asked[i])
      totals[i] = total
    }
  }

  var counts = [u32(0); max_rooms]
  for i in 0..@rooms.size { counts[i] = add_lanes(totals[i]) }

  counts
}

inline fn add_ones(total: Plane, tall: Plane, deep: Plane) -> Plane {
  claim has_added_ones(total, result, tall, deep)

  var sum = total
  for k in 0..16 { sum[k] +%= u32((tall[k] | deep[k]).count_ones()) }
  sum
}

inline fn add_lanes(lanes: Plane) -> u32 {
  proved require every k in 0..16 { lanes[k] <= 32 * batch_size }
  claim result == lane_sum(lanes)

  var total: u32 = 0
  for k in 0..16 { total +%= lanes[k] }

  total
}

// For each limit, sets a bit for each number that's greater. Going up from the lowest bit, each one
// that differs from the limit's overrules those before it.
inline fn compare(planes: [Plane], quartets: [Quartet], edit results: [Plane; max_rooms]) {
  require planes.size <= 16, quartets.size <= max_rooms / 4
  claim every at in 0..4 * quartets.size {
    is_compared(results[at], planes, quartets[at / 4], at % 4)
  }

  for index, quartet in quartets {
    var greater: [Plane; 4] = [[0; 16]; 4]
    for bit, plane in planes {
      for n in 0..4 {
        invariant every m in 0..4 { is_greater(greater[m], planes, bit + Int(m < n), quartet, m) }

        greater[n] = overrule(greater[n], plane, quartet.zeros[bit][n])
      }
    }

    for n in 0..4 {
      results[4 * index + n] = masked(greater[n], quartet.ends[planes.size][n])
    }
  }
}

inline fn overrule(greater: Plane, plane: Plane, zero: u32) -> Plane {
  claim every k in 0..16 { result[k] == overruled(greater[k], plane[k], zero) }

  var next: Plane = [0; 16]
  for k in 0..16 {
    next[k] = (greater[k] & plane[k]) | (zero & (greater[k] | plane[k]))
  }

  next
}

inline fn masked(plane: Plane, mask: u32) -> Plane {
  claim every k in 0..16 { result[k] == plane[k] & mask }

  var kept: Plane = [0; 16]
  for k in 0..16 { kept[k] = plane[k] & mask }
  kept
}
