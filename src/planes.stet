// Stores blocks of 512 spans as bit planes, and counts those that pass given limits.
//
// A plane holds one bit of every span in its block, so one vector instruction takes a step in
// comparing all of them. The high planes are nearly always zero, and aren't stored.

import ./ink { InkBox }

// How far a box goes above the baseline, in the low 16 bits, and below it, in the high 16. Zero
// passes no limit, so it serves as padding.
pub type Span = u32

pub fn fits_span(box: InkBox) -> Bool { box.top <= 0xffff and box.bottom >= -0xffff }

// The result means nothing unless the box `fits_span`, which a scan checks once for its whole line.
pub inline fn span_of(bottom: i32, top: i32) -> Span {
  u32(max(top, 0)) -% (u32.wrap(min(bottom, 0)) <<% 16)
}

pub const block_size = 512

type Plane = [u32; 16]
type BitCount = u8 where it <= 16

// Where a block's planes are. Those for above come first, and each side starts at its lowest bit.
pub type Block { page: u32, start: u16, above_bits: BitCount, below_bits: BitCount }

// All of a catalog's blocks share large pages, which never move and are cheap to allocate.
pub type Store { pages: List<List<Plane>> = [] }

const page_size = 4096

pub fn Store.new() -> Store { Store {} }

pub fn Store.add(edit self, spans: [Span]) -> Block {
  require spans.size == block_size

  if @pages.last() is not some(last) or last.size + 32 > page_size {
    // The first page grows as it's filled, so that a small store stays small.
    @pages.push([])
    if @pages.size > 1 { @pages[@pages.size - 1].reserve_exact(page_size) }
  }

  page = @pages.size - 1
  start = @pages[page].size
  (above_bits, below_bits) = append_planes(spans, edit @pages[page])
  Block { page: u32(page), start: u16(start), above_bits, below_bits }
}

inline fn Store.planes(self, block: Block) -> [Plane] {
  start: Int = block.start
  @pages[block.page][start..start + block.above_bits + block.below_bits]
}

simd fn append_planes(spans: [Span], edit page: List<Plane>) -> (BitCount, BitCount) {
  require spans.size == block_size

  // Each lane holds a matrix of 32 spans by 32 bits, which five rounds of swaps transpose. They go
  // a few rows at a time, so that those stay in registers.
  var planes: [Plane; 32] = [[0; 16]; 32], used: Plane = [0; 16]
  for group in 0..4 {
    var rows: [Plane; 8] = [[0; 16]; 8]
    for row in 0..8 {
      for k in 0..16 { rows[row][k] = spans[(group * 8 + row) * 16 + k] }
      for k in 0..16 { used[k] |= rows[row][k] }
    }

    swap_bits(edit rows, 1, 1, 0x5555_5555)
    swap_bits(edit rows, 2, 2, 0x3333_3333)
    swap_bits(edit rows, 4, 4, 0x0f0f_0f0f)
    for row in 0..8 { planes[group * 8 + row] = rows[row] }
  }

  for group in 0..8 {
    var rows = [planes[group], planes[group + 8], planes[group + 16], planes[group + 24]]
    swap_bits(edit rows, 1, 8, 0x00ff_00ff)
    swap_bits(edit rows, 2, 16, 0x0000_ffff)
    for row in 0..4 { planes[group + 8 * row] = rows[row] }
  }

  var bits: Span = 0
  for k in 0..16 { bits |= used[k] }
  (above_bits, below_bits) = ((bits & 0xffff).bit_width(), (bits >> 16).bit_width())
  page.extend(planes[..above_bits])
  page.extend(planes[16..16 + below_bits])
  (u8(above_bits), u8(below_bits))
}

// For each pair of rows that are `apart`, trades the second's bits under the mask for the first's
// bits that are `shift` higher.
inline fn swap_bits<n>(edit rows: [Plane; n], apart: Int, shift: Int, mask: u32) {
  for first in 0..n {
    if first & apart == 0 {
      var change: Plane = [0; 16]
      for k in 0..16 {
        change[k] = ((rows[first][k] >> shift) ^ rows[first | apart][k]) & mask
      }

      for k in 0..16 { rows[first | apart][k] ^= change[k] }
      for k in 0..16 { rows[first][k] ^= change[k] <<% shift }
    }
  }
}

// The font units that a line box has above and below its baseline.
pub data Room { above: Size, below: Size }

// For each bit of a limit, `zeros` has all ones if that bit is zero.
type Limit { units: Size, zeros: [u32; 16] }
type LimitIndex = u8 where it < max_rooms

// The rooms that are tried in one pass. They often have a side in common, which is compared once.
type Pass {
  above: List<Limit> = [],
  below: List<Limit> = [],
  rooms: List<(LimitIndex, LimitIndex)> = [],
}

const max_rooms = 32

// Some rooms, made ready for counting.
pub type Gauge { pub readonly rooms: List<Room>, passes: List<Pass> }

pub fn Gauge.new(take rooms: List<Room>) -> Gauge {
  passes = rooms.chunks(max_rooms).map(group => {
    var above = List<Limit>(), below = List<Limit>()
    pairs = group.map(room => (index_of(edit above, room.above), index_of(edit below, room.below)))
    Pass { above, below, rooms: pairs }
  })

  Gauge { rooms, passes }
}

fn index_of(edit limits: List<Limit>, units: Size) -> LimitIndex {
  if limits.find_where(limit => limit.units == units) is some(index) { return u8(index) }
  var zeros = [u32(0); 16]
  for bit in 0..16 { zeros[bit] = u32.wrap(((units >> bit) & 1) - 1) }
  limits.push(Limit { units, zeros })
  u8(limits.size - 1)
}

// The count for so many blocks fits in 32 bits.
const batch_size = 1 << 16

// Returns how many of the spans stick out of each room.
pub fn Gauge.count_spans(self, spans: [Span]) -> List<Int> {
  var scratch = Store.new(), counts = List.filled(@rooms.size, 0)
  blocks = spans.chunks(block_size).map(group => {
    var padded: [Span; block_size] = [0; block_size]
    padded[..group.size].copy_from(group)
    scratch.add(padded)
  })

  @count_blocks(scratch, blocks, edit counts)
  counts
}

// Adds the spans that stick out of each room to its count.
pub fn Gauge.count_blocks(self, store: Store, blocks: [Block], edit counts: [Int]) {
  for batch in blocks.chunks(batch_size) {
    for index, pass in @passes { pass.count(store, batch, edit counts[index * max_rooms..]) }
  }
}

simd fn Pass.count(self, store: Store, blocks: [Block], edit counts: [Int]) {
  require blocks.size <= batch_size, @rooms.size <= max_rooms

  var totals: [Plane; max_rooms] = [[0; 16]; max_rooms]
  var too_tall: [Plane; max_rooms] = [[0; 16]; max_rooms]
  var too_deep: [Plane; max_rooms] = [[0; 16]; max_rooms]
  for index, block in blocks {
    // A slot's blocks are scattered among those of other slots.
    if blocks.get(index + 2) is some(ahead) {
      coming = store.planes(ahead)
      for plane in 0..coming.size { coming.prefetch(plane) }
    }

    planes = store.planes(block)
    for i, limit in @above { too_tall[i] = limit.passed_by(planes[..block.above_bits]) }
    for i, limit in @below { too_deep[i] = limit.passed_by(planes[block.above_bits..]) }
    for i, (above, below) in @rooms {
      for k in 0..16 {
        totals[i][k] +%= u32((too_tall[above][k] | too_deep[below][k]).count_ones())
      }
    }
  }

  for i in 0..@rooms.size {
    var total: u32 = 0
    for k in 0..16 { total +%= totals[i][k] }
    counts[i] += total
  }
}

// Returns a bit for each number that's greater than the limit. Going up from the lowest bit, each
// one that differs from the limit's overrules those before it.
inline fn Limit.passed_by(self, planes: [Plane]) -> Plane {
  require planes.size <= 16

  var greater: Plane = [0; 16]
  if @units >> planes.size == 0 {
    for bit, plane in planes {
      zero = @zeros[bit]
      for k in 0..16 {
        greater[k] = (greater[k] & plane[k]) | (zero & (greater[k] | plane[k]))
      }
    }
  }

  greater
}
