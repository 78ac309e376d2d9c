// Reads a line's glyphs once, eight at a time, for both its bounds and its spans.

part proofs/scan

import ./ink { InkBox }
import ./planes { Span, span_of }

// A scan may write this far past the last span.
pub const slack = 8

type Lane = u8 where it < 8
type Lanes = [i32; 8]

// A box in each lane. A line's extremes start inside out, and stay so if it has no ink.
type Edges {
  left: Lanes = [i32.max_value(); 8],
  bottom: Lanes = [i32.max_value(); 8],
  right: Lanes = [i32.min_value(); 8],
  top: Lanes = [i32.min_value(); 8],
}

// For each mask of blank lanes, the other lanes in order.
type LaneTable { lists: [[Lane; 8]; 256] }
  claim every mask in 0..256 { lists_lanes(@lists[mask], u32(mask), 8) }

const inked_lanes = list_inked_lanes()

fn list_inked_lanes() -> LaneTable {
  var lists: [[Lane; 8]; 256] = [[0; 8]; 256]
  for mask, edit list in lists { list = list_lanes(u32(mask)) }

  LaneTable { lists }
}

fn list_lanes(mask: u32) -> [Lane; 8] {
  claim lists_lanes(result, mask, 8)

  var list: [Lane; 8] = [0; 8], count = 0
  for lane in 0..8 {
    invariant count == inked_before(mask, lane) and lists_lanes(list, mask, lane)

    proof counts_lane(mask, lane)
    list[count] = u8(lane)
    count += Int((mask >> lane) & 1 == 0)
  }

  list
}

// Writes the span of each glyph that isn't blank, and returns the line's bounds and the number of
// spans. The spans mean nothing unless the bounds fit in one. Call this from a `simd fn`.
pub inline fn measure(glyphs: [InkBox], edit spans: [Span]) -> (InkBox, Size)? {
  require spans.size >= glyphs.size + slack
  claim (result is not none) == ink.has_ink(glyphs)
  claim if result is some((bounds, _)) { bounds.is_bounds_of(glyphs) }
  claim if result is some((_, count)) {
    count <= glyphs.size and spans[..count] == spans_of(glyphs)
  }

  if glyphs.is_empty() { return none }
  var extremes = Edges {}, count: Size = 0, at: Size = 0
  while at + 8 < glyphs.size {
    invariant count <= at < glyphs.size

    // Some lane holds each glyph so far, and its span has been written if it has ink.
    invariant extremes.has_seen(glyphs, at)
    invariant spans[..count] == spans_of(glyphs[..at])

    prefetch_after(glyphs, at)
    group = gather(glyphs, k => at + k)
    spec before = extremes
    count += extremes.widen(group, 8, edit spans[count..count + 8])
    proof sees_group(before, group, extremes, glyphs, at)
    proof adds_spans(group, glyphs, at, 8)
    at += 8
  }

  // The last glyph fills up the last group, which saves a branch that would be hard to predict.
  prefetch_after(glyphs, at)
  group = gather(glyphs, k => min(at + k, glyphs.size - 1))
  spec before = extremes
  count += extremes.widen(group, glyphs.size - at, edit spans[count..count + 8])
  proof sees_group(before, group, extremes, glyphs, at)
  proof adds_spans(group, glyphs, at, glyphs.size - at)
  proof finds_bounds(extremes, glyphs)
  (try extremes.bounds(), count)
}

// The spans of the glyphs that aren't blank, in order.
pub spec fn spans_of(glyphs: [InkBox]) -> [Span] {
  last = glyphs.last() else return []
  earlier = spans_of(glyphs[..glyphs.size - 1])
  if last.has_ink() { earlier + [span_of(last.bottom, last.top)] } else { earlier }
}

// A caller's glyphs are seldom in the cache, so a scan asks for them twelve groups early, to give
// them time to arrive. The distance only affects speed, and the benchmark is the way to tune it.
const prefetch_distance = 12 * 8

// Fetches a later group of eight glyphs, which fills two cache lines. Going past the end of this
// line of text is harmless, and tends to fetch a later one.
inline fn prefetch_after(glyphs: [InkBox], at: Size) {
  glyphs.prefetch(at + prefetch_distance)
  glyphs.prefetch(at + prefetch_distance + ink.boxes_per_cache_line)
}

// Puts eight glyphs in eight lanes. Each step is one that a vector can do within its two halves.
inline fn gather(glyphs: [InkBox], index: fn(Int) -> Int) -> Edges {
  (a, b) = (pair(glyphs[index(0)], glyphs[index(4)]), pair(glyphs[index(1)], glyphs[index(5)]))
  (c, d) = (pair(glyphs[index(2)], glyphs[index(6)]), pair(glyphs[index(3)], glyphs[index(7)]))
  (even_starts, odd_starts) = (interleave(a, c, 0), interleave(b, d, 0))
  (even_ends, odd_ends) = (interleave(a, c, 2), interleave(b, d, 2))
  Edges {
    left: interleave(even_starts, odd_starts, 0),
    bottom: interleave(even_starts, odd_starts, 2),
    right: interleave(even_ends, odd_ends, 0),
    top: interleave(even_ends, odd_ends, 2),
  }
}

inline fn pair(a: InkBox, b: InkBox) -> Lanes {
  [a.left, a.bottom, a.right, a.top, b.left, b.bottom, b.right, b.top]
}

inline fn interleave(a: Lanes, b: Lanes, k: Int) -> Lanes {
  [a[k], b[k], a[k + 1], b[k + 1], a[k + 4], b[k + 4], a[k + 5], b[k + 5]]
}

// Takes in eight glyphs, and writes the spans of the first `size`. Returns how many had ink.
inline fn Edges.widen(edit self, group: Edges, size: Int, edit spans: [Span]) -> Int {
  require spans.size == 8, 1 <= size <= 8
  claim 0 <= result <= size
  claim every k in 0..8 { @is_widened(old self, group, k) }
  claim spans[..result] == group.spans(size)

  var all: [Span; 8] = [0; 8], blanks: Lanes = [0; 8]
  for k in 0..8 {
    is_blank = (group.left[k] == group.right[k]) & (group.bottom[k] == group.top[k])
    blanks[k] = if is_blank { -1 } else { 0 }
    all[k] = span_of(group.bottom[k], group.top[k])
  }

  // These limits leave an inked glyph's edges alone, and turn a blank one's fully inside out.
  for k in 0..8 {
    (floor, ceiling) = (blanks[k] ^ i32.min_value(), blanks[k] ^ i32.max_value())
    @left[k] = min(@left[k], max(group.left[k], floor))
    @bottom[k] = min(@bottom[k], max(group.bottom[k], floor))
    @right[k] = max(@right[k], min(group.right[k], ceiling))
    @top[k] = max(@top[k], min(group.top[k], ceiling))
  }

  var mask: u32 = 0, packed: [Span; 8] = [0; 8]
  for k in 0..8 {
    mask |= if blanks[k] < 0 { u32(1) << k } else { 0 }
  }

  for k in 0..8 { packed[k] = all[Int(inked_lanes.lists[Int(mask & 255)][k])] }
  for k in 0..8 { spans[k] = packed[k] }
  prove mask < 256 and every k in 0..8 { has_bit32(mask, k) == not group.has_ink(k) }
  proof packs_spans(group, mask, all, inked_lanes.lists[mask], packed, size)
  (~mask & ((u32(1) << size) - 1)).count_ones()
}

inline fn Edges.bounds(self) -> InkBox? {
  claim result == @all_lanes()

  var left = i32.max_value(), bottom = i32.max_value()
  var right = i32.min_value(), top = i32.min_value()
  for k in 0..8 { left = min(left, @left[k]) }
  for k in 0..8 { bottom = min(bottom, @bottom[k]) }
  for k in 0..8 { right = max(right, @right[k]) }
  for k in 0..8 { top = max(top, @top[k]) }
  InkBox.from_edges(left, bottom, right, top)
}
