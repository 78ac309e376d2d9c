// Why a scan's lanes end up with a line's bounds.

part of scan

spec fn Edges.has_ink(self, k: Int) -> Bool {
  require 0 <= k < 8

  @left[k] != @right[k] or @bottom[k] != @top[k]
}

spec fn Edges.is_glyph(self, k: Int, glyph: InkBox) -> Bool {
  require 0 <= k < 8

  @left[k] == glyph.left
    and @bottom[k] == glyph.bottom
    and @right[k] == glyph.right
    and @top[k] == glyph.top
}

// The glyphs from `at` on are in the lanes, and the line's last glyph is in any that are left over.
spec fn Edges.is_group(self, glyphs: [InkBox], at: Int) -> Bool {
  0 <= at < glyphs.size and every k in 0..8 { @is_glyph(k, glyphs[min(at + k, glyphs.size - 1)]) }
}

spec fn Edges.is_widened(self, before: Edges, group: Edges, k: Int) -> Bool {
  require 0 <= k < 8

  has_ink = group.has_ink(k)
  @left[k] == (if has_ink { min(before.left[k], group.left[k]) } else { before.left[k] })
    and @bottom[k]
      == (if has_ink { min(before.bottom[k], group.bottom[k]) } else { before.bottom[k] })
    and @right[k] == (if has_ink { max(before.right[k], group.right[k]) } else { before.right[k] })
    and @top[k] == (if has_ink { max(before.top[k], group.top[k]) } else { before.top[k] })
}

spec fn Edges.holds(self, k: Int, glyph: InkBox) -> Bool {
  require 0 <= k < 8

  @left[k] <= glyph.left
    and @bottom[k] <= glyph.bottom
    and glyph.right <= @right[k]
    and glyph.top <= @top[k]
}

// Each of a lane's edges is still where it started, or else touches an inked glyph.
spec fn Edges.is_tight(self, k: Int, glyphs: [InkBox]) -> Bool {
  require 0 <= k < 8

  (@left[k] == i32.max_value()
      or any glyph in glyphs { glyph.has_ink() and glyph.left == @left[k] })
    and (@bottom[k] == i32.max_value()
      or any glyph in glyphs { glyph.has_ink() and glyph.bottom == @bottom[k] })
    and (@right[k] == i32.min_value()
      or any glyph in glyphs { glyph.has_ink() and glyph.right == @right[k] })
    and (@top[k] == i32.min_value()
      or any glyph in glyphs { glyph.has_ink() and glyph.top == @top[k] })
}

spec fn Edges.has_seen(self, glyphs: [InkBox], seen: Int) -> Bool {
  (every i in 0..min(seen, glyphs.size) {
    if glyphs[i].has_ink() {
      any k in 0..8 { @holds(k, glyphs[i]) }
    }
  }) and every k in 0..8 { @is_tight(k, glyphs) }
}

proof fn sees_group(before: Edges, group: Edges, after: Edges, glyphs: [InkBox], at: Int) {
  require before.has_seen(glyphs, at), group.is_group(glyphs, at)
  require every k in 0..8 { after.is_widened(before, group, k) }
  claim after.has_seen(glyphs, at + 8)
}

spec fn least(lanes: Lanes) -> i32 {
  claim every k in 0..8 { result <= lanes[k] }
  claim any k in 0..8 { result == lanes[k] }

  min(
    min(min(lanes[0], lanes[1]), min(lanes[2], lanes[3])),
    min(min(lanes[4], lanes[5]), min(lanes[6], lanes[7])),
  )
}

spec fn greatest(lanes: Lanes) -> i32 {
  claim every k in 0..8 { result >= lanes[k] }
  claim any k in 0..8 { result == lanes[k] }

  max(
    max(max(lanes[0], lanes[1]), max(lanes[2], lanes[3])),
    max(max(lanes[4], lanes[5]), max(lanes[6], lanes[7])),
  )
}

spec fn Edges.all_lanes(self) -> InkBox? {
  InkBox.from_edges(least(@left), least(@bottom), greatest(@right), greatest(@top))
}

proof fn finds_bounds(extremes: Edges, glyphs: [InkBox]) {
  require extremes.has_seen(glyphs, glyphs.size)
  claim (extremes.all_lanes() is not none) == ink.has_ink(glyphs)
  claim if extremes.all_lanes() is some(bounds) { bounds.is_bounds_of(glyphs) }
}

// The spans of the first lanes that aren't blank, in order.
spec fn Edges.spans(self, size: Int) -> [Span] {
  require 0 <= size <= 8

  if size == 0 { return [] }
  k = size - 1
  if @has_ink(k) { @spans(k) + [span_of(@bottom[k], @top[k])] } else { @spans(k) }
}

proof fn adds_spans(group: Edges, glyphs: [InkBox], at: Int, size: Int) {
  require group.is_group(glyphs, at), 0 <= size <= 8, at + size <= glyphs.size
  claim spans_of(glyphs[..at + size]) == spans_of(glyphs[..at]) + group.spans(size)

  if size > 0 { adds_spans(group, glyphs, at, size - 1) }
}

spec fn inked_before(mask: u32, k: Int) -> Int {
  require 0 <= k <= 8

  (~mask & ((u32(1) << k) - 1)).count_ones()
}

proof fn counts_lane(mask: u32, k: Int) {
  require 0 <= k < 8
  claim inked_before(mask, k + 1) == inked_before(mask, k) + Int(not has_bit32(mask, k))
    and inked_before(mask, k) <= k
}

// Each inked lane before `end` is listed after those that come before it.
spec fn lists_lanes(list: [Lane; 8], mask: u32, end: Int) -> Bool {
  require end <= 8

  every k in 0..end {
    has_bit32(mask, k)
      or (inked_before(mask, k) < inked_before(mask, end) and list.get(inked_before(mask, k)) == k)
  }
}

proof fn packs_spans(
  group: Edges,
  mask: u32,
  all: [Span; 8],
  list: [Lane; 8],
  packed: [Span; 8],
  size: Int,
) {
  require 0 <= size <= 8, lists_lanes(list, mask, 8)
  require every k in 0..8 { has_bit32(mask, k) == not group.has_ink(k) }
  require every k in 0..8 { all[k] == span_of(group.bottom[k], group.top[k]) }
  require every k in 0..8 { packed[k] == all[list[k]] }
  claim inked_before(mask, size) <= size and packed[..inked_before(mask, size)] == group.spans(size)

  if size > 0 {
    packs_spans(group, mask, all, list, packed, size - 1)
    counts_lane(mask, size - 1)
  }
}
