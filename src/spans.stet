// Keeps the vertical spans of many boxes, and counts those that overflow a line box.

import ./ink { InkBox }
import ./planes { Block, Gauge, Span, Store, block_size }
import ./scan

// The first `pending` spans of the buffer wait there until there's a block of them. A line that
// goes too far from the baseline for a span has its boxes kept whole in `outliers`.
pub type Spans {
  buffer: List<Span> = [],
  pending: Size = 0,
  blocks: List<Block> = [],
  outliers: List<InkBox> = [],
}

// The buffer grows by small steps, since every slot has one and it seldom passes a block by much.
const buffer_step = 160

pub fn Spans.new() -> Spans { Spans {} }

// Whether this is the store that has the blocks.
pub spec fn Spans.is_in(self, store: Store) -> Bool { store.holds_all(@blocks) }

pub proof fn still_in(before: Store, after: Store, spans: Spans) {
  require after.extends(before)
  claim if spans.is_in(before) { spans.is_in(after) }

  planes.still_holds_all(before, after, spans.blocks)
}

// Adds a line's boxes, and returns their bounds, or none if they're all blank.
pub inline fn Spans.add(edit self, edit store: Store, boxes: [InkBox]) -> InkBox? {
  claim (result is not none) == ink.has_ink(boxes)
  claim if result is some(bounds) { bounds.is_bounds_of(boxes) }
  claim store.extends(old store) and if (old self).is_in(old store) { @is_in(store) }

  needed = @pending + boxes.size + scan.slack
  if needed > @buffer.size { @grow_buffer(needed.round_up(buffer_step)) }

  (bounds, count) = try scan.measure(boxes, edit @buffer[@pending..])
  if planes.fits_span(bounds) {
    @pending += count
    if @pending >= block_size { @store_blocks(edit store) }
  } else {
    @add_outliers(boxes)
  }

  bounds
}

fn Spans.grow_buffer(edit self, size: Size) {
  @buffer.reserve_exact(size - @buffer.size)
  @buffer.grow_to(size, 0)
}

// A count doesn't depend on order, so blocks come off the end and nothing has to move.
fn Spans.store_blocks(edit self, edit store: Store) {
  claim store.extends(old store) and if (old self).is_in(old store) { @is_in(store) }

  while @pending >= block_size {
    invariant store.extends(old store)
      and if (old self).is_in(old store) { store.holds_all(@blocks) }

    @pending -= block_size
    store.add_to(edit @blocks, @buffer[@pending..@pending + block_size])
  }

  // This gives back the room that a very long line took.
  if @buffer.size > 8 * block_size { @buffer = copy @buffer[..block_size] }
}

fn Spans.add_outliers(edit self, boxes: [InkBox]) {
  @outliers.append(boxes.filter(box => not box.is_blank()))
}

// The boxes are counted as some equal parts and the rest, so that cores can share the work. A part
// has to be a few blocks to repay handing it over, and only a very large slot gets more than three.
pub fn Spans.part_count(self) -> Size { max(min(@blocks.size / 4, 3), @blocks.size / 256) }

fn Spans.part_size(self) -> Size { @blocks.size / max(@part_count(), 1) }

// Returns how many boxes stick out of each room. One that only touches an edge isn't counted.
pub fn Spans.count_part(self, store: Store, gauge: Gauge, part: Size) -> List<Int> {
  proved require @is_in(store)

  gauge.count_blocks(store, @blocks.chunk(part, @part_size()))
}

pub fn Spans.count_rest(self, store: Store, gauge: Gauge) -> List<Int> {
  proved require @is_in(store)

  var counts = gauge.count_blocks(store, @blocks[@part_count() * @part_size()..])
  for index, count in gauge.count_spans(@buffer[..@pending]) { counts[index] += count }
  for box in @outliers {
    for index, room in gauge.rooms {
      counts[index] += Int((box.top > room.above) | (box.bottom < -room.below))
    }
  }

  counts
}
