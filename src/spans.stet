// Keeps the vertical spans of many boxes, and counts those that overflow a line box.

import ./ink { InkBox }
import ./planes { Block, Gauge, Room, Span, Store, block_size, count_in, count_out }
import ./scan

// The first `pending` spans of the buffer wait there until there's a block of them. A line that
// goes too far from the baseline for a span has its boxes kept whole in `outliers`.
pub type Spans {
  buffer: List<Span> = [],
  pending: Size = 0,
  blocks: List<Block> = [],
  outliers: List<InkBox> = [],
  pub readonly boxes: ProofOnly<List<InkBox>> = proof_only([]),  // Those of every inked line.
} where pending <= buffer.size
  claim every box in @outliers { box.has_ink() }
  claim every room: Room {
    count_in(@blocks, room) + count_out(@buffer[..@pending], room) + count_boxes(@outliers, room)
      == count_boxes(@boxes, room)
  }

// How many of the boxes have ink that sticks out of a room, by a plain scan.
pub spec fn count_boxes(boxes: [InkBox], room: Room) -> Int {
  boxes.count(box => box.has_ink() and (box.top > room.above or box.bottom < -room.below))
}

// The buffer grows by small steps, since every slot has one and it seldom passes a block by much.
const buffer_step = 160

pub fn Spans.new() -> Spans {
  claim result.boxes.is_empty()

  Spans {}
}

// Whether this is the store that has the blocks.
pub spec fn Spans.is_in(self, store: Store) -> Bool { store.holds_all(@blocks) }

pub proof fn still_in(before: Store, after: Store, spans: Spans) {
  require after.extends(before)
  claim if spans.is_in(before) { spans.is_in(after) }
}

// Adds a line's boxes, and returns their bounds, or none if they're all blank.
pub inline fn Spans.add(edit self, edit store: Store, boxes: [InkBox]) -> InkBox? {
  claim (result is not none) == ink.has_ink(boxes)
  claim if result is some(bounds) { bounds.is_bounds_of(boxes) }
  claim @boxes == if ink.has_ink(boxes) { old @boxes + boxes } else { old @boxes }
  claim store.extends(old store) and if (old self).is_in(old store) { @is_in(store) }

  needed = @pending + boxes.size + scan.slack
  if needed > @buffer.size { @grow_buffer(needed.round_up(buffer_step)) }

  (bounds, count) = try scan.measure(boxes, edit @buffer[@pending..])
  if planes.fits_span(bounds) {
    prove @buffer[..@pending + count] == (old @buffer)[..@pending] + scan.spans_of(boxes)
    prove every room: Room {
      count_out(scan.spans_of(boxes), room) == count_boxes(boxes, room)
    } by {
      spans_count_as_boxes(boxes, room)
    }

    @pending += count
    @boxes = proof_only(@boxes + boxes)
    if @pending >= block_size { @store_blocks(edit store) }
  } else {
    @add_outliers(boxes)
  }

  bounds
}

fn Spans.grow_buffer(edit self, size: Size) {
  require size >= @buffer.size
  claim @buffer.size == size and (old @buffer).is_prefix_of(@buffer)

  @buffer.reserve_exact(size - @buffer.size)
  @buffer.grow_to(size, 0)
}

// A count doesn't depend on order, so blocks come off the end and nothing has to move.
fn Spans.store_blocks(edit self, edit store: Store) {
  claim store.extends(old store) and if (old self).is_in(old store) { @is_in(store) }

  while @pending >= block_size {
    @pending -= block_size
    store.add_to(edit @blocks, @buffer[@pending..@pending + block_size])
  }

  // This gives back the room that a very long line took.
  if @buffer.size > 8 * block_size { @buffer = copy @buffer[..block_size] }
}

fn Spans.add_outliers(edit self, boxes: [InkBox]) {
  claim @boxes == old @boxes + boxes

  @outliers.append(boxes.filter(box => not box.is_blank()))
  @boxes = proof_only(@boxes + boxes)
}

// The boxes are counted as some equal parts and the rest, so that cores can share the work. A part
// has to be a few blocks to repay handing it over, and only a very large slot gets more than three.
pub fn Spans.part_count(self) -> Size { max(min(@blocks.size / 4, 3), @blocks.size / 256) }

// Returns the first block of a part, or of the rest.
fn Spans.part_start(self, part: Size) -> Size {
  require part <= @part_count()
  claim result == part * (@blocks.size / max(@part_count(), 1)) and result <= @blocks.size

  part * (@blocks.size / max(@part_count(), 1))
}

// How many boxes of the first parts stick out of a room.
pub spec fn Spans.count_before(self, part: Int, room: Room) -> Int {
  require 0 <= part <= @part_count()
  claim 0 <= result <= 1 << 57
  claim part > 0 or result == 0

  count_in(@blocks[..@part_start(part)], room)
}

// Returns how many boxes stick out of each room. One that only touches an edge isn't counted.
pub fn Spans.count_part(self, store: Store, gauge: Gauge, part: Size) -> List<Int> {
  require part < @part_count()
  proved require @is_in(store)
  claim result.size == gauge.rooms.size
  claim every i, room in gauge.rooms {
    result[i] == @count_before(part + 1, room) - @count_before(part, room)
  }

  gauge.count_blocks(store, @blocks[@part_start(part)..@part_start(part + 1)])
}

pub fn Spans.count_rest(self, store: Store, gauge: Gauge) -> List<Int> {
  proved require @is_in(store)

  claim result.size == gauge.rooms.size
  claim every i, room in gauge.rooms {
    result[i] == count_boxes(@boxes, room) - @count_before(@part_count(), room)
  }

  stored = gauge.count_blocks(store, @blocks[@part_start(@part_count())..])
  waiting = gauge.count_spans(@buffer[..@pending])
  List.filled_by(gauge.rooms.size, index => {
    room = gauge.rooms[index]
    stored[index]
      + waiting[index]
      + @outliers.count(box => (box.top > room.above) | (box.bottom < -room.below))
  })
}

proof fn spans_count_as_boxes(boxes: [InkBox], room: Room) {
  require every box in boxes {
    if box.has_ink() { planes.fits_span(box) }
  }

  claim count_out(scan.spans_of(boxes), room) == count_boxes(boxes, room)

  if not boxes.is_empty() { spans_count_as_boxes(boxes[..boxes.size - 1], room) }
}
