// Keeps the vertical spans of many boxes, and counts those that overflow a line box.

import ./ink { InkBox }
import ./planes { Block, Gauge, Room, Span, Store, block_size }

// Spans wait in `pending` until there's a block of them. A box that goes more than 16 bits from the
// baseline is kept whole in `outliers`.
pub type Spans { blocks: List<Block> = [], pending: List<Span> = [], outliers: List<InkBox> = [] }

pub fn Spans.new() -> Spans { Spans {} }

// Adds boxes whose ink is all inside `bounds`.
pub fn Spans.add(edit self, edit store: Store, boxes: [InkBox], bounds: InkBox) {
  if bounds.top > 0xffff or bounds.bottom < -0xffff {
    @outliers.append(boxes.filter(box => not box.is_blank()))
    return
  }

  start = @pending.size
  @pending.grow_by(boxes.size, 0)
  write_spans(boxes, edit @pending[start..])

  // A count doesn't depend on order, so blocks come off the end and nothing has to move.
  while @pending.size >= block_size {
    rest = @pending.size - block_size
    @blocks.push(store.add(@pending[rest..]))
    @pending.truncate(rest)
  }
}

// Returns how many boxes stick out of each room. One that only touches an edge isn't counted.
pub fn Spans.count_overflows(self, store: Store, rooms: [Room]) -> List<Int> {
  var counts = List<Int>()
  for group in rooms.chunks(planes.max_rooms) {
    counts.extend(Gauge(group).count(store, @blocks, @pending)[..group.size])
  }

  for box in @outliers {
    for index, room in rooms {
      counts[index] += Int((box.top > room.above) | (box.bottom < -room.below))
    }
  }

  counts
}

simd fn write_spans(boxes: [InkBox], edit spans: [Span]) {
  require spans.size == boxes.size

  for index, box in boxes {
    span = u32(max(box.top, 0)) -% (u32.wrap(min(box.bottom, 0)) <<% 16)
    spans[index] = if box.is_blank() { 0 } else { span }
  }
}
