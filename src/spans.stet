// Keeps the vertical spans of many boxes, and counts those that overflow a line box.

import ./ink { InkBox }

// The font units that a line box has above and below its baseline.
pub data Room { above: Size, below: Size }

// Nearly all spans fit in 16 bits, and a vector holds twice as many of those. The rest are kept
// whole in `outliers`.
pub type Spans { tops: List<i16> = [], bottoms: List<i16> = [], outliers: List<InkBox> = [] }

// A block of both columns takes 16 KB, so it stays in the fastest cache while every room is tried
// on it. Its count also fits a 16-bit lane.
const block_size = 4096

pub fn Spans.new() -> Spans { Spans {} }

// Adds boxes whose ink is all inside `bounds`.
pub fn Spans.add(edit self, boxes: [InkBox], bounds: InkBox) {
  if i16.of(bounds.top) is none or i16.of(bounds.bottom) is none {
    @outliers.append(boxes.filter(box => not box.is_blank()))
    return
  }

  start = @tops.size
  @tops.grow_by(boxes.size, 0)
  @bottoms.grow_by(boxes.size, 0)
  write_columns(boxes, edit @tops[start..], edit @bottoms[start..])
}

// Returns how many boxes stick out of each room. One that only touches an edge isn't counted.
pub fn Spans.count_overflows(self, rooms: [Room]) -> List<Int> {
  var counts = rooms.map(room => {
    @outliers.count(box => box.top > room.above or box.bottom < -room.below)
  })

  for start in 0..@tops.size by block_size {
    end = min(start + block_size, @tops.size)
    for index, room in rooms {
      counts[index] += count_in_block(@tops[start..end], @bottoms[start..end], room)
    }
  }

  counts
}

// A blank box is moved to the baseline, where it can't overflow.
simd fn write_columns(boxes: [InkBox], edit tops: [i16], edit bottoms: [i16]) {
  require tops.size == boxes.size, bottoms.size == boxes.size

  for index, box in boxes {
    tops[index] = i16(if box.is_blank() { 0 } else { box.top })
    bottoms[index] = i16(if box.is_blank() { 0 } else { box.bottom })
  }
}

simd fn count_in_block(tops: [i16], bottoms: [i16], room: Room) -> u16 {
  require tops.size <= block_size, bottoms.size == tops.size

  // No span here passes the ends of an i16, so any room beyond them makes no difference.
  ceiling = i16(min(room.above, i16.max_value()))
  floor = i16(max(-room.below, i16.min_value()))

  var count: u16 = 0
  for index in 0..tops.size {
    count +%= if (tops[index] > ceiling) | (bottoms[index] < floor) { 1 } else { 0 }
  }

  count
}
