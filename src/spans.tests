import ./ink

fn spans_of(lines: [List<InkBox>]) -> Spans {
  var spans = Spans.new()
  for line in lines {
    if ink.bounds(line) is some(bounds) { spans.add(line, bounds) }
  }

  spans
}

fn plain_counts(lines: [List<InkBox>], rooms: [Room]) -> List<Int> {
  inked = lines.flat_map(line => line.filter(box => box.left < box.right or box.bottom < box.top))
  rooms.map(room => inked.count(box => not (-room.below <= box.bottom and box.top <= room.above)))
}

fn span(bottom: Int, top: Int) -> InkBox {
  InkBox { left: 0, bottom: i32(bottom), right: 1, top: i32(top) }
}

test "the counts for any boxes match a plain scan" (lines: List<List<InkBox>>, rooms: List<Room>) {
  expect spans_of(lines).count_overflows(rooms) == plain_counts(lines, rooms)
}

test "counts are exact on both sides of the 16-bit limits" {
  ends = [0, 32_766, 32_767, 32_768, 32_769]
  lines: List<List<InkBox>> = [[span(-each(ends), each(ends)), span(-1, 1)]]
  rooms = ends.flat_map(above => ends.map(below => Room { above, below }))
  expect spans_of(lines).count_overflows(rooms) == plain_counts(lines, rooms)
}

test "counts are exact across blocks, and past what one lane can count" {
  size = each(block_size - 1, block_size, block_size + 1, 70_001)
  lines = [List.filled_by(size, i => span(-(i % 300), 1 + i * 7 % 900))]
  rooms = [Room { above: 0, below: 0 }, Room { above: 750, below: 250 }]
  expect spans_of(lines).count_overflows(rooms) == plain_counts(lines, rooms)
}

test "a box that sticks out at both ends counts once, and one that touches doesn't count" {
  spans = spans_of([[span(-251, 751), span(-250, 750)]])
  expect spans.count_overflows([Room { above: 750, below: 250 }]) == [1]
}

test "a raised space never overflows" {
  space = InkBox { left: 5, bottom: 90_000, right: 5, top: 90_000 }
  spans = spans_of([[space, span(0, each(700, 40_000))]])
  expect spans.count_overflows([Room { above: 50_000, below: 0 }]) == [0]
}
