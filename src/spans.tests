import random

fn counts(lines: [List<InkBox>], rooms: [Room]) -> List<Int> {
  var spans = Spans.new(), store = Store.new()
  for line in lines { _ = spans.add(edit store, line) }

  gauge = Gauge(rooms)
  var totals = spans.count_rest(store, gauge)
  for part in 0..spans.part_count() {
    for index, count in spans.count_part(store, gauge, part) { totals[index] += count }
  }

  totals
}

fn plain_counts(lines: [List<InkBox>], rooms: [Room]) -> List<Int> {
  inked = lines.flat_map(line => line.filter(box => box.left < box.right or box.bottom < box.top))
  rooms.map(room => inked.count(box => not (-room.below <= box.bottom and box.top <= room.above)))
}

fn span(bottom: Int, top: Int) -> InkBox {
  InkBox { left: 0, bottom: i32(bottom), right: 1, top: i32(top) }
}

test "the counts for any boxes match a plain scan" (lines: List<List<InkBox>>, rooms: List<Room>) {
  expect counts(lines, rooms) == plain_counts(lines, rooms)
}

test "counts are exact on both sides of the 16-bit limits" {
  ends = [0, 32_766, 32_767, 32_768, 32_769, 65_534, 65_535, 65_536, 65_537]
  lines: List<List<InkBox>> = [[span(-each(ends), each(ends)), span(-1, 1)]]
  rooms = ends.flat_map(above => ends.map(below => Room { above, below }))
  expect counts(lines, rooms) == plain_counts(lines, rooms)
}

test "counts are exact across blocks and pages, and past 16 bits" {
  size = each(block_size - 1, block_size, block_size + 1, 70_001, 150_000)
  lines = [List.filled_by(size, i => span(-(i % 300), 1 + i * 7 % 900))]
  rooms = [Room { above: 0, below: 0 }, Room { above: 750, below: 250 }]
  expect counts(lines, rooms) == plain_counts(lines, rooms)
}

test "a box that sticks out at both ends counts once, and one that touches doesn't count" {
  expect counts([[span(-251, 751), span(-250, 750)]], [Room { above: 750, below: 250 }]) == [1]
}

test "a raised space never overflows" {
  space = InkBox { left: 5, bottom: 90_000, right: 5, top: 90_000 }
  expect counts([[space, span(0, each(700, 40_000, 70_000))]], [Room { above: 80_000, below: 0 }])
    == [0]
}

test "counts are exact for spans of any number of bits, in many rooms" (seed: u32) {
  var rng = random.new(seed)
  (deepest, tallest) = (1 << rng.below(17), 1 << rng.below(17))
  lines = List.filled_by(rng.below(50), _ => {
    List.filled_by(rng.below(100), _ => {
      InkBox { ..span(-rng.below(deepest), rng.below(tallest)), right: i32(rng.below(2)) }
    })
  })

  rooms = List.filled_by(rng.below(70), _ => {
    Room { above: rng.below(tallest + 2), below: rng.below(deepest + 2) }
  })

  expect counts(lines, rooms) == plain_counts(lines, rooms)
}
