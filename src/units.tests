test "one font unit past a pixel takes another pixel" {
  expect Length { units: 750, units_per_em: 1000 }.pixels(16) == 12
  expect Length { units: 751, units_per_em: 1000 }.pixels(16) == 13
  expect Length {}.pixels(16) == 0
}

test "the largest size fits, and the next doesn't" (length: Length, room: Pixels, limit: FontSize) {
  size = length.largest_size(room, limit)
  expect size == 0 or length.pixels(size) <= room
  expect size == limit or length.pixels(size + 1) > room
}

test "fonts are compared by their share of the em" {
  coarse = Reach.of_line(InkBox { left: 0, bottom: -200, right: 5000, top: 900 }, 1000)
  fine = Reach.of_line(InkBox { left: 0, bottom: -500, right: 9000, top: 1500 }, 2048)
  expect coarse.union(fine) == Reach { above: coarse.above, below: fine.below, width: coarse.width }
}

test "a line is measured from its baseline and its start" {
  quote = Reach.of_line(InkBox { left: 50, bottom: 400, right: 200, top: 700 }, 1000)
  expect (quote.above.units, quote.below.units, quote.width.units) == (700, 0, 200)

  hook = Reach.of_line(InkBox { left: -300, bottom: -250, right: -20, top: -40 }, 1000)
  expect (hook.above.units, hook.below.units, hook.width.units) == (0, 250, 300)
}
