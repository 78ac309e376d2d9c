fn clipped(all: [Record], rooms: [Room]) -> List<Record> {
  var records = Records()
  for record in all { records.add(record) }
  found = records.clipped(rooms)
  expect found.all(placed => all.get(placed.place) == placed.record)
  found.map(placed => placed.record)
}

test "records come back whole and in order, on both sides of each field's limit" {
  var all = List<Record>()
  for key in [0, (1 << 24) - 1, 1 << 24] {
    for font in [0, 6, 7, 8] {
      for excess_width in [0, 2047, 2048] {
        for above in [0, 8191, 8192] {
          for below in [0, 8191, 8192] {
            all.push(Record { key, font, above, below, excess_width })
          }
        }
      }
    }
  }

  room = Room { above: each(0, 8190, 8191, 8192), below: each(0, 8190, 8191, 8192) }
  expect clipped(all, [room; 9]) == all.filter(record => {
    record.above > room.above or record.below > room.below or record.excess_width > 0
  })
}
