// Why the packed words give back the records that were added.

part of records

spec fn word_of(record: Record) -> u64 {
  if is_small(record) { pack(record) } else { placeholder }
}

proof fn unpacks(record: Record) {
  claim if is_small(record) {
    unpack(pack(record)) == record and pack(record) != placeholder
  }
}

// The records before `end` have been dealt with.
spec fn Records.has_found(self, found: [Placed], next_large: Int, rooms: [Room], end: Int) -> Bool {
  require 0 <= end <= @all.size

  found.map(placed => placed.record) == clipped_among(@all[..end], rooms)
    and next_large == large_among(@all[..end]).size
}

proof fn steps(records: Records, rooms: [Room], at: Int) {
  require 0 <= at < records.all.size, records.all[at].font < rooms.size

  spec record = records.all[at]
  spec large = large_among(records.all[..at]).size
  claim clipped_among(records.all[..at + 1], rooms)
    == clipped_among(records.all[..at], rooms)
      + if record.crosses_any_side(rooms[record.font]) { [record] } else { [] }
  claim large_among(records.all[..at + 1]).size == large + Int(not is_small(record))
  claim is_small(record) or records.large.get(large) == record

  prove records.all == records.all[..at + 1] + records.all[at + 1..]
}

proof fn skips(records: Records, rooms: [Room], from: Int, to: Int) {
  require 0 <= from <= to <= records.all.size
  require every i in from..to {
    record = records.all[i]
    record.font < rooms.size
      and is_small(record)
      and not record.crosses_any_side(rooms[record.font])
  }

  decreases to - from
  claim clipped_among(records.all[..to], rooms) == clipped_among(records.all[..from], rooms)
  claim large_among(records.all[..to]) == large_among(records.all[..from])

  if from < to { skips(records, rooms, from, to - 1) }
}

proof fn word_has_span(record: Record, font: Size) {
  require font < packed_fonts

  spec span = span_in(word_of(record), font)
  claim if is_small(record) and record.font == font {
    span & 0xffff == record.above and span >> 16 == record.below
  } else {
    span == 0
  }
}

proof fn spans_count_as_records(spans: [Span], records: [Record], font: Size, room: Room) {
  require font < packed_fonts, spans.size == records.size
  require every i, record in records { spans[i] == span_in(word_of(record), font) }
  claim planes.count_out(spans, room) == count_packed(records, font, room)

  if records.last() is some(last) {
    spans_count_as_records(spans[..spans.size - 1], records[..records.size - 1], font, room)
    word_has_span(last, font)
  }
}
