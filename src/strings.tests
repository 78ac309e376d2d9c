test "tallies match a plain count, in the order of first lines" (numbers: List<u8>) {
  keys: List<Size> = numbers.map(number => Size(number % 8))
  added = each(keys, keys.sorted())
  var strings = Strings()
  for place, key in added { strings.add_line(key, place) }

  expected = Set.of(added).keys().map(key => Tally {
    key,
    place: added.find(key) else panic("the key was added"),
    lines: added.count(other => other == key),
  })

  expect strings.tallies() == expected
  expect strings.longest() == expected.sorted_by(tally => -tally.lines).first()
}
