test "names are numbered in order, and found whatever the guess" (texts: List<Text>, other: Text) {
  var names = Names(), plain = List<Text>()
  for text in texts + texts {
    plain.push_unique(text)
    expect names.add(text) == plain.find(text)
  }

  expect names.count() == plain.size
  for number, text in plain { expect names.text_of(number) == text }
  for text in texts + [other] {
    for guess in 0..=plain.size { expect names.find(text, guess) == plain.find(text) }
  }
}

test "a name isn't mistaken for one that differs in any one byte" {
  for size in 0..100 {
    var names = Names()
    number = names.add("a".repeat(size))
    expect names.is_at("a".repeat(size), number)
    expect not names.is_at("a".repeat(size + 1), number)
    for at in 0..size {
      expect not names.is_at("a".repeat(at) + "b" + "a".repeat(size - at - 1), number)
    }
  }
}

test "names with the same hash keep their own numbers" {
  (first, second) = ("k28230", "k63646")
  expect hash(first) == hash(second)

  var names = Names()
  expect names.add(first) == 0 and names.find(second, 0) is none
  expect [names.add(second), names.add(first), names.add(second)] == [1, 0, 1]
  expect names.find(first, 1) == 0 and names.find(second, 0) == 1
}
