// Wraps 300,000 strings of one slot, and adds one line of each before the next line of any. If a
// line had to search for its string, or the culprits for each other, this would take hours.

import lineheights { Catalog, Component, InkBox, Limits, LongestString, Setting, Slot }

const string_count = 300_000
const letter = InkBox { left: 0, bottom: -200, right: 500, top: 750 }

// String n has n % 5 + 1 lines, and its first is blank.
fn add_round(edit catalog: Catalog, slot: Slot, round: Int) {
  for index in 0..string_count {
    number = if round % 2 == 0 { index } else { string_count - 1 - index }
    if number % 5 < round { continue }
    catalog.add_line(slot, "string {number}", 1000, List.filled(round, letter))
  }
}

fn main() {
  design = Setting { font_size: 16, baseline: 15, line_height: 20 }
  card = Component { name: "card", design, min_font_size: 14, max_line_height: 28, max_height: 60 }
  slot = Slot("ta", "card")
  var catalog = Catalog(["ta"], [card])
  for round in 0..5 { add_round(edit catalog, slot, round) }

  advice = catalog.recommend().get(slot) else panic("a slot has no advice")
  if advice.verdict != :needs(Limits { line_height: 14, width: 7, height: 100 }) {
    panic("the limits are wrong")
  }

  if advice.longest != (LongestString { key: "string 4", lines: 5 }) {
    panic("the longest string is wrong")
  }

  fifth = string_count / 5
  expected = List.filled_by(fifth, n => ("string {5 * n + 4}", 40))
    + List.filled_by(fifth, n => ("string {5 * n + 3}", 20))
  if advice.culprits.map(culprit => (culprit.key, Int(culprit.excess.height))) != expected {
    panic("the culprits are wrong")
  }

  candidates = List.filled_by(65_536, line_height => Setting { ..design, baseline: 0, line_height })
  for line_height, count in catalog.count_overflows(slot, candidates) {
    if count.tall_strings != fifth * [1, 2, 3, 4, 5].count(lines => lines * line_height > 60) {
      panic("a count is wrong")
    }
  }
}
