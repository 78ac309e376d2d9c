// Why a slot's runs add up to its strings.

part of strings

spec fn keys_of(runs: [Tally]) -> [Size] { runs.map(run => run.key) }

spec fn lines_in(runs: [Tally], key: Int) -> Int {
  runs.sum(run => if run.key == key { run.lines } else { 0 })
}

spec fn is_rising(runs: [Tally]) -> Bool {
  every j, later in runs {
    every i in 0..j { runs[i].key < later.key }
  }
}

proof fn rising_runs_are_whole(runs: [Tally]) {
  require is_rising(runs)
  claim distinct(keys_of(runs)) == keys_of(runs)
  claim every run in runs { lines_in(runs, run.key) == run.lines }

  if not runs.is_empty() { rising_runs_are_whole(runs[..runs.size - 1]) }
}

proof fn has_no_fewer_lines(runs: [Tally], end: Int, key: Int) {
  require 0 <= end <= runs.size
  claim lines_in(runs[..end], key) <= lines_in(runs, key)
}

proof fn counts_by_key(strings: Strings, tallies: [Tally], room: Int, line_height: Int) {
  require every tally in tallies { tally.lines == strings.lines_of(tally.key) }
  claim tallies.map(tally => tally.lines).count(lines => lines * line_height > room)
    == keys_of(tallies).count(key => strings.lines_of(key) * line_height > room)

  if not tallies.is_empty() {
    counts_by_key(strings, tallies[..tallies.size - 1], room, line_height)
  }
}
