// Counts the lines of each of a slot's strings, blank ones included.

part proofs/strings

import ./units { Pixels }

// This many lines, at any line height, have a height that fits in a Size.
const max_lines = 1 << 40

pub type LineCount = Int where 1 <= it <= max_lines

// Some lines of one string. The key is its number among the catalog's keys, and the place is how
// many inked lines the slot had before the first of them.
pub data Tally { key: Size, place: Size, lines: LineCount }

// Returns the pixels by which the lines are taller than the room, or 0 if they fit.
pub fn Tally.excess(self, line_height: Pixels, room: Pixels) -> Size {
  max(@lines * line_height - room, 0)
}

// A run is some lines that were added one after another under one key. Looking up each line's
// string as it came would nearly double a portal's time, so runs are only merged when they're read.
pub type Strings {
  runs: List<Tally> = [],
  is_in_order: Bool = true,
  line_count: Size = 0,
  pub readonly keys: ProofOnly<List<Size>> = proof_only([]),  // That of each line.
}
  claim @line_count == @keys.size and @line_count <= max_lines
  claim every key: Size { lines_in(@runs, key) == @lines_of(key) }
  claim distinct(keys_of(@runs)) == @started()
  claim if @is_in_order { is_rising(@runs) }

pub spec fn Strings.lines_of(self, key: Int) -> Int { @keys.count(other => other == key) }

// Each string's key, in the order of their first lines.
pub spec fn Strings.started(self) -> [Size] { distinct(@keys) }

spec fn distinct(keys: [Size]) -> [Size] {
  claim every key: Size { result.has(key) == keys.has(key) }

  last = keys.last() else return []
  earlier = distinct(keys[..keys.size - 1])
  if earlier.has(last) { earlier } else { earlier + [last] }
}

// No string has more lines than this one, and all those that were started before it have fewer.
pub spec fn Strings.is_longest(self, key: Int, lines: Int) -> Bool {
  lines == @lines_of(key)
    and (every other in @keys { @lines_of(other) <= lines })
    and any at, first in @started() {
      first == key and every i in 0..at { @lines_of(@started()[i]) < lines }
    }
}

pub spec fn Strings.taller_than(self, room: Int, line_height: Int) -> Int {
  @started().count(key => @lines_of(key) * line_height > room)
}

pub fn Strings.new() -> Strings {
  claim result.keys.is_empty()

  Strings {}
}

pub inline fn Strings.add_line(edit self, key: Size, place: Size) {
  claim @keys == old @keys + [key]

  if @line_count == max_lines { panic("a slot has at most 2^40 lines") }
  @line_count += 1
  @keys = proof_only(@keys + [key])

  if edit @runs.last() is some(last) {
    if last.key == key {
      last.lines += 1
      return
    }

    if key < last.key { @is_in_order = false }
  }

  @runs.push(Tally { key, place, lines: 1 })
}

// Returns a tally of all the lines of each string, in the order of their first lines.
pub fn Strings.tallies(self) -> List<Tally> {
  claim keys_of(result) == @started()
  claim every tally in result { tally.lines == @lines_of(tally.key) and @keys.has(tally.key) }
  claim every key in @keys {
    any tally in result { tally.key == key }
  }

  // While the keys are in order, each string is one run.
  if @is_in_order {
    proof rising_runs_are_whole(@runs)
    return @runs
  }

  var merged = Map<Size, Tally>()
  for done, run in @runs {
    invariant merged.keys() == distinct(keys_of(@runs[..done]))
    invariant every key, tally in merged {
      tally.key == key and tally.lines == lines_in(@runs[..done], key)
    }

    invariant every key: Size { merged.has(key) or lines_in(@runs[..done], key) == 0 }

    proof has_no_fewer_lines(@runs, done + 1, run.key)
    prove lines_in(@runs[..done], run.key) + run.lines <= max_lines
    known = merged.size
    at = merged.position_or_insert(run.key, run)
    if at < known { merged.value_at(at).lines += run.lines }
  }

  merged.values()
}

pub spec fn Strings.has_longest(self, longest: Tally?) -> Bool {
  tally = longest else return @keys.is_empty()
  @keys.has(tally.key) and @is_longest(tally.key, tally.lines)
}

// Returns the string with the most lines, and of equals, the one that was started first.
pub fn Strings.longest(self) -> Tally? {
  claim @has_longest(result)

  @tallies().max_by(tally => tally.lines)
}

pub spec fn Strings.has_line_counts(self, counts: [LineCount]) -> Bool {
  counts.is_sorted() and every room: Pixels {
    every line_height: Pixels {
      counts.count(lines => lines * line_height > room) == @taller_than(room, line_height)
    }
  }
}

// Returns how many lines each string has, fewest first.
pub fn Strings.line_counts(self) -> List<LineCount> {
  claim @has_line_counts(result)

  tallies = @tallies()
  var counts: List<LineCount> = tallies.map(tally => tally.lines)
  prove every room: Pixels {
    every line_height: Pixels {
      counts.count(lines => lines * line_height > room) == @taller_than(room, line_height)
    }
  } by {
    counts_by_key(self, tallies, room, line_height)
  }

  counts.sort_by_int(lines => lines)
  counts
}
