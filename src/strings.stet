// Counts the lines of each of a slot's strings, blank ones included.

import ./units { Pixels }

// This many lines, at any line height, have a height that fits in a Size.
const max_lines = 1 << 40

pub type LineCount = Int where 1 <= it <= max_lines

// Some lines of one string. The key is its number among the catalog's keys, and the place is how
// many inked lines the slot had before the first of them.
pub data Tally { key: Size, place: Size, lines: LineCount }

// Returns the pixels by which the lines are taller than the room, or 0 if they fit.
pub fn Tally.excess(self, line_height: Pixels, room: Pixels) -> Size {
  max(@lines * line_height - room, 0)
}

// A run is some lines that were added one after another under one key. Looking up each line's
// string as it came would nearly double a portal's time, so runs are only merged when they're read.
pub type Strings { runs: List<Tally> = [], is_in_order: Bool = true, line_count: Size = 0 }

pub fn Strings.new() -> Strings { Strings {} }

pub inline fn Strings.add_line(edit self, key: Size, place: Size) {
  if @line_count == max_lines { panic("a slot has at most 2^40 lines") }
  @line_count += 1

  if edit @runs.last() is some(last) {
    if last.key == key {
      last.lines += 1
      return
    }

    if key < last.key { @is_in_order = false }
  }

  @runs.push(Tally { key, place, lines: 1 })
}

// Returns a tally of all the lines of each string, in the order of their first lines.
pub fn Strings.tallies(self) -> List<Tally> {
  // While the keys are in order, each string is one run.
  if @is_in_order { return @runs }

  var merged = Map<Size, Tally>()
  for run in @runs {
    known = merged.size
    at = merged.position_or_insert(run.key, run)
    if at < known { merged.value_at(at).lines += run.lines }
  }

  merged.values()
}

// Returns the string with the most lines, and of equals, the one that was started first.
pub fn Strings.longest(self) -> Tally? { @tallies().max_by(tally => tally.lines) }

// Returns how many lines each string has, fewest first.
pub fn Strings.line_counts(self) -> List<LineCount> {
  var counts: List<LineCount> = @tallies().map(tally => tally.lines)
  counts.sort_by_int(lines => lines)
  counts
}
