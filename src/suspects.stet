// Finds one slot's culprits, and how much more room each of them needs.

import ./cell { Setting }
import ./line { Excess, Line }
import ./planes { room_of }
import ./records { Placed, Record }
import ./strings { Tally }
import ./translation { Translation }
import ./units { Pixels }

// A culprit with numbers in place of its names, which is much cheaper to merge and sort.
pub data Suspect { member: Size, key: Size, excess: Excess }

// Whether the string with this key is a culprit on a row that allows this baseline.
pub spec fn is_culprit(member: Translation, key: Int, allowed_baseline: Pixels) -> Bool {
  clips_ink(member, key, allowed_baseline) or is_too_tall(member, key)
}

pub spec fn is_too_tall(member: Translation, key: Int) -> Bool {
  member.component.max_height is some(room)
    and member.strings.lines_of(key) * member.component.design.line_height > room
}

// Whether a line with this key is clipped by its own design, or is taller than its row allows.
spec fn clips_ink(member: Translation, key: Int, allowed_baseline: Pixels) -> Bool {
  design = member.component.design
  any line in member.lines {
    line.key == key
      and not (line.is_inside(design, member.component.max_width)
        and line.fits_above(allowed_baseline, design.font_size))
  }
}

pub spec fn has_suspect(suspects: [Suspect], member: Int, key: Int) -> Bool {
  any suspect in suspects { suspect.member == member and suspect.key == key }
}

// Adds a suspect for each culprit of the row's member with this number, in the order of their first
// clipped lines. They go straight into the row's list, since a list in between takes longer.
pub fn add_suspects(
  edit suspects: List<Suspect>,
  number: Size,
  member: Translation,
  allowed_baseline: Pixels,
) {
  claim (old suspects).is_prefix_of(suspects)
  claim every suspect in suspects[old suspects.size..] {
    suspect.member == number and is_culprit(member, suspect.key, allowed_baseline)
  }

  claim every key: Size {
    if is_culprit(member, key, allowed_baseline) {
      has_suspect(suspects[old suspects.size..], number, key)
    }
  }

  first = suspects.size
  design = trimmed_design(member, allowed_baseline)
  tall = tall_strings(member)
  clipped = clipped_lines(member, allowed_baseline)
  suspects.reserve(tall.size + clipped.size)

  var next_tall: Size = 0, next_clipped: Size = 0, last_key = -1, is_in_order = true
  while next_tall < tall.size or next_clipped < clipped.size {
    invariant last_key == -1
      or (suspects.size > first and suspects[suspects.size - 1].key == last_key)

    // Each tall string and each clipped line so far has a suspect.
    invariant every i in 0..next_tall {
      any j in first..suspects.size { suspects[j].key == tall[i].key }
    }

    invariant every i in 0..next_clipped {
      any j in first..suspects.size { suspects[j].key == clipped[i].record.key }
    }

    (key, excess) = if is_tall_first(tall[next_tall..], clipped[next_clipped..]) {
      tally = tall[next_tall]
      next_tall += 1
      (tally.key, string_excess(member, tally))
    } else {
      record = clipped[next_clipped].record
      next_clipped += 1
      (record.key, record.excess(design, member.fonts.key_at(record.font)))
    }

    if key == last_key {
      edit last = suspects[suspects.size - 1]
      last.excess = last.excess.union(excess)
    } else {
      suspects.push(Suspect { member: number, key, excess })
    }

    if key < last_key { is_in_order = false }
    last_key = key
  }

  // While the keys are in order, a string's lines are next to each other, and already merged.
  if not is_in_order { suspects.append(merge_by_key(suspects.split_off(first))) }
}

// Every line of a string that's too tall counts as clipped, so it goes by its first. If that's
// blank, it has the same place as the next inked line, but came before it.
inline fn is_tall_first(tall: [Tally], clipped: [Placed]) -> Bool {
  not tall.is_empty() and (clipped.is_empty() or tall[0].place <= clipped[0].place)
}

// Returns the strings that are too tall at the design's line height, by their first lines.
fn tall_strings(member: Translation) -> List<Tally> {
  claim every key: Size {
    is_too_tall(member, key) == any tally in result { tally.key == key }
  }

  member.strings.tallies().filter(tally => string_excess(member, tally).height > 0)
}

inline fn string_excess(member: Translation, tally: Tally) -> Excess {
  line_height = member.component.design.line_height
  height = if member.component.max_height is some(room) {
    tally.excess(line_height, room)
  } else {
    0
  }

  Excess { above: 0, below: 0, width: 0, height }
}

// Returns the lines that need more room than their design and their row allow, in order.
fn clipped_lines(member: Translation, allowed_baseline: Pixels) -> List<Placed> {
  claim every key: Size {
    clips_ink(member, key, allowed_baseline) == any placed in result { placed.record.key == key }
  }

  claim every placed in result { placed.record.font < member.fonts.size }

  design = trimmed_design(member, allowed_baseline)
  rooms = member.fonts.map((units_per_em, _) => room_of(design, units_per_em))
  prove every i, record in member.records.all {
    record.crosses_any_side(rooms[record.font])
      == not member.lines[i].is_inside(design, member.component.max_width)
  } by {
    clipped_means_outside(member.lines[i], record.font, design, member.component.max_width)
  }

  member.records.clipped(rooms)
}

// The design, with its top edge lowered if it has more room above than its row allows. Moving the
// baseline up instead would add room underneath, and hide the strings that the design clips there.
inline fn trimmed_design(member: Translation, allowed_baseline: Pixels) -> Setting {
  design = member.component.design
  baseline = min(design.baseline, allowed_baseline)
  Setting { ..design, baseline, line_height: baseline + design.line_height - design.baseline }
}

// Keeps the first suspect of each key, and gives it that key's worst excess on each side.
fn merge_by_key(suspects: [Suspect]) -> List<Suspect> {
  claim every kept in result { has_suspect(suspects, kept.member, kept.key) }
  claim every suspect in suspects {
    any kept in result { kept.key == suspect.key }
  }

  var merged = Map<Size, Suspect>()
  for done, suspect in suspects {
    invariant every key, kept in merged {
      kept.key == key and has_suspect(suspects, kept.member, key)
    }

    invariant every i in 0..done { merged.has(suspects[i].key) }

    edit worst = merged.get_or_insert(suspect.key, suspect)
    worst.excess = worst.excess.union(suspect.excess)
  }

  merged.values()
}

proof fn clipped_means_outside(each: Line, font: Size, setting: Setting, max_width: Pixels?) {
  spec record = Record(each, font, setting.font_size, max_width)
  claim record.crosses_any_side(room_of(setting, each.units_per_em))
    == not each.is_inside(setting, max_width)

  line.reach_is_exact(each, setting.baseline, setting.font_size)
  line.reach_is_exact(each, setting.line_height - setting.baseline, setting.font_size)
  line.reach_is_exact(each, max_width else 0, setting.font_size)
}
