// Finds the strings of a row that its design would clip or has no room for, and ranks them.

part proofs/culprits

import ./cell { Setting }
import ./line { Excess }
import ./names { Names }
import ./slot { Slot }
import ./strings { Tally }
import ./translation { Translation }
import ./units { Pixels }

// A string that forces extra room, and by how much its component's design would clip it. On a
// shared row, the room above the baseline is also no more than the row allows.
pub data Culprit { slot: Slot, key: Text, excess: Excess }

// A culprit with numbers in place of its names, which is much cheaper to merge and sort.
data Suspect { member: Size, key: Size, excess: Excess }

// Whether a row allows its baseline to go this far down, and no further.
pub spec fn is_last_allowed(baseline: Pixels, members: [read Translation]) -> Bool {
  (every member in members { member.allows(baseline) })
    and any member in members { not member.allows(baseline + 1) }
}

// Whether these are exactly the strings that are too tall, or that their designs or the allowed
// baseline would clip.
pub spec fn are_exact(
  culprits: [Culprit],
  members: [read Translation],
  allowed_baseline: Pixels,
  keys: [Text],
) -> Bool {
  (every culprit in culprits {
    any member in members {
      any number, key in keys {
        culprit.slot == member.slot
          and culprit.key == key
          and member.is_culprit(number, allowed_baseline)
      }
    }
  })
    and every member in members {
      every number, key in keys {
        if member.is_culprit(number, allowed_baseline) {
          any culprit in culprits { culprit.slot == member.slot and culprit.key == key }
        }
      }
    }
}

// If no line of the row has to grow and no text has to shrink, a string is only named because its
// own design clips it.
pub spec fn are_fair(culprits: [Culprit], members: [read Translation], keys: [Text]) -> Bool {
  if are_enough([], members, keys) {
    every culprit in culprits {
      any member in members {
        any line in member.lines {
          culprit.slot == member.slot
            and keys.get(line.key) == culprit.key
            and not line.is_inside(member.component.design, member.component.max_width)
        }
      }
    }
  }
}

// Whether all the row's other strings fit on one baseline, at their designs' font sizes and line
// heights.
pub spec fn are_enough(culprits: [Culprit], members: [read Translation], keys: [Text]) -> Bool {
  any baseline: Pixels { others_fit(culprits, members, baseline, keys) }
}

spec fn others_fit(
  culprits: [Culprit],
  members: [read Translation],
  baseline: Pixels,
  keys: [Text],
) -> Bool {
  every member in members {
    design = member.component.design
    baseline <= design.line_height
      and (every line in member.lines {
        line.is_inside(Setting { ..design, baseline }, member.component.max_width)
          or is_named(culprits, member, line.key, keys)
      })
      and every key in member.strings.keys {
        not member.is_too_tall(key) or is_named(culprits, member, key, keys)
      }
  }
}

spec fn is_named(culprits: [Culprit], member: Translation, key: Int, keys: [Text]) -> Bool {
  any culprit in culprits { culprit.slot == member.slot and keys.get(key) == culprit.key }
}

pub spec fn is_worst_first(culprits: [Culprit]) -> Bool {
  every i in 1..culprits.size { culprits[i - 1].excess.total() >= culprits[i].excess.total() }
}

spec fn has_suspect(suspects: [Suspect], member: Int, key: Int) -> Bool {
  any suspect in suspects { suspect.member == member and suspect.key == key }
}

// Returns the culprits worst first. A string that wraps has several lines with one key. It's named
// once, with the worst of each side.
pub fn of_row(members: [read Translation], allowed_baseline: Pixels, keys: Names) -> List<Culprit> {
  proved require every member in members { member.has_keys_below(keys.all.size) }
  claim are_exact(result, members, allowed_baseline, keys.all)
  claim is_worst_first(result)

  var suspects = List<Suspect>()
  for number, member in members {
    invariant are_suspects(suspects, members[..number], allowed_baseline)

    tall = member.tall_strings()
    if tall.is_empty() {
      add_suspects(edit suspects, number, member, allowed_baseline)
    } else {
      suspects.append(suspects_with(tall, number, member, allowed_baseline))
    }
  }

  suspects.sort_by_int(suspect => -suspect.excess.total())
  prove are_suspects(suspects, members, allowed_baseline)
  prove every suspect in suspects {
    suspect.member < members.size
      and suspect.key < keys.all.size
      and members[suspect.member].is_culprit(suspect.key, allowed_baseline)
  }

  named = List.filled_by(suspects.size, index => {
    if suspects.get(index + 8) is some(coming) { keys.prefetch(coming.key) }
    suspect = suspects[index]
    Culprit {
      slot: members[suspect.member].slot,
      key: keys.text_of(suspect.key),
      excess: suspect.excess,
    }
  })

  prove every i, suspect in suspects {
    named[i].slot == members[suspect.member].slot
      and named[i].key == keys.all[suspect.key]
      and named[i].excess == suspect.excess
  }

  named
}

spec fn are_suspects(
  suspects: [Suspect],
  members: [read Translation],
  allowed_baseline: Pixels,
) -> Bool {
  (every suspect in suspects {
    suspect.member < members.size
      and members[suspect.member].is_culprit(suspect.key, allowed_baseline)
  })
    and every number, member in members {
      every key: Size {
        if member.is_culprit(key, allowed_baseline) { has_suspect(suspects, number, key) }
      }
    }
}

fn add_suspects(
  edit suspects: List<Suspect>,
  number: Size,
  member: Translation,
  allowed_baseline: Pixels,
) {
  claim (old suspects).is_prefix_of(suspects)
  claim every suspect in suspects[old suspects.size..] {
    suspect.member == number and member.clips_ink(suspect.key, allowed_baseline)
  }

  claim every key: Size {
    if member.clips_ink(key, allowed_baseline) {
      has_suspect(suspects[old suspects.size..], number, key)
    }
  }

  first = suspects.size
  var last_key = -1, is_in_order = true
  clipped = member.clipped_lines(allowed_baseline)
  for done, placed in clipped {
    invariant if done == 0 {
      last_key == -1
    } else {
      suspects.size > first and suspects[suspects.size - 1].key == last_key
    }

    invariant every i in 0..done {
      any j in first..suspects.size { suspects[j].key == clipped[i].record.key }
    }

    (key, excess) = (placed.record.key, member.excess(placed.record, allowed_baseline))
    if key == last_key {
      edit last = suspects[suspects.size - 1]
      last.excess = last.excess.union(excess)
    } else {
      suspects.push(Suspect { member: number, key, excess })
    }

    if key < last_key { is_in_order = false }
    last_key = key
  }

  // While the keys are in order, a string's lines are next to each other.
  if not is_in_order { suspects.append(merge_by_key(suspects.split_off(first))) }
}

// Returns the suspects of a slot where some strings are too tall. Every line of those counts as
// clipped, so they go among the others by their first lines, even blank ones.
fn suspects_with(
  tall: [Tally],
  number: Size,
  member: Translation,
  allowed_baseline: Pixels,
) -> List<Suspect> {
  proved require member.has_tall_strings(tall)
  claim every suspect in result {
    suspect.member == number and member.is_culprit(suspect.key, allowed_baseline)
  }

  claim every key: Size {
    if member.is_culprit(key, allowed_baseline) { has_suspect(result, number, key) }
  }

  clipped = member.clipped_lines(allowed_baseline)
  var all = tall.map(tally => {
    excess = Excess { above: 0, below: 0, width: 0, height: member.excess_height(tally) }
    (tally.place, Suspect { member: number, key: tally.key, excess })
  })

  all.append(clipped.map(placed => {
    excess = member.excess(placed.record, allowed_baseline)
    (placed.place, Suspect { member: number, key: placed.record.key, excess })
  }))

  prove every key: Size {
    if member.is_culprit(key, allowed_baseline) {
      any pair in all { pair.1.key == key }
    }
  }

  // A blank line has the same place as the next inked one, and the sort keeps it ahead.
  all.sort_by_int(((place, _)) => place)
  suspects = all.map(((_, suspect)) => suspect)
  prove every key: Size {
    if member.is_culprit(key, allowed_baseline) { has_suspect(suspects, number, key) }
  }

  merge_by_key(suspects)
}

fn merge_by_key(suspects: [Suspect]) -> List<Suspect> {
  claim every kept in result { has_suspect(suspects, kept.member, kept.key) }
  claim every suspect in suspects {
    any kept in result { kept.key == suspect.key }
  }

  var merged = Map<Size, Suspect>()
  for done, suspect in suspects {
    invariant every key, kept in merged {
      kept.key == key and has_suspect(suspects, kept.member, key)
    }

    invariant every i in 0..done { merged.has(suspects[i].key) }

    edit worst = merged.get_or_insert(suspect.key, suspect)
    worst.excess = worst.excess.union(suspect.excess)
  }

  merged.values()
}
