// Finds the strings of a row that its design would clip or has no room for, and ranks them.

part proofs/culprits

import ./cell { Setting }
import ./line { Excess }
import ./names { Names }
import ./slot { Slot }
import ./suspects { Suspect, add_suspects, has_suspect, is_culprit, is_too_tall }
import ./translation { Translation }
import ./units { Pixels }

// A string that forces extra room, and by how much its component's design would clip it. On a
// shared row, the room above the baseline is also no more than the row allows.
pub data Culprit { slot: Slot, key: Text, excess: Excess }

// Whether a row allows its baseline to go this far down, and no further.
pub spec fn is_last_allowed(baseline: Pixels, members: [read Translation]) -> Bool {
  (every member in members { member.allows(baseline) })
    and any member in members { not member.allows(baseline + 1) }
}

// Whether these are exactly the strings that are too tall, or that their designs or the allowed
// baseline would clip.
pub spec fn are_exact(
  culprits: [Culprit],
  members: [read Translation],
  allowed_baseline: Pixels,
  keys: [Text],
) -> Bool {
  (every culprit in culprits {
    any member in members {
      any number, key in keys {
        culprit.slot == member.slot
          and culprit.key == key
          and is_culprit(member, number, allowed_baseline)
      }
    }
  })
    and every member in members {
      every number, key in keys {
        if is_culprit(member, number, allowed_baseline) {
          any culprit in culprits { culprit.slot == member.slot and culprit.key == key }
        }
      }
    }
}

// If no line of the row has to grow and no text has to shrink, a string is only named because its
// own design clips it.
pub spec fn are_fair(culprits: [Culprit], members: [read Translation], keys: [Text]) -> Bool {
  if are_enough([], members, keys) {
    every culprit in culprits {
      any member in members {
        any line in member.lines {
          culprit.slot == member.slot
            and keys.get(line.key) == culprit.key
            and not line.is_inside(member.component.design, member.component.max_width)
        }
      }
    }
  }
}

// Whether all the row's other strings fit on one baseline, at their designs' font sizes and line
// heights.
pub spec fn are_enough(culprits: [Culprit], members: [read Translation], keys: [Text]) -> Bool {
  any baseline: Pixels { others_fit(culprits, members, baseline, keys) }
}

spec fn others_fit(
  culprits: [Culprit],
  members: [read Translation],
  baseline: Pixels,
  keys: [Text],
) -> Bool {
  every member in members {
    design = member.component.design
    baseline <= design.line_height
      and (every line in member.lines {
        line.is_inside(Setting { ..design, baseline }, member.component.max_width)
          or is_named(culprits, member, line.key, keys)
      })
      and every key in member.strings.keys {
        not is_too_tall(member, key) or is_named(culprits, member, key, keys)
      }
  }
}

spec fn is_named(culprits: [Culprit], member: Translation, key: Int, keys: [Text]) -> Bool {
  any culprit in culprits { culprit.slot == member.slot and keys.get(key) == culprit.key }
}

pub spec fn is_worst_first(culprits: [Culprit]) -> Bool {
  every i in 1..culprits.size { culprits[i - 1].excess.total() >= culprits[i].excess.total() }
}

// Returns the culprits worst first. A string that wraps has several lines with one key. It's named
// once, with the worst of each side.
pub fn of_row(members: [read Translation], allowed_baseline: Pixels, keys: Names) -> List<Culprit> {
  proved require every member in members { member.has_keys_below(keys.all.size) }
  claim are_exact(result, members, allowed_baseline, keys.all)
  claim is_worst_first(result)

  var suspects = List<Suspect>()
  for number, member in members {
    invariant are_suspects(suspects, members[..number], allowed_baseline)

    add_suspects(edit suspects, number, member, allowed_baseline)
  }

  suspects.sort_by_int(suspect => -suspect.excess.total())
  prove are_suspects(suspects, members, allowed_baseline)
  prove every suspect in suspects {
    suspect.member < members.size
      and suspect.key < keys.all.size
      and is_culprit(members[suspect.member], suspect.key, allowed_baseline)
  }

  named = List.filled_by(suspects.size, index => {
    if suspects.get(index + 8) is some(coming) { keys.prefetch(coming.key) }
    suspect = suspects[index]
    Culprit {
      slot: members[suspect.member].slot,
      key: keys.text_of(suspect.key),
      excess: suspect.excess,
    }
  })

  prove every i, suspect in suspects {
    named[i].slot == members[suspect.member].slot
      and named[i].key == keys.all[suspect.key]
      and named[i].excess == suspect.excess
  }

  named
}

spec fn are_suspects(
  suspects: [Suspect],
  members: [read Translation],
  allowed_baseline: Pixels,
) -> Bool {
  (every suspect in suspects {
    suspect.member < members.size
      and is_culprit(members[suspect.member], suspect.key, allowed_baseline)
  })
    and every number, member in members {
      every key: Size {
        if is_culprit(member, key, allowed_baseline) { has_suspect(suspects, number, key) }
      }
    }
}
