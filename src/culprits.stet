// Finds the strings of a row that its design would clip, and ranks them.

import ./line { Excess }
import ./names { Names }
import ./translation { Slot, Translation }
import ./units { Pixels }

// A string that forces extra room, and by how much its component's design would clip it.
pub data Culprit { slot: Slot, key: Text, excess: Excess }

// A culprit with numbers in place of its names, which is much cheaper to merge and sort.
data Suspect { member: Size, key: Size, excess: Excess }

// Returns the culprits worst first. A string that wraps has several lines with one key. It's named
// once, with the worst of each side.
pub fn of_row(members: [read Translation], baseline: Pixels, keys: Names) -> List<Culprit> {
  var suspects = List<Suspect>()
  for number, member in members { add_suspects(edit suspects, number, member, baseline) }

  suspects.sort_by_int(suspect => -suspect.excess.total())
  List.filled_by(suspects.size, index => {
    if suspects.get(index + 8) is some(coming) { keys.prefetch(coming.key) }
    suspect = suspects[index]
    Culprit {
      slot: members[suspect.member].slot,
      key: keys.text_of(suspect.key),
      excess: suspect.excess,
    }
  })
}

fn add_suspects(edit suspects: List<Suspect>, number: Size, member: Translation, baseline: Pixels) {
  first = suspects.size
  var last_key = -1, is_in_order = true
  for record in member.clipped_lines(baseline) {
    (key, excess) = (record.key, member.excess(record, baseline))
    if key == last_key {
      edit last = suspects[suspects.size - 1]
      last.excess = last.excess.union(excess)
    } else {
      suspects.push(Suspect { member: number, key, excess })
    }

    if key < last_key { is_in_order = false }
    last_key = key
  }

  // While the keys are in order, a string's lines are next to each other.
  if not is_in_order { suspects.append(merge_by_key(suspects.split_off(first))) }
}

fn merge_by_key(suspects: [Suspect]) -> List<Suspect> {
  var merged = Map<Size, Suspect>()
  for suspect in suspects {
    edit worst = merged.get_or_insert(suspect.key, suspect)
    worst.excess = worst.excess.union(suspect.excess)
  }

  merged.values()
}
