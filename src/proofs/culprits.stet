// Why the strings that pass their room are the ones that keep a row from its designs' sizes.

part of culprits

pub proof fn take_the_room(
  named: [Culprit],
  members: [read Translation],
  allowed: Pixels,
  keys: [Text],
) {
  require is_last_allowed(allowed, members), are_exact(named, members, allowed, keys)
  require every member in members { member.has_keys_below(keys.size) }

  // The strings that aren't named all fit on the allowed baseline.
  claim are_enough(named, members, keys) by {
    prove every member in members {
      every line in member.lines {
        is_culprit(member, line.key, allowed)
          or line.is_inside(
            Setting { ..member.component.design, baseline: allowed },
            member.component.max_width,
          )
      }
    }

    prove others_fit(named, members, allowed, keys)
  }

  // Any baseline on which everything fits is allowed, so no string is taller than the last one.
  claim are_fair(named, members, keys) by {
    prove every baseline: Pixels {
      if others_fit([], members, baseline, keys) { baseline <= allowed }
    }

    prove if are_enough([], members, keys) {
      every member in members {
        every key: Int { not is_too_tall(member, key) }
      }
    }
  }
}
