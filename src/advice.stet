// Works out what to tell the caller about each slot of a row.

import ./cell { Cell, Setting }
import ./culprits { Culprit }
import ./names { Names }
import ./row
import ./translation { Translation }
import ./units { Pixels }

// The least max_line_height, max_width and max_height, in pixels, that a slot needs for its row to
// fit. The height is only given if the slot has a max_height, and can be too large for an Int.
pub data Limits { line_height: Int, width: Int, height: i128? = none }

pub type Verdict = fits(Setting) | needs(Limits)

// The slot's own string with the most lines, which is the one to shorten for more room.
pub data LongestString { key: Text, lines: Size }

// The culprits are those of the slot's whole row, worst first, since a string in one language can
// move the baseline of another.
pub data Advice {
  verdict: Verdict,
  culprits: Frozen<List<Culprit>>,
  longest: LongestString? = none,  // Given if the slot has a max_height and a string.
}

// A setting has to be safe, and have the best line height. A row that can fit is never refused, and
// one that can't isn't asked for more than it takes.
pub spec fn is_right(verdict: Verdict, member: Translation, members: [read Translation]) -> Bool {
  match verdict {
    :fits(setting) => member.is_safe(setting) and member.has_best_line(setting)
    :needs(limits) => not can_fit(members) and limits.are_least(member, members)
  }
}

// Either both fit on the same baseline, or neither fits.
pub spec fn Verdict.lines_up_with(self, other: Verdict) -> Bool {
  match self {
    :fits(setting) => other is :fits(neighbor) and neighbor.baseline == setting.baseline
    :needs(_) => other is :needs(_)
  }
}

// Whether there's a baseline on which every member has a safe setting.
pub spec fn can_fit(members: [read Translation]) -> Bool {
  any baseline: Pixels {
    every member in members { member.can_use(baseline) }
  }
}

// Whether these limits hold a member's smallest text on its row, and no lower ones would.
spec fn Limits.are_least(self, member: Translation, members: [read Translation]) -> Bool {
  @has_least_height(member)
    and @width >= 0
    and member.fits_across(@width)
    and (every width in 0..@width { not member.fits_across(width) })
    and (any baseline in 0..=@line_height {
      is_deep_enough(members, baseline) and member.fits_below(@line_height - baseline)
    })
    and every line_height in 0..@line_height {
      every baseline in 0..=line_height {
        not (is_deep_enough(members, baseline) and member.fits_below(line_height - baseline))
      }
    }
}

// A line is never shorter than its design's.
spec fn Limits.has_least_height(self, member: Translation) -> Bool {
  line_height = max(@line_height, member.component.design.line_height)
  if @height is some(height) {
    member.component.max_height is not none
      and member.fits_height(height, line_height)
      and not member.fits_height(height - 1, line_height)
  } else {
    member.component.max_height is none
  }
}

// Only a slot with a max_height counts its strings' lines, so no other has a longest.
pub spec fn names_longest(answer: Advice, member: Translation, keys: [Text]) -> Bool {
  longest = answer.longest else return member.strings.keys.is_empty()
  any number, key in keys {
    key == longest.key and member.strings.is_longest(number, longest.lines)
  }
}

spec fn is_deep_enough(members: [read Translation], baseline: Int) -> Bool {
  every member in members { member.fits_above(baseline) }
}

// The culprits are judged by how far down the row allows its baseline to go.
pub spec fn names_culprits(answer: Advice, members: [read Translation], keys: [Text]) -> Bool {
  named = answer.culprits.value
  culprits.is_worst_first(named)
    and culprits.are_fair(named, members, keys)
    and culprits.are_enough(named, members, keys)
    and any baseline: Pixels {
      culprits.is_last_allowed(baseline, members)
        and culprits.are_exact(named, members, baseline, keys)
    }
}

pub spec fn suits_row(answers: [Advice], members: [read Translation], keys: [Text]) -> Bool {
  answers.size == members.size and every i, answer in answers {
    is_right(answer.verdict, members[i], members)
      and names_culprits(answer, members, keys)
      and names_longest(answer, members[i], keys)
      and answer.verdict.lines_up_with(answers[0].verdict)
  }
}

// Returns advice for each member of a row, in order.
pub fn for_row(members: [read Translation], keys: Names) -> List<Advice> {
  require not members.is_empty()
  proved require every member in members { member.has_keys_below(keys.all.size) }
  claim suits_row(result, members, keys.all)

  cells = members.map(member => member.cell())
  allowed_baseline = row.allowed_baseline(cells)
  prove every i, member in members {
    member.allows(allowed_baseline)
      and member.allows(allowed_baseline + 1) == (allowed_baseline < cells[i].allowed_baseline())
  } by {
    translation.allowance_is_exact(member, cells[i], allowed_baseline)

    // The next baseline down shows that this is the last one that the row allows.
    translation.allowance_is_exact(member, cells[i], allowed_baseline + 1)
  }

  named = Frozen.of(culprits.of_row(members, allowed_baseline, keys))
  proof culprits.take_the_room(named.value, members, allowed_baseline, keys.all)
  judged = verdicts(members, cells)
  List.filled_by(members.size, i => Advice {
    verdict: judged[i],
    culprits: named,
    longest: cells[i].longest.map(tally => LongestString {
      key: keys.text_of(tally.key),
      lines: tally.lines,
    }),
  })
}

// Either all the members of a row fit, or none does.
fn verdicts(members: [read Translation], cells: [Cell]) -> List<Verdict> {
  require not members.is_empty(), cells.size == members.size
  proved require every i, member in members { member.has_cell(cells[i]) }
  claim result.size == members.size
  claim every i, verdict in result { is_right(verdict, members[i], members) }
  claim every verdict in result { verdict.lines_up_with(result[0]) }

  prove every i in 0..members.size {
    every setting: Setting { cells[i].accepts(setting) == members[i].is_safe(setting) }
  } by {
    translation.cell_is_exact(members[i], cells[i], setting)
  }

  settings = row.fit(cells) else {
    baseline = row.least_baseline(cells)
    prove every i in 0..members.size {
      least_limits(cells[i], baseline).are_least(members[i], members)
    } by {
      limits_are_least(members, cells, i)
    }

    return cells.map(cell => Verdict.needs(least_limits(cell, baseline)))
  }

  // Lines are rounded last, so that no step has a say in the row's font sizes or baseline.
  List.filled_by(cells.size, i => Verdict.fits(cells[i].round_to_step(settings[i])))
}

fn least_limits(cell: Cell, baseline: Size) -> Limits {
  size = cell.component.min_font_size
  line_height = baseline + cell.reach.below.pixels(size)
  height = i128(cell.line_count()) * max(line_height, cell.component.design.line_height)
  Limits {
    line_height,
    width: cell.reach.width.pixels(size),
    height: if cell.component.max_height is none { none } else { height },
  }
}

proof fn limits_are_least(members: [read Translation], cells: [Cell], index: Int) {
  require cells.size == members.size, 0 <= index < members.size
  require every i in 0..members.size { members[i].has_cell(cells[i]) }
  claim least_limits(cells[index], row.least_baseline(cells)).are_least(members[index], members)

  member = members[index]
  size = member.component.min_font_size
  least = row.least_baseline(cells)
  limits = least_limits(cells[index], least)
  prove every room in 0..1 << 50 {
    member.fits_across(room) == (room >= limits.width)
      and member.fits_below(room) == (room >= limits.line_height - least)
  } by {
    translation.reach_is_exact(member, cells[index], room, size)
  }

  prove every i in 0..members.size {
    every room in 0..1 << 50 {
      members[i].fits_above(room)
        == cells[i].reach.above.is_within(room, cells[i].component.min_font_size)
    }
  } by {
    translation.reach_is_exact(members[i], cells[i], room, members[i].component.min_font_size)
  }

  prove is_deep_enough(members, least)

  line_height = max(limits.line_height, member.component.design.line_height)
  translation.height_is_exact(member, cells[index], limits.height else 0, line_height)
}
