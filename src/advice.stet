// Works out what to tell the caller about each slot of a row.

import ./cell { Cell, Setting }
import ./culprits { Culprit }
import ./names { Names }
import ./row
import ./translation { Slot, Translation }
import ./units { Pixels }
import ./units

// The least max_line_height and max_width, in pixels, that a slot needs for its row to fit.
pub data Limits { line_height: Int, width: Int }

pub type Verdict = fits(Setting) | needs(Limits)

// The culprits are those of the slot's whole row, worst first, since a string in one language can
// move the baseline of another.
pub data Advice { verdict: Verdict, culprits: Frozen<List<Culprit>> }

// Returns advice for each member of a row, in order.
pub fn for_row(members: [read Translation], keys: Names) -> List<Advice> {
  require not members.is_empty()

  baseline = row.design_baseline(members.map(member => member.cell()))
  named = Frozen.of(culprits.of_row(members, baseline, keys))
  verdicts(members).map(verdict => Advice { verdict, culprits: named })
}

// Either all the members of a row fit, or none does.
fn verdicts(members: [read Translation]) -> List<Verdict> {
  require not members.is_empty()
  claim result.size == members.size
  claim every i, verdict in result {
    if verdict is :fits(setting) { members[i].is_safe(setting) }
  }

  claim every verdict in result {
    if verdict is :fits(setting) {
      every other in result {
        other is :fits(neighbor) and neighbor.baseline == setting.baseline
      }
    }
  }

  // A row that can fit is never refused.
  claim every baseline: Pixels {
    if every member in members { member.can_use(baseline) } { result[0] is :fits(_) }
  }

  cells = members.map(member => member.cell())
  prove every i in 0..members.size {
    every setting: Setting { cells[i].accepts(setting) == members[i].is_safe(setting) }
  } by {
    translation.cell_is_exact(members[i], setting)
  }

  settings = row.fit(cells) else {
    baseline = row.least_baseline(cells)
    return cells.map(cell => Verdict.needs(least_limits(cell, baseline)))
  }

  settings.map(setting => Verdict.fits(setting))
}

fn least_limits(cell: Cell, baseline: Int) -> Limits {
  size = cell.component.min_font_size
  Limits {
    line_height: baseline + cell.reach.below.pixels(size),
    width: cell.reach.width.pixels(size),
  }
}
