// Works out what to tell the caller about each slot of a row.

import ./cell { Cell, Setting }
import ./row
import ./translation { Translation, accepted_is_safe }

// The least max_line_height and max_width, in pixels, that a slot needs for its row to fit.
pub data Limits { line_height: Int, width: Int }

pub type Verdict = fits(Setting) | needs(Limits)

// Returns a verdict for each member of a row, in order. Either they all fit, or none does.
pub fn verdicts(members: [read Translation]) -> List<Verdict> {
  require not members.is_empty()
  claim result.size == members.size
  claim every i, verdict in result {
    if verdict is :fits(setting) { members[i].is_safe(setting) }
  }

  claim every verdict in result {
    if verdict is :fits(setting) {
      every other in result {
        other is :fits(neighbor) and neighbor.baseline == setting.baseline
      }
    }
  }

  cells = members.map(member => member.cell())
  settings = row.fit(cells) else {
    baseline = row.least_baseline(cells)
    return cells.map(cell => Verdict.needs(least_limits(cell, baseline)))
  }

  prove every i in 0..members.size { members[i].is_safe(settings[i]) } by {
    accepted_is_safe(members[i], settings[i])
  }

  settings.map(setting => Verdict.fits(setting))
}

fn least_limits(cell: Cell, baseline: Int) -> Limits {
  size = cell.component.min_font_size
  Limits {
    line_height: baseline + cell.reach.below.pixels(size),
    width: cell.reach.width.pixels(size),
  }
}
