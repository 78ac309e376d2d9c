// Chooses one baseline for all the cells of a row. A cell that stands alone is a row of one.

import ./cell { Cell, Setting }
import ./units { Pixels, max_pixels }

// What a row's settings give up, most important first. A lower cost is better.
data Cost {
  shrinkage: List<Int>,  // Each cell's loss of font size, worst first, so that losses are spread.
  total_height: i128,
  baseline_shift: Int,
}

Cost is Ordered

// The baseline that a row keeps if it can. Where designs differ it's the one nearest the top, since
// that is inside every cell's line box.
fn design_baseline(cells: [Cell]) -> Pixels {
  require not cells.is_empty()
  claim every cell in cells { result <= cell.component.design.baseline }
  claim any cell in cells { result == cell.component.design.baseline }

  cells.map(cell => cell.component.design.baseline).min() else panic("a row has a cell")
}

// Returns how far down all the cells let the baseline go. Taller ink takes room from one of them.
pub fn allowed_baseline(cells: [Cell]) -> Pixels {
  require not cells.is_empty()
  claim every cell in cells { result <= cell.allowed_baseline() }
  claim any cell in cells { result == cell.allowed_baseline() }

  cells.map(cell => cell.allowed_baseline()).min() else panic("a row has a cell")
}

// Returns the best setting for each cell, in order, or none if no baseline suits them all.
pub fn fit(cells: [Cell]) -> List<Setting>? {
  require not cells.is_empty()
  claim if result is some(settings) { is_solution(cells, settings) }
  claim every baseline: Pixels {
    if every cell in cells {
      any setting: Setting { setting.baseline == baseline and cell.accepts(setting) }
    } {
      result is not none
    }
  }

  // By the last baseline, all the ink clears the top at full size, so going further down would
  // only take room from the ink underneath.
  designed = design_baseline(cells)
  var last: Int = designed
  for cell in cells {
    last = max(last, cell.reach.above.pixels(cell.component.design.font_size))
  }

  // If the row doesn't fit on the first baseline, it fits on none.
  first = try Pixels.of(least_baseline(cells))
  var best = try settings_on(cells, first)
  for baseline in first + 1..min(last, max_pixels) + 1 {
    settings = settings_on(cells, baseline) else break
    if cost(cells, settings, designed) < cost(cells, best, designed) { best = settings }
  }

  best
}

// Every cell accepts its setting, with no height to spare, and they all have the same baseline.
pub spec fn is_solution(cells: [Cell], settings: [Setting]) -> Bool {
  settings.size == cells.size and every i in 0..cells.size {
    cells[i].is_shortest(settings[i]) and settings[i].baseline == settings[0].baseline
  }
}

// Returns the baseline nearest the top that leaves room above it for the row's smallest text.
pub fn least_baseline(cells: [Cell]) -> Int {
  claim 0 <= result < 1 << 48
  claim every cell in cells {
    cell.reach.above.is_within(result, cell.component.min_font_size)
  }

  claim result == 0 or any cell in cells {
    not cell.reach.above.is_within(result - 1, cell.component.min_font_size)
  }

  var baseline = 0
  for cell in cells {
    baseline = max(baseline, cell.reach.above.pixels(cell.component.min_font_size))
  }

  baseline
}

fn settings_on(cells: [Cell], baseline: Pixels) -> List<Setting>? {
  claim (result is not none) == every cell in cells { cell.can_use(baseline) }
  claim if result is some(settings) { is_solution(cells, settings) }

  var settings = List<Setting>()
  for cell in cells { settings.push(try cell.setting_on(baseline)) }
  settings
}

fn cost(cells: [Cell], settings: [Setting], designed: Pixels) -> Cost {
  require not cells.is_empty(), settings.size == cells.size

  shrinkage =
    List.filled_by(cells.size, i => { cells[i].component.design.font_size - settings[i].font_size })

  Cost {
    shrinkage: shrinkage.sorted_by(pixels => -pixels),
    total_height: settings.sum(setting => i128(setting.line_height)),
    baseline_shift: (settings[0].baseline - designed).abs(),
  }
}
