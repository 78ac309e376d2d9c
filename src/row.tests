import ./cell { Component }
import ./units { Length, Reach }

const button = Component {
  name: "button",
  design: Setting { font_size: 16, baseline: 14, line_height: 20 },
  min_font_size: 12,
  max_line_height: 24,
}

// Lengths are in sixteenths of an em, which are pixels at the button's full size.
fn cell_of(above: Int, below: Int, component: Component = button) -> Cell {
  reach = Reach {
    above: Length { units: above, units_per_em: 16 },
    below: Length { units: below, units_per_em: 16 },
  }

  Cell { component, reach }
}

// Returns each cell's font size, baseline and line height.
fn fitted(cells: [Cell]) -> List<(Int, Int, Int)> {
  settings = fit(cells) else panic("the row fits")
  settings.map(setting => (Int(setting.font_size), Int(setting.baseline), Int(setting.line_height)))
}

test "a design that clips nothing is kept" {
  expect fitted([cell_of(12, 4), cell_of(14, 6)]) == [(16, 14, 20), (16, 14, 20)]
}

test "the baseline moves before the line grows" {
  expect fitted([cell_of(15, 2)]) == [(16, 15, 20)]
  expect fitted([cell_of(10, 8)]) == [(16, 12, 20)]
}

test "a tall script lowers its neighbors' baseline" {
  expect fitted([cell_of(18, 2), cell_of(12, 5)]) == [(16, 18, 20), (16, 18, 23)]
}

test "a tall script and a deep one share the shrinking" {
  expect fitted([cell_of(16, 0), cell_of(0, 16)]) == [(12, 12, 20), (12, 12, 24)]
  expect fitted([cell_of(14, 0), cell_of(0, 14)]) == [(13, 12, 20), (13, 12, 24)]
}

test "a line is kept short even beside one that's always taller" {
  design = Setting { ..button.design, line_height: 40 }
  banner = Component { ..button, design, max_line_height: 40 }
  expect fitted([cell_of(10, 8), cell_of(10, 0, banner)]) == [(16, 12, 20), (16, 12, 40)]
}

test "of two baselines that are equally good, the one nearer the top is chosen" {
  // A baseline of 15 would just swap the two sizes, and the design's 14 would make both 4.
  fixed = Component {
    ..button,
    design: Setting { ..button.design, line_height: 24 },
    min_font_size: 1,
  }

  expect fitted([cell_of(48, 0, fixed), cell_of(0, 35, fixed)]) == [(4, 13, 24), (5, 13, 24)]
}

test "cells that fit alone may not fit together" {
  expect fit([cell_of(17, 0)]) is not none and fit([cell_of(0, 17)]) is not none
  expect fit([cell_of(17, 0), cell_of(0, 17)]) is none
}

test "a row of different designs starts from the baseline nearest the top" {
  badge = Component { ..button, design: Setting { font_size: 12, baseline: 11, line_height: 14 } }
  expect fitted([cell_of(8, 0), cell_of(8, 0, badge)]) == [(16, 11, 20), (12, 11, 14)]
}

test "the largest sizes and lengths don't overflow" {
  design = Setting { font_size: max_pixels, baseline: 0, line_height: 0 }
  banner = Component { name: "banner", design, min_font_size: 1, max_line_height: max_pixels }
  expect fitted([cell_of(16 * max_pixels, 0, banner)]) == [(1, max_pixels, max_pixels)]
  expect fit([cell_of(1 << 31, 1 << 31, banner)]) is none
}
