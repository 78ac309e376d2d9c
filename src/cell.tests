import ./units { Length }

const button = Component {
  name: "button",
  design: Setting { font_size: 16, baseline: 14, line_height: 20 },
  min_font_size: 12,
  max_line_height: 24,
  max_width: 160,
}

// Lengths are in thousandths of an em. Returns the font size and the line height.
fn fit_button(above: Int, below: Int, width: Int, baseline: Pixels) -> (Int, Int)? {
  reach = Reach {
    above: Length { units: above, units_per_em: 1000 },
    below: Length { units: below, units_per_em: 1000 },
    width: Length { units: width, units_per_em: 1000 },
  }

  setting = try Cell { component: button, reach }.setting_on(baseline)
  (setting.font_size, setting.line_height)
}

test "ink that just touches every edge keeps the design" {
  expect fit_button(875, 375, 10_000, 14) == (16, 20)
}

test "the line grows before the text shrinks" {
  expect fit_button(875, 376, 0, 14) == (16, 21)
  expect fit_button(875, 625, 0, 14) == (16, 24)
  expect fit_button(875, 626, 0, 14) == (15, 24)
}

test "text shrinks to clear the top or the sides" {
  expect fit_button(876, 0, 0, 14) == (15, 20)
  expect fit_button(0, 0, 10_001, 14) == (15, 20)
}

test "text never shrinks below the minimum" {
  expect fit_button(1166, 0, 0, 14) == (12, 20)
  expect fit_button(1167, 0, 0, 14) is none
}

test "the baseline stays inside the line box" {
  expect fit_button(0, 0, 0, 24) == (16, 24)
  expect fit_button(0, 0, 0, 25) is none
}
