// Fits one language's text into one component, on a baseline that has already been chosen.

import ./strings { LineCount, Tally }
import ./units { FontSize, Pixels, Reach, Step }

// How to set a line of text. The baseline is measured down from the top of the line box.
pub data Setting { font_size: FontSize, baseline: Pixels, line_height: Pixels }
  where baseline <= line_height

// A part of the interface, such as a button.
pub data Component {
  name: Text,
  design: Setting,  // What the designer chose, usually for English.
  min_font_size: FontSize,
  max_line_height: Pixels,
  max_width: Pixels? = none,
  max_height: Pixels? = none,  // For all the lines of one string.
  step: Step? = none,  // A line that grows is rounded up to a multiple of this, if there's room.
}
  where min_font_size <= design.font_size
    and design.line_height <= max_line_height
    and if max_height is some(room) { design.line_height <= room }

// A component, with the reach of all that it shows in one language. Its longest string is only
// known if it has a max_height.
pub data Cell { component: Component, reach: Reach, longest: Tally? = none }

pub spec fn Component.allows(self, setting: Setting) -> Bool {
  @min_font_size <= setting.font_size <= @design.font_size
    and @design.line_height <= setting.line_height <= @max_line_height
}

spec fn Component.needs_no_rounding(self, line_height: Int) -> Bool {
  line_height == @design.line_height or if @step is some(step) { line_height % step == 0 }
}

// Whether `one` has the same font size and baseline as `other`, and a better line height. One that
// needs no rounding is better, and after that, a shorter one is.
pub spec fn Component.has_better_line(self, one: Setting, other: Setting) -> Bool {
  if one.font_size != other.font_size or one.baseline != other.baseline { return false }
  if @needs_no_rounding(one.line_height) == @needs_no_rounding(other.line_height) {
    one.line_height < other.line_height
  } else {
    @needs_no_rounding(one.line_height)
  }
}

// How many lines there has to be room for.
pub fn Cell.line_count(self) -> LineCount { @longest?.lines else 1 }

spec fn Cell.has_room_for(self, line_height: Int) -> Bool {
  if @component.max_height is some(room) { @line_count() * line_height <= room }
}

// Returns the greatest line height within the limits. It may be less than the design's.
fn Cell.tallest_line(self) -> Pixels {
  claim every line_height: Pixels {
    (line_height <= result)
      == (line_height <= @component.max_line_height and @has_room_for(line_height))
  }

  room = @component.max_height else return @component.max_line_height
  min(@component.max_line_height, room / @line_count())
}

// Whether a setting keeps to the component's limits, and clips nothing.
pub spec fn Cell.accepts(self, setting: Setting) -> Bool {
  @component.allows(setting)
    and @has_room_for(setting.line_height)
    and @reach.above.is_within(setting.baseline, setting.font_size)
    and @reach.below.is_within(setting.line_height - setting.baseline, setting.font_size)
    and if @component.max_width is some(room) { @reach.width.is_within(room, setting.font_size) }
}

// Whether a setting is accepted, and no shorter line would be at its font size and baseline.
pub spec fn Cell.is_shortest(self, setting: Setting) -> Bool {
  @accepts(setting)
    and (setting.line_height == @component.design.line_height
      or not @reach.below.is_within(setting.line_height - 1 - setting.baseline, setting.font_size))
}

// Whether the smallest text fits the tallest line on this baseline.
pub spec fn Cell.can_use(self, baseline: Int) -> Bool {
  size = @component.min_font_size
  @component.design.line_height <= @tallest_line()
    and @reach.above.is_within(baseline, size)
    and @reach.below.is_within(@tallest_line() - baseline, size)
    and if @component.max_width is some(room) { @reach.width.is_within(room, size) }
}

// Returns how far down the baseline can go before the design's line has to grow. The design's own
// baseline is allowed even if the ink is too deep for it.
pub fn Cell.allowed_baseline(self) -> Pixels {
  design = @component.design
  max(design.baseline, design.line_height - @reach.below.pixels(design.font_size))
}

// Returns the setting on this baseline that has the largest text, and then the shortest line.
pub fn Cell.setting_on(self, baseline: Pixels) -> Setting? {
  claim (result is not none) == @can_use(baseline)
  claim if result is some(setting) { setting.baseline == baseline and @is_shortest(setting) }
  claim every other: Setting {
    if other.baseline == baseline and @accepts(other) {
      result is some(setting) and setting.font_size >= other.font_size
    }
  }

  design = @component.design
  tallest = @tallest_line()
  if tallest < design.line_height { return none }

  room_below = try Pixels.of(tallest - baseline)
  var font_size = min(
    @reach.above.largest_size(baseline, design.font_size),
    @reach.below.largest_size(room_below, design.font_size),
  )

  if @component.max_width is some(room) {
    font_size = min(font_size, @reach.width.largest_size(room, design.font_size))
  }

  if font_size < @component.min_font_size { return none }
  line_height = max(design.line_height, baseline + @reach.below.pixels(font_size))
  Setting { font_size, baseline, line_height }
}

// Rounds a line that's taller than its design's up to the component's step. The limits come first,
// so a line stays as it is if the next multiple would pass one of them.
pub fn Cell.round_to_step(self, setting: Setting) -> Setting {
  proved require @is_shortest(setting)
  claim result.font_size == setting.font_size and result.baseline == setting.baseline
  claim @accepts(result)
  claim every other: Setting {
    if @accepts(other) { not @component.has_better_line(other, result) }
  }

  step = @component.step else return setting
  if setting.line_height <= @component.design.line_height { return setting }

  line_height = setting.line_height.round_up(step)
  if line_height <= @tallest_line() { Setting { ..setting, line_height } } else { setting }
}
