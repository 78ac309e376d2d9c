// Times a whole portal's check, with a fresh catalog in each round. A digest of the answers goes to
// standard output, so that two builds can be compared, and the times go to standard error. With a
// third argument, every component has a max_height of that many of its design's lines.

import lineheights { Advice, Catalog, Setting, Slot }
import ./portal { Portal, languages }

type Digest { value: Int = 0 }

fn Digest.add(edit self, numbers: [Int]) {
  for number in numbers { @value = @value *% 1_000_003 +% number }
}

// Keeps the time that each part of the check took in each round.
type Stopwatch { last: MonotonicTime, laps: Map<Text, List<Duration>> = Map() }

fn Stopwatch.lap(edit self, name: Str) {
  now = Clock.monotonic()
  @laps.get_or_insert(name, []).push(now - @last)
  @last = now
}

fn catalog_of(site: Portal) -> Catalog {
  var catalog = Catalog(languages, site.components)
  for edition in site.editions {
    for line in edition.lines {
      message = site.messages[line.message]
      slot = edition.slots[message.component]
      catalog.add_line(slot, message.key, edition.units_per_em, line.glyphs)
    }
  }

  for row in site.rows { catalog.share_row(row) }
  catalog
}

// Eight baselines by four depths, from a little tighter than the design to much looser.
fn candidates_for(design: Setting) -> List<Setting> {
  List.filled_by(32, index => {
    (lower, deeper) = (index / 4 - 2, index % 4 - 1)
    Setting {
      ..design,
      baseline: design.baseline + lower,
      line_height: design.line_height + lower + deeper,
    }
  })
}

fn read_measurements(site: Portal, catalog: Catalog, edit digest: Digest) {
  for index, component in site.components {
    candidates = candidates_for(component.design)
    for edition in site.editions {
      slot = edition.slots[index]
      for units_per_em, box in catalog.ink_bounds(slot) {
        digest.add([units_per_em, box.left, box.bottom, box.right, box.top])
      }

      for count in catalog.count_overflows(slot, candidates) {
        digest.add([count.lines, count.glyphs])
      }
    }
  }
}

fn read_plan(plan: Map<Slot, Advice>, edit digest: Digest) {
  for _, advice in plan {
    match advice.verdict {
      :fits(setting) => digest.add([setting.font_size, setting.baseline, setting.line_height])
      :needs(limits) => digest.add([limits.line_height, limits.width])
    }

    for culprit in advice.culprits.first_items(10) {
      digest.add([culprit.key.size, culprit.slot.component.size, culprit.slot.language[0]])
      digest.add([culprit.excess.above, culprit.excess.below, culprit.excess.width])
    }
  }
}

fn check(site: Portal, edit digest: Digest, edit watch: Stopwatch) {
  catalog = catalog_of(site)
  watch.lap("adding lines")
  read_measurements(site, catalog, edit digest)
  watch.lap("bounds and overflows")
  read_plan(catalog.recommend(), edit digest)
  watch.lap("recommending and freeing")
}

fn run(strings: Size, rounds: Size, lines: Size?) {
  var site = Portal(strings)
  for edit component in site.components {
    component.max_height = lines.map(count => count * component.design.line_height)
  }

  start = Clock.monotonic()
  var digest = Digest {}, watch = Stopwatch { last: start }
  for _ in 0..rounds { check(site, edit digest, edit watch) }

  Console.print("digest {digest.value}")
  for name, times in watch.laps { Log.line("{name}: median {times.sorted()[times.size / 2]}") }
  Log.line("{rounds} rounds: {watch.last - start}")
}

fn main() -> u8 {
  sizes = Env.args().map(arg => Size.of(try arg.to_int()))
  match sizes {
    [some(strings), some(rounds)] => run(strings, rounds, none)
    [some(strings), some(rounds), some(lines)] if 1 <= lines <= 1000 => run(strings, rounds, lines)
    else => {
      Log.line("usage: bench STRINGS ROUNDS [LINES]")
      return 2
    }
  }

  0
}
