// Finds the true ink bounds of translated text, and chooses line spacing that keeps the marks above
// and below letters from being clipped.

pub module

import graph { UnionFind }
import parallel
import ./src/advice
import ./src/cell
import ./src/culprits
import ./src/ink
import ./src/line
import ./src/names { Names }
import ./src/planes
import ./src/translation
import ./src/units

pub type Cell = cell.Cell

pub type Block = planes.Block

pub type Store = planes.Store

pub type Record = line.Record

pub type FontUnits = units.FontUnits

pub type Length = units.Length

pub type Reach = units.Reach

pub type Line = line.Line

pub type Translation = translation.Translation

pub type Pixels = units.Pixels
pub type FontSize = units.FontSize
pub type UnitsPerEm = units.UnitsPerEm
pub type InkBox = ink.InkBox
pub type Setting = cell.Setting
pub type Component = cell.Component
pub type Slot = translation.Slot
pub type Overflows = translation.Overflows
pub type Advice = advice.Advice
pub type Verdict = advice.Verdict
pub type Limits = advice.Limits
pub type Culprit = culprits.Culprit
pub type Excess = line.Excess

// The catalog has no such language, or no such component.
pub data UnknownSlot { slot: Slot }

UnknownSlot is Shown {
  fn text(self) -> Text { "the catalog has no {@slot.component} in {@slot.language}" }
}

// A language or a component's name was listed twice.
pub data DuplicateSlot { slot: Slot }

DuplicateSlot is Shown {
  fn text(self) -> Text { "{@slot.component} in {@slot.language} is listed twice" }
}

// Callers usually add one language at a time, with the same keys in the same order. So earlier
// lines give a good guess at the numbers of the next line's names.
type Recent { language: Size = 0, key: Size = 0, component_of_key: List<Size> = [] }

// The measurements of a portal's text, with a slot for each language in each component.
pub type Catalog {
  translations: List<Translation> = [],
  languages: Names = Names(),
  components: Names = Names(),
  keys: Names = Names(),
  recent: Recent = Recent {},
  rows: UnionFind = UnionFind.new(),
  store: Store = Store.new(),
}

// Returns the smallest box that holds all the glyphs, or none if they're all blank.
pub fn ink_bounds(glyphs: [InkBox]) -> InkBox? {
  claim (result is not none) == ink.has_ink(glyphs)
  claim if result is some(box) { box.is_bounds_of(glyphs) }

  ink.bounds(glyphs)
}

pub fn Catalog.new(languages: [Str], components: [Component]) -> Catalog fails DuplicateSlot {
  var catalog = Catalog {}
  for component in components {
    first = catalog.components.add(component.name) * languages.size
    for language in languages {
      added = Translation(language, component)
      index = first + catalog.languages.add(language)
      if index < catalog.translations.size { fail DuplicateSlot { slot: added.slot } }
      catalog.translations.push(added)
    }
  }

  catalog
}

// Adds a line of positioned glyphs, which are measured in a font of `units_per_em`. The key names
// the string in a list of culprits. If a string wraps, add each of its lines under the same key.
pub simd fn Catalog.add_line(
  edit self,
  slot: Slot,
  key: Str,
  units_per_em: UnitsPerEm,
  glyphs: [InkBox],
) fails UnknownSlot {
  // The glyphs are seldom in the cache, so they're fetched while the names are looked up.
  for step in 0..8 { glyphs.prefetch(4 * step) }

  guessed = @guess_key(key)
  likely_component = if guessed is some(number) { @recent.component_of_key[number] } else { 0 }
  (language, component) = @numbers_of(slot, likely_component)
  @recent.key = guessed else @add_key(key, component)
  @recent.language = language
  edit target = @translations[component * @languages.count() + language]
  target.add_line(edit @store, @recent.key, units_per_em, glyphs)
}

// Returns the bounds of all the slot's ink, with an entry for each units_per_em that its lines use.
pub fn Catalog.ink_bounds(self, slot: Slot) -> Map<UnitsPerEm, InkBox> fails UnknownSlot {
  @translations[@index_of(slot)].ink_bounds()
}

// For each candidate, counts the slot's lines and glyphs that it would clip at the top or bottom.
pub fn Catalog.count_overflows(self, slot: Slot, candidates: [Setting]) -> List<Overflows>
    fails UnknownSlot {
  @translations[@index_of(slot)].count_overflows(@store, candidates)
}

// Gives these slots one baseline. Rows that have a slot in common become one row.
pub fn Catalog.share_row(edit self, slots: [Slot]) fails UnknownSlot {
  members = slots.map(slot => @index_of(slot))
  for member in members { _ = @rows.union(members[0], member) }
}

// Returns advice for every language in every component.
pub fn Catalog.recommend(self) -> Map<Slot, Advice> {
  var rows = Map<Size, List<read Translation>>()
  for index, row in @rows.labels(@translations.size) {
    rows.get_or_insert(row, []).push(@translations[index])
  }

  answers = parallel.filled_by(rows.size, row => advice.for_row(rows.value_at(row), @keys))
  var plan = Map<Slot, Advice>()
  for row, row_answers in take answers {
    for index, answer in take row_answers { plan[rows.value_at(row)[index].slot] = answer }
  }

  plan
}

// A line usually starts the next string, or else goes on with the last one.
inline fn Catalog.guess_key(self, key: Str) -> Size? {
  last = @recent.key
  if @keys.is_at(key, last + 1) { last + 1 } else if @keys.is_at(key, last) { last } else { none }
}

fn Catalog.add_key(edit self, key: Str, component: Size) -> Size {
  number = @keys.add(key)
  @recent.component_of_key.grow_to(@keys.count(), component)
  number
}

fn Catalog.index_of(self, slot: Slot) -> Size {
  (language, component) = @numbers_of(slot, 0)
  component * @languages.count() + language
}

inline fn Catalog.numbers_of(self, slot: Slot, likely_component: Size) -> (Size, Size) {
  language = @languages.find(slot.language, @recent.language) else fail UnknownSlot { slot }
  component = @components.find(slot.component, likely_component) else fail UnknownSlot { slot }
  (language, component)
}
