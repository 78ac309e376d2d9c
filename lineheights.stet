// Finds the true ink bounds of translated text, and chooses line spacing that keeps the marks above
// and below letters from being clipped.

pub module

must only panic explicitly

part src/proofs/catalog

import graph { UnionFind }
import parallel
import ./src/advice
import ./src/cell
import ./src/culprits
import ./src/ink
import ./src/line
import ./src/names { Names }
import ./src/overflows
import ./src/planes { Store }
import ./src/slot
import ./src/translation { Translation }
import ./src/units

pub type Pixels = units.Pixels
pub type FontSize = units.FontSize
pub type Step = units.Step
pub type UnitsPerEm = units.UnitsPerEm
pub type InkBox = ink.InkBox
pub type Setting = cell.Setting
pub type Component = cell.Component
pub type Slot = slot.Slot
pub type Overflows = overflows.Overflows
pub type Advice = advice.Advice
pub type Verdict = advice.Verdict
pub type Limits = advice.Limits
pub type LongestString = advice.LongestString
pub type Culprit = culprits.Culprit
pub type Excess = line.Excess

// The catalog has no such language, or no such component.
pub data UnknownSlot { slot: Slot }

UnknownSlot is Shown {
  fn text(self) -> Text { "the catalog has no {@slot.component} in {@slot.language}" }
}

// A language or a component's name was listed twice.
pub data DuplicateSlot { slot: Slot }

DuplicateSlot is Shown {
  fn text(self) -> Text { "{@slot.component} in {@slot.language} is listed twice" }
}

// Callers usually add one language at a time, with the same keys in the same order. So earlier
// lines give a good guess at the numbers of the next line's names.
type Recent { language: Size = 0, key: Size = 0, component_of_key: List<Size> = [] }

// The measurements of a portal's text, with a slot for each language in each component.
pub type Catalog {
  translations: List<Translation> = [],
  languages: Names = Names(),
  components: Names = Names(),
  keys: Names = Names(),
  recent: Recent = Recent {},
  rows: UnionFind = UnionFind.new(),
  store: Store = Store.new(),
}
  claim is_grid(@translations, @languages.all, @components.all)
  claim @recent.component_of_key.size == @keys.all.size and @recent.key <= @keys.all.size
  claim every member in @translations {
    member.has_keys_below(@keys.all.size) and member.is_in(@store)
  }
  claim every pub method { @remembers(old self) }

// No call loses a line, renames a key, changes a component or splits a row.
spec fn Catalog.remembers(self, before: Catalog) -> Bool {
  before.keys.all.is_prefix_of(@keys.all)
    and @translations.size == before.translations.size
    and (every index, was in before.translations {
      member = @translations[index]
      member.slot == was.slot
        and member.component == was.component
        and was.lines.is_prefix_of(member.lines)
        and was.strings.keys.is_prefix_of(member.strings.keys)
    })
    and every a: Size {
      every b: Size {
        if before.are_on_one_row(a, b) { @are_on_one_row(a, b) }
      }
    }
}

spec fn Catalog.has(self, slot: Slot) -> Bool {
  any member in @translations { member.slot == slot }
}

// Slots are given by their places in `translations`.
spec fn Catalog.are_on_one_row(self, a: Int, b: Int) -> Bool {
  @rows.smallest_in_set(a) == @rows.smallest_in_set(b)
}

spec fn Catalog.is_on_row_with_any(self, index: Int, slots: [Slot]) -> Bool {
  any other, member in @translations { slots.has(member.slot) and @are_on_one_row(index, other) }
}

spec fn Catalog.row_of(self, index: Int) -> [read Translation] {
  @members_before(@translations.size, @rows.smallest_in_set(index))
}

// The slots of one row that come before `end`, in order.
spec fn Catalog.members_before(self, end: Int, row: Int) -> [read Translation] {
  require 0 <= end <= @translations.size

  if end == 0 { return [] }
  earlier = @members_before(end - 1, row)
  if @rows.smallest_in_set(end - 1) == row { earlier + [@translations[end - 1]] } else { earlier }
}

// Returns the smallest box that holds all the glyphs, or none if they're all blank.
pub fn ink_bounds(glyphs: [InkBox]) -> InkBox? {
  claim (result is not none) == ink.has_ink(glyphs)
  claim if result is some(box) { box.is_bounds_of(glyphs) }

  ink.bounds(glyphs)
}

pub fn Catalog.new(languages: [Str], components: [Component]) -> Catalog fails DuplicateSlot {
  claim succeeds
    == (languages.is_empty()
      or components.is_empty()
      or (languages.all_distinct(language => language)
        and components.all_distinct(component => component.name)))
  claim if succeeds {
    every component in components {
      every language in languages { result.has(Slot(language, component.name)) }
    }
  }

  claim if succeeds {
    every member in result.translations {
      languages.has(member.slot.language)
        and components.has(member.component)
        and member.slot.component == member.component.name
        and member.lines.is_empty()
        and member.strings.keys.is_empty()
    }
  }

  claim if succeeds {
    every a: Size {
      every b: Size { result.are_on_one_row(a, b) == (a == b) }
    }
  }

  var catalog = Catalog {}
  for done, component in components {
    invariant catalog.translations.size == done * languages.size
    invariant catalog.languages.all == if done == 0 { languages[..0] } else { languages }
    invariant languages.is_empty()
      or catalog.components.all == components[..done].map(part => part.name)

    // The languages are distinct, so each gets the same number for every component.
    proof names.are_distinct(catalog.languages)
    first = catalog.components.add(component.name) * languages.size
    for at, language in languages {
      invariant catalog.translations.size == done * languages.size + at
      invariant is_started(catalog.translations, languages, components)
      invariant catalog.languages.all == if done == 0 { languages[..at] } else { languages }
      invariant at == 0 or first == done * languages.size

      added = Translation(language, component)
      index = first + catalog.languages.add(language)
      if index < catalog.translations.size { fail DuplicateSlot { slot: added.slot } }
      catalog.translations.push(added)
    }
  }

  proof names.are_distinct(catalog.components)
  prove every row in 0..components.size {
    every column in 0..languages.size { catalog.has(Slot(languages[column], components[row].name)) }
  } by {
    has_place(languages.size, components.size, column, row)
    prove catalog.translations[row * languages.size + column].slot
      == Slot(languages[column], components[row].name)
  }

  catalog
}

// Adds a line of positioned glyphs, which are measured in a font of `units_per_em`. The key names
// the string in a list of culprits. If a string wraps, add each of its lines under the same key.
//
// The boxes' y has to grow upward, a space has to have neither width nor height, and a string has
// to be added to a slot just once. A mistake in these isn't caught, and can give bad advice.
pub simd fn Catalog.add_line(
  edit self,
  slot: Slot,
  key: Str,
  units_per_em: UnitsPerEm,
  glyphs: [InkBox],
) fails UnknownSlot {
  claim succeeds == (old self).has(slot)
  claim if fails { identical(self, old self) }

  // The slot gets the whole line, under its key, and nothing else changes.
  claim @translations.size == old @translations.size and identical(@rows, old @rows)
  claim (old @keys.all).is_prefix_of(@keys.all)
  claim if succeeds { @keys.all.get(@recent.key) == key }
  claim every index, before in old @translations {
    if before.slot == slot {
      @translations[index].has_added(before, @recent.key, units_per_em, glyphs)
    } else {
      identical(@translations[index], before)
    }
  }

  // The glyphs are seldom in the cache, so they're fetched while the names are looked up.
  for cache_line in 0..8 { glyphs.prefetch(cache_line * ink.boxes_per_cache_line) }

  guessed = @guess_key(key)
  likely_component = if guessed is some(number) { @recent.component_of_key[number] } else { 0 }
  (language, component) = @numbers_of(slot, likely_component)
  @recent.key = guessed else @add_key(key, component)
  @recent.language = language
  edit target = @translations[component * @languages.count() + language]
  target.add_line(edit @store, @recent.key, units_per_em, glyphs)
  prove every member in old @translations { member.is_in(@store) } by {
    translation.still_in(old @store, @store, member)
  }
}

// Returns the bounds of all the slot's ink, with an entry for each units_per_em that its lines use.
pub fn Catalog.ink_bounds(self, slot: Slot) -> Map<UnitsPerEm, InkBox> fails UnknownSlot {
  claim succeeds == @has(slot)
  claim every member in @translations {
    if member.slot == slot { succeeds and member.has_bounds(result) }
  }

  @translations[@index_of(slot)].ink_bounds()
}

// For each candidate, counts the slot's lines and glyphs that it would clip at the top or bottom,
// the strings that would be taller than max_height, and the lines that would be wider than
// max_width.
pub fn Catalog.count_overflows(self, slot: Slot, candidates: [Setting]) -> List<Overflows>
    fails UnknownSlot {
  claim succeeds == @has(slot)
  claim every member in @translations {
    if member.slot == slot { succeeds and overflows.are_exact(member, candidates, result) }
  }

  // All zeros means that no text is cut off. A safe setting gets them, so a recommended one does.
  claim every member in @translations {
    every i, candidate in candidates {
      if succeeds and member.slot == slot {
        result[i].is_clean() == member.shows_all(candidate)
          and if member.is_safe(candidate) { result[i].is_clean() }
      }
    }
  } by {
    overflows.clean_means_shown(member, candidates, result, i)
  }

  overflows.count(@translations[@index_of(slot)], @store, candidates)
}

// Gives these slots one baseline. Rows that have a slot in common become one row.
pub fn Catalog.share_row(edit self, slots: [Slot]) fails UnknownSlot {
  claim succeeds == every slot in slots { (old self).has(slot) }
  claim if fails { identical(self, old self) }
  claim identical(self, Catalog { ..old self, rows: @rows })

  // The rows of these slots become one, and no others are joined or split.
  claim if succeeds {
    every a: Size {
      every b: Size {
        @are_on_one_row(a, b)
          == ((old self).are_on_one_row(a, b)
            or ((old self).is_on_row_with_any(a, slots)
              and (old self).is_on_row_with_any(b, slots)))
      }
    }
  }

  members = slots.map(slot => @index_of(slot))
  prove every a: Size {
    @is_on_row_with_any(a, slots) == is_joined(@rows, a, members, members.size)
  }

  for done, member in members {
    invariant every a: Size {
      every b: Size {
        @are_on_one_row(a, b)
          == ((old self).are_on_one_row(a, b)
            or (is_joined(old @rows, a, members, done) and is_joined(old @rows, b, members, done)))
      }
    }

    if max(members[0], member) >= 1 << 32 { panic("a catalog has fewer than 2^32 slots") }
    _ = @rows.union(members[0], member)
  }
}

// Returns advice for every language in every component.
pub fn Catalog.recommend(self) -> Map<Slot, Advice> {
  claim every slot, _ in result { @has(slot) }
  claim every index, member in @translations {
    result.get(member.slot) is some(answer)
      and advice.is_right(answer.verdict, member, @row_of(index))
      and advice.names_culprits(answer, @row_of(index), @keys.all)
      and advice.names_longest(answer, member, @keys.all)
  }

  // Slots on a shared row have the same baseline.
  claim every a, one in @translations {
    every b, other in @translations {
      if @are_on_one_row(a, b) {
        result.get(one.slot) is some(first)
          and result.get(other.slot) is some(second)
          and first.verdict.lines_up_with(second.verdict)
      }
    }
  }

  rows = @members_by_row()
  proof rows_are_apart(self, rows)
  answers = parallel.filled_by(rows.size, row => advice.for_row(rows.value_at(row), @keys))
  prove every row in 0..rows.size {
    advice.suits_row(answers[row], rows.value_at(row), @keys.all)
  }

  spec all = answers
  var plan = Map<Slot, Advice>()
  for row, row_answers in take answers {
    invariant every slot, _ in plan { @has(slot) }
    invariant every done in 0..row {
      is_filed(plan, rows.value_at(done), all[done], all[done].size)
    }

    for index, answer in take row_answers {
      invariant every slot, _ in plan { @has(slot) }
      invariant every done in 0..row {
        is_filed(plan, rows.value_at(done), all[done], all[done].size)
      }

      invariant is_filed(plan, rows.value_at(row), all[row], index)

      plan[rows.value_at(row)[index].slot] = answer
    }
  }

  proof answers_each_slot(self, rows, all, plan)
  plan
}

fn Catalog.members_by_row(self) -> Map<Size, List<read Translation>> {
  claim @has_rows(result, @translations.size)

  var rows = Map<Size, List<read Translation>>()
  for index, row in @rows.labels(@translations.size) {
    invariant @has_rows(rows, index)

    rows.get_or_insert(row, []).push(@translations[index])
  }

  rows
}

// A line usually starts the next string, or else goes on with the last one.
inline fn Catalog.guess_key(self, key: Str) -> Size? {
  claim if result is some(number) { number < @keys.all.size and @keys.all[number] == key }

  last = @recent.key
  if @keys.is_at(key, last + 1) { last + 1 } else if @keys.is_at(key, last) { last } else { none }
}

fn Catalog.add_key(edit self, key: Str, component: Size) -> Size {
  number = @keys.add(key)
  @recent.component_of_key.grow_to(@keys.count(), component)
  number
}

fn Catalog.index_of(self, slot: Slot) -> Size {
  claim succeeds == @has(slot)
  claim if succeeds { @is_only_at(slot, result) }

  (language, component) = @numbers_of(slot, 0)
  component * @languages.count() + language
}

inline fn Catalog.numbers_of(self, slot: Slot, likely_component: Size) -> (Size, Size) {
  claim succeeds == @has(slot)
  claim if succeeds { @is_only_at(slot, result.1 * @languages.all.size + result.0) }

  language = @languages.find(slot.language, @recent.language) else fail UnknownSlot { slot }
  component = @components.find(slot.component, likely_component) else fail UnknownSlot { slot }
  proof finds_slot(self, language, component)
  (language, component)
}
