// Why a slot's names lead to its measurements, and to no other slot's.

part of lineheights

// The slots go by component, and then by language.
spec fn is_grid(members: [Translation], languages: [Text], components: [Text]) -> Bool {
  members.size == components.size * languages.size and every index, member in members {
    member.slot.language == languages[index % languages.size]
      and member.slot.component == components[index / languages.size]
  }
}

// The members are the first of a new catalog's slots.
spec fn is_started(members: [Translation], languages: [Str], components: [Component]) -> Bool {
  members.size <= components.size * languages.size and every index, member in members {
    member.slot.language == languages[index % languages.size]
      and member.component == components[index / languages.size]
      and member.slot.component == member.component.name
      and member.lines.is_empty()
      and member.strings.keys.is_empty()
  }
}

spec fn Catalog.is_only_at(self, slot: Slot, index: Int) -> Bool {
  0 <= index < @translations.size
    and @translations[index].slot == slot
    and every at, member in @translations { (member.slot == slot) == (at == index) }
}

proof fn finds_slot(catalog: Catalog, language: Size, component: Size) {
  spec languages = catalog.languages.all
  spec components = catalog.components.all

  require language < languages.size, component < components.size

  claim catalog.is_only_at(
    Slot { language: languages[language], component: components[component] },
    component * languages.size + language,
  )

  names.are_distinct(catalog.languages)
  names.are_distinct(catalog.components)
  has_place(languages.size, components.size, language, component)
}

proof fn has_place(languages: Int, components: Int, language: Int, component: Int) {
  require 0 <= language < languages, 0 <= component < components

  spec index = component * languages + language
  claim 0 <= index < components * languages
  claim index / languages == component and index % languages == language
}

// Whether a slot is on a row with one of the first `done` members.
spec fn is_joined(rows: UnionFind, index: Int, members: [Size], done: Int) -> Bool {
  require 0 <= done <= members.size

  any i in 0..done {
    rows.smallest_in_set(index) == rows.smallest_in_set(members[i])
  }
}

// The slots before `end` are sorted into their rows.
spec fn Catalog.has_rows(self, rows: Map<Size, List<read Translation>>, end: Int) -> Bool {
  require 0 <= end <= @translations.size

  (every row, members in rows {
    not members.is_empty() and identical(members, @members_before(end, row))
  })
    and (every row: Size { rows.has(row) or @members_before(end, row).is_empty() })
    and every index in 0..end { rows.has(@rows.smallest_in_set(index)) }
}

spec fn is_filed(
  plan: Map<Slot, Advice>,
  members: [read Translation],
  answers: [Advice],
  done: Int,
) -> Bool {
  0 <= done <= min(members.size, answers.size) and every i in 0..done {
    plan.get(members[i].slot) is some(answer) and identical(answer, answers[i])
  }
}

proof fn slots_are_distinct(catalog: Catalog) {
  claim every j, later in catalog.translations {
    every i in 0..j { catalog.translations[i].slot != later.slot }
  }

  names.are_distinct(catalog.components)
}

proof fn row_has_its_members(catalog: Catalog, end: Int, row: Int) {
  require 0 <= end <= catalog.translations.size

  spec members = catalog.members_before(end, row)
  claim every member in members {
    any index in 0..end {
      catalog.rows.smallest_in_set(index) == row and identical(member, catalog.translations[index])
    }
  }

  claim every index in 0..end {
    if catalog.rows.smallest_in_set(index) == row {
      any member in members { identical(member, catalog.translations[index]) }
    }
  }

  claim every j, later in members {
    every i in 0..j { members[i].slot != later.slot }
  }

  slots_are_distinct(catalog)
  if end > 0 { row_has_its_members(catalog, end - 1, row) }
}

// No slot is on two rows, or twice on one.
proof fn rows_are_apart(catalog: Catalog, rows: Map<Size, List<read Translation>>) {
  require catalog.has_rows(rows, catalog.translations.size)
  claim every row in 0..rows.size {
    every member in rows.value_at(row) {
      catalog.has(member.slot) and member.has_keys_below(catalog.keys.all.size)
    }
  }

  claim every row in 0..rows.size {
    every j, later in rows.value_at(row) {
      every i in 0..j { rows.value_at(row)[i].slot != later.slot }
    }
  }

  claim every row in 0..rows.size {
    every earlier in 0..row {
      every one in rows.value_at(row) {
        every other in rows.value_at(earlier) { one.slot != other.slot }
      }
    }
  }

  slots_are_distinct(catalog)
  prove every row in 0..rows.size {
    (every member in rows.value_at(row) {
      any index, each in catalog.translations {
        catalog.rows.smallest_in_set(index) == rows.key_at(row) and identical(member, each)
      }
    })
      and every j, later in rows.value_at(row) {
        every i in 0..j { rows.value_at(row)[i].slot != later.slot }
      }
  } by {
    row_has_its_members(catalog, catalog.translations.size, rows.key_at(row))
  }
}

proof fn answers_each_slot(
  catalog: Catalog,
  rows: Map<Size, List<read Translation>>,
  answers: [List<Advice>],
  plan: Map<Slot, Advice>,
) {
  require catalog.has_rows(rows, catalog.translations.size), answers.size == rows.size
  require every row in 0..rows.size {
    advice.suits_row(answers[row], rows.value_at(row), catalog.keys.all)
  }

  require every row in 0..rows.size {
    is_filed(plan, rows.value_at(row), answers[row], answers[row].size)
  }

  claim every index, member in catalog.translations {
    plan.get(member.slot) is some(answer)
      and advice.is_right(answer.verdict, member, catalog.row_of(index))
      and advice.names_culprits(answer, catalog.row_of(index), catalog.keys.all)
      and advice.names_longest(answer, member, catalog.keys.all)
      and rows.position(catalog.rows.smallest_in_set(index)) is some(row)
      and answers[row].first() is some(first)
      and answer.verdict.lines_up_with(first.verdict)
  } by {
    row_has_its_members(catalog, catalog.translations.size, catalog.rows.smallest_in_set(index))
  }
}
