// Why a slot's names lead to its measurements, and to no other slot's.

part of lineheights

// The slots go by component, and then by language.
spec fn is_grid(members: [Translation], languages: [Text], components: [Text]) -> Bool {
  members.size == components.size * languages.size and every index, member in members {
    member.slot.language == languages[index % languages.size]
      and member.slot.component == components[index / languages.size]
  }
}

// The members are the first of a new catalog's slots.
spec fn is_started(members: [Translation], languages: [Str], components: [Component]) -> Bool {
  members.size <= components.size * languages.size and every index, member in members {
    member.slot.language == languages[index % languages.size]
      and member.component == components[index / languages.size]
      and member.slot.component == member.component.name
      and member.lines.is_empty()
  }
}

spec fn Catalog.is_only_at(self, slot: Slot, index: Int) -> Bool {
  0 <= index < @translations.size
    and @translations[index].slot == slot
    and every at, member in @translations { (member.slot == slot) == (at == index) }
}

proof fn finds_slot(catalog: Catalog, language: Size, component: Size) {
  spec languages = catalog.languages.all
  spec components = catalog.components.all

  require language < languages.size, component < components.size

  claim catalog.is_only_at(
    Slot { language: languages[language], component: components[component] },
    component * languages.size + language,
  )

  names.are_distinct(catalog.languages)
  names.are_distinct(catalog.components)
  has_place(languages.size, components.size, language, component)
}

proof fn has_place(languages: Int, components: Int, language: Int, component: Int) {
  require 0 <= language < languages, 0 <= component < components

  spec index = component * languages + language
  claim 0 <= index < components * languages
  claim index / languages == component and index % languages == language
}
