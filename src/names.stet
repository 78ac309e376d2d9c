// Numbers the names of languages, components or keys, in the order that they're first seen.

pub type Names { texts: Set<Text> = Set() }

pub fn Names.new() -> Names { Names {} }

pub fn Names.count(self) -> Size { @texts.size }

pub fn Names.text_of(self, number: Size) -> Str { @texts.key_at(number) }

// Whether a name has this number. That's much quicker than looking it up.
pub inline fn Names.is_at(self, name: Str, number: Size) -> Bool {
  number < @texts.size and @text_of(number) == name
}

// Returns a name's number. The guess only affects how long that takes.
pub inline fn Names.find(self, name: Str, guess: Size) -> Size? {
  if @is_at(name, guess) { guess } else { try @texts.position(name) }
}

// Returns a name's number, after giving it the next one if it's new.
pub fn Names.add(edit self, name: Str) -> Size {
  if @texts.add(name) { return @texts.size - 1 }
  @texts.position(name) else panic("a name that wasn't added was there already")
}
