// Numbers the names of languages, components or keys, in the order that they're first seen.

import masks

// The names are end to end in `joined`, so that going through them in order reads memory in order.
// Name n runs from starts[n] to starts[n + 1].
pub type Names {
  joined: Text = "",
  starts: List<Size> = [0],
  by_hash: Map<u32, Size> = Map(),    // The first name that had each hash.
  collided: Map<Text, Size> = Map(),  // The few others.
  pub readonly all: ProofOnly<List<Text>> = proof_only([]),
} where starts.size >= 1
  claim @starts.size == @all.size + 1 and @starts[@all.size] == @joined.size
  claim every number, name in @all {
    @starts[number] <= @starts[number + 1] <= @joined.size
      and @joined.bytes[@starts[number]..@starts[number + 1]] == name.bytes
  }
  claim every start in @starts { @joined.is_boundary(start) }
  claim every _, number in @by_hash { number < @all.size }
  claim every name, number in @collided { number < @all.size and @all[number] == name }
  claim every number, name in @all {
    @by_hash.get(hash(name)) is some(first)
      and (first == number or (@all[first] != name and @collided.get(name) == number))
  }

pub fn Names.new() -> Names {
  claim result.all.is_empty()

  Names {}
}

// No name has two numbers.
pub proof fn are_distinct(names: Names) {
  claim every j in 0..names.all.size {
    every i in 0..j { names.all[i] != names.all[j] }
  }
}

pub inline fn Names.count(self) -> Size {
  claim result == @all.size

  @starts.size - 1
}

pub inline fn Names.text_of(self, number: Size) -> Str {
  require number < @count()
  claim result == @all[number]

  @joined[@starts[number]..@starts[number + 1]]
}

pub inline fn Names.prefetch(self, number: Size) {
  require number < @count()

  @joined.bytes.prefetch(@starts[number])
  @joined.bytes.prefetch(@starts[number + 1])
}

// Whether a name has this number. That's much quicker than looking it up.
pub inline fn Names.is_at(self, name: Str, number: Size) -> Bool {
  claim result == (number < @all.size and @all[number] == name)

  number < @count() and are_equal(@joined.bytes[@starts[number]..@starts[number + 1]], name)
}

// Returns a name's number. The guess only affects how long that takes.
pub inline fn Names.find(self, name: Str, guess: Size) -> Size? {
  claim if result is some(number) {
    number < @all.size and @all[number] == name
  } else {
    not @all.has(name)
  }

  if @is_at(name, guess) { guess } else { @look_up(name) }
}

fn Names.look_up(self, name: Str) -> Size? {
  claim if result is some(number) {
    number < @all.size and @all[number] == name
  } else {
    not @all.has(name)
  }

  number: Size = try @by_hash.get(hash(name))
  if @is_at(name, number) { number } else { try @collided.get(name) }
}

// Returns a name's number, after giving it the next one if it's new.
pub fn Names.add(edit self, name: Str) -> Size {
  claim @all == if (old @all).has(name) { old @all } else { old @all + [name] }
  claim result < @all.size and @all[result] == name
  claim (result == old @all.size) == not (old @all).has(name)

  next = @count()
  first = @by_hash.get_or_insert(hash(name), next)
  number = if first == next or @is_at(name, first) {
    first
  } else {
    @collided.get_or_insert(name, next)
  }

  if number == next {
    @joined.add(name)
    @starts.push(@joined.size)
    @all = proof_only(@all + [name])
  }

  number
}

fn hash(name: [u8]) -> u32 {
  claim never panics
  claim terminates

  var state = u64(name.size), at: Size = 0
  while at + 8 < name.size {
    state = mix(state ^ name.load_le64(at))
    at += 8
  }

  last = if name.size >= 8 { name.load_le64(name.size - 8) } else { name.load_le64_padded() }
  u32.wrap(mix(state ^ last))
}

inline fn mix(word: u64) -> u64 {
  odd: u64 = 0x9e37_79b9_7f4a_7c15
  (word *% odd) ^ word.mul_high(odd)
}

// Names vary in size at random, and `==` branches on that. Here pieces of a fixed size overlap as
// much as they need to, so that most names take the same path.
inline fn are_equal(a: [u8], b: [u8]) -> Bool {
  claim result == (a == b)

  if a.size != b.size { return false }
  if a.size >= 16 {
    return if a.size <= 64 { match_by_16(a, b) } else { a == b }
  }

  if a.size >= 4 { return match_by_4(a, b) }
  a.is_empty()
    or (a[0] == b[0] and a[a.size / 2] == b[a.size / 2] and a[a.size - 1] == b[a.size - 1])
}

inline fn match_by_4(a: [u8], b: [u8]) -> Bool {
  require 4 <= a.size <= 16, b.size == a.size
  claim result == (a == b)

  var difference: u32 = 0
  for piece in 0..4 {
    at = min(4 * piece, a.size - 4)
    difference |= a.load_le32(at) ^ b.load_le32(at)
  }

  difference == 0
}

inline fn match_by_16(a: [u8], b: [u8]) -> Bool {
  require 16 <= a.size <= 64, b.size == a.size
  claim result == (a == b)

  var differences = [u8(0); 16]
  for piece in 0..4 {
    invariant (every k in 0..16 { differences[k] == 0 })
      == every i in 0..min(16 * piece, a.size) { a[i] == b[i] }

    at = min(16 * piece, a.size - 16)
    spec before = differences
    for k in 0..16 {
      invariant every j in 0..16 {
        (differences[j] == 0) == (before[j] == 0 and (j >= k or a[at + j] == b[at + j]))
      }

      differences[k] |= a[at + k] ^ b[at + k]
    }
  }

  masks.bitmask_x16(k => differences[k] == 0) == 0xffff
}
