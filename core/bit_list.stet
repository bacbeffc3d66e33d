// Sets of small numbers, with a bit for each.

import masks

// Bit k of word w stands for the number 64 * w + k.
pub data BitList { words: List<u64> = [] }

pub spec fn BitList.has(self, number: Int) -> Bool {
  0 <= number < 64 * @words.size and has_bit(@words[number / 64], number % 64)
}

// Makes room for every number below `size`.
pub fn BitList.make_room(edit self, size: Size) {
  claim every number: Size { @has(number) == (old self).has(number) }
  claim 64 * @words.size >= size

  @words.grow_to(size.ceil_div(64), 0)
}

pub inline fn BitList.add_if(edit self, number: Size, is_wanted: Bool) {
  claim every other: Size {
    @has(other) == ((old self).has(other) or (is_wanted and other == number))
  }

  @words[number / 64] |= u64(is_wanted) << (number % 64)
}

pub inline fn BitList.add(edit self, number: Size) {
  claim every other: Size { @has(other) == ((old self).has(other) or other == number) }

  @add_if(number, true)
}

pub inline fn BitList.remove(edit self, number: Size) {
  claim every other: Size { @has(other) == ((old self).has(other) and other != number) }

  @words[number / 64] &= ~(u64(1) << (number % 64))
}

pub fn BitList.count(self) -> Int { @words.sum(word => word.count_ones()) }

pub fn BitList.clear(edit self) {
  claim every number: Size { not @has(number) }

  @words.fill(0)
}

pub inline fn BitList.each(self, visit: fn(Size)) {
  for index, word in @words { each_bit(word, bit => visit(64 * index + bit)) }
}

// Visits the position of each bit that's set, from the lowest.
pub inline fn each_bit(word: u64, visit: fn(Int)) {
  var rest = word
  while rest != 0 {
    decreases rest
    invariant is_top_of(rest, word)

    visit(masks.first_set_bit(rest))
    rest = masks.clear_first_set_bit(rest)
  }
}

// Whether `rest` has just the word's bits, from its own lowest one up.
pub spec fn is_top_of(rest: u64, word: u64) -> Bool {
  every k in 0..64 {
    has_bit(rest, k) == (has_bit(word, k) and k >= masks.first_set_bit(rest))
  }
}
