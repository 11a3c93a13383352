// A row of 1024 bits, which can be shifted by any distance in one step.
must not panic

pub const width = 1024
const word_count = width / 64

// Bit 0 is the lowest bit of the first word.
pub type Bits = [u64; word_count]
pub type Position = Int where 0 <= it < width

pub const empty: Bits = [0; word_count]

// No bit is set outside the row.
pub spec fn has(bits: Bits, position: Int) -> Bool {
  0 <= position < width and has_bit(bits[position / 64], position % 64)
}

pub fn is_set(bits: Bits, position: Position) -> Bool {
  claim result == has(bits, position)

  (bits[position / 64] >> (position % 64)) & 1 == 1
}

pub fn set(edit bits: Bits, position: Position) {
  claim every other in 0..width {
    has(bits, other) == (other == position or has(old bits, other))
  }

  bits[position / 64] |= u64(1) << (position % 64)
}

// Moves every bit up by `distance`. The bits that pass the top are lost, and zeros come in below.
pub fn shifted(bits: Bits, distance: u64) -> Bits {
  claim same as shifted_step_by_step
  claim every position in 0..width { has(result, position) == has(bits, position - distance) }

  var moved = empty
  if distance < width {
    whole_words = Int(distance) / 64
    for index in whole_words..word_count {
      from = index - whole_words
      below = if from == 0 { 0 } else { bits[from - 1] }
      moved[index] = shifted_word(bits[from], below, Int(distance) % 64)
    }
  }

  // After `steps` single shifts, each bit has moved that far. So both versions set the same bits.
  prove every steps in 0..distance + 1 {
    every position in 0..width {
      has(shifted_step_by_step.after(steps).moved, position) == has(bits, position - steps)
    }
  }

  proof same_bits_are_equal(moved, shifted_step_by_step.after(distance).moved)
  moved
}

// Shifts one word up, and fills the gap from the top of the word below it.
fn shifted_word(word: u64, below: u64, distance: Int) -> u64 {
  require 0 <= distance < 64
  claim every k in 0..64 {
    has_bit(result, k) == (has_bit(word, k - distance) or has_bit(below, k - distance + 64))
  }

  if distance == 0 { word } else { (word <<% distance) | (below >> (64 - distance)) }
}

// ## The plain version
// This is the spec's definition of a shift. The server never runs it, and it shares no code with
// `shifted`, so that one slip can't change both.

fn shifted_step_by_step(bits: Bits, distance: u64) -> Bits {
  var moved = bits
  for _ in 0..distance { moved = shifted_by_one(moved) }
  moved
}

fn shifted_by_one(bits: Bits) -> Bits {
  claim every position in 0..width { has(result, position) == has(bits, position - 1) }

  var moved = empty
  for index in 0..word_count {
    carry = if index == 0 { 0 } else { bits[index - 1] >> 63 }
    moved[index] = (bits[index] <<% 1) | carry
  }

  moved
}

// ## Lemmas

proof fn same_bits_are_equal(a: Bits, b: Bits) {
  require every position in 0..width { has(a, position) == has(b, position) }
  claim a == b

  prove every index in 0..word_count { a[index] == b[index] } by {
    same_bits_are_equal_words(a[index], b[index])
  }
}

proof fn same_bits_are_equal_words(a: u64, b: u64) {
  require every k in 0..64 { has_bit(a, k) == has_bit(b, k) }
  claim a == b by bits
}
