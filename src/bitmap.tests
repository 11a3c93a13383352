fn bits_at(positions: [Position]) -> Bits {
  var bits = empty
  for position in positions { set(edit bits, position) }
  bits
}

test "only the bits that were set are set" (positions: List<Position>) {
  bits = bits_at(positions)
  for position in 0..width { expect is_set(bits, position) == positions.has(position) }
}

test "a shift carries bits between words, and drops them at the top" {
  expect shifted(bits_at([0, 63, 1023]), 1) == bits_at([1, 64])
  expect shifted(bits_at([0, 63, 960]), 64) == bits_at([64, 127])
  expect shifted(bits_at([0, 1]), 1023) == bits_at([1023])
  expect shifted(bits_at([0, 1]), 1024) == empty
}

test "every distance up to the width and past it matches single steps" (bits: Bits) {
  var stepped = bits
  for distance in 0..width + 70 {
    expect shifted(bits, u64(distance)) == stepped
    stepped = shifted_by_one(stepped)
  }
}
