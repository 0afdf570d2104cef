import random
import ./samples { integer, random_integer }

// Every row of Euclid's algorithm, by one long division each.
fn plain_rows(modulus: Integer, start: Integer) -> List<Row> {
  var rows: List<Row> = [
    Row { remainder: modulus, factor: integer(0) },
    Row { remainder: start, factor: integer(1) },
  ]
  loop {
    (previous, last) = (rows[rows.size - 2], rows[rows.size - 1])
    division = previous.remainder.div_rem_floor(last.remainder) else return rows
    factor = previous.factor.sub(division.quotient.mul(last.factor))
    rows.push(Row { remainder: division.remainder, factor })
  }
}

fn agrees_with_plain(modulus: Integer, start: Integer, stop_bits: Size) -> Bool {
  rows = plain_rows(modulus, start)
  found = descend(modulus.magnitude, start.magnitude, stop_bits)
  at = rows.find(found.last) else return false
  too_far = at > 2 and rows[at - 2].remainder.magnitude.bit_length() <= stop_bits
  rows[at - 1] == found.previous
    and found.last.remainder.magnitude.bit_length() <= stop_bits
    and not too_far
}

test "the rows are those of the plain algorithm" (seed: u64) {
  var rng = random.new(seed)
  for _ in 0..8 {
    start = random_integer(edit rng, rng.below(500))
    modulus = start.add(random_integer(edit rng, rng.below(500))).add_int(1)
    expect agrees_with_plain(modulus, start, 0)
    expect agrees_with_plain(modulus, start, rng.below(500))
  }
}

test "numbers beside the edges of words and limbs" {
  var edges: List<Integer> = [integer(0)]
  for bits in [1, 61, 62, 63, 64, 65, 126, 127, 128, 192] {
    for offset in -1..=1 { edges.push(integer(1).shl(bits).add_int(offset)) }
  }

  for i, modulus in edges {
    for start in edges[..i] { expect agrees_with_plain(modulus, start, 0) }
  }
}

test "Fibonacci numbers, whose quotients are all 1" {
  var low = integer(1), high = integer(2)
  for _ in 0..300 {
    expect agrees_with_plain(high, low, 0)
    (low, high) = (high, low.add(high))
  }
}

test "bezout finds the greatest common divisor" (a: u16, b: i32, common: u8) {
  (first, second) = ((Int(a) + 1) * (Int(common) + 1), Int(b) * (Int(common) + 1))
  expect bezout(integer(first), integer(second)).gcd == integer(first.gcd(second))
}
