// Euclid's algorithm on long integers, by Lehmer's method: the leading bits of two remainders
// decide a run of quotients, which is then applied to their limbs in one pass, in place.
part proofs/euclid

import big { Integer, Nat, limbs_value, place_value }
import ./divisors { divides, is_gcd }

// A remainder, which is `factor` times the second number, modulo the first.
pub data Row { remainder: Integer, factor: Integer }

// Two rows that follow one another. Their determinant is the modulus times `sign`.
pub data Rows { previous: Row, last: Row, sign: Int }

// `gcd` is `first * a + second * b`.
pub data Bezout { gcd: Integer, first: Integer, second: Integer }

const leading_bits = 62

// At this width, two products with limbs and a carry add up within an i128.
type Word = Int where 0 <= it < 1 << leading_bits

// A run of steps. It takes the pair (x, y) to ±(u0 x - v0 y, v1 y - u1 x), with the minus sign
// after an odd number of them.
data Run { u0: Word = 1, v0: Word = 0, u1: Word = 0, v1: Word = 1, is_odd: Bool = false }

// The limbs of two numbers, lowest first. Both lists have the same size.
data Pair { previous: List<u64>, last: List<u64> }

pub spec fn Row.is_right(self, modulus: Int, start: Int) -> Bool {
  divides(modulus, @remainder.value() - @factor.value() * start)
}

pub spec fn Rows.determinant(self) -> Int {
  @previous.remainder.value() * @last.factor.value()
    - @last.remainder.value() * @previous.factor.value()
}

// Runs Euclid's algorithm from the rows (modulus, 0) and (start, 1), until the last remainder has
// at most `stop_bits` bits. It may go one step further than that.
pub fn descend(modulus: Nat, start: Nat, stop_bits: Size) -> Rows {
  require start.compare(modulus) < 0
  claim result.previous.is_right(modulus.value(), start.value())
  claim result.last.is_right(modulus.value(), start.value())
  claim result.sign is 1 | -1 and result.determinant() == result.sign * modulus.value()
  claim result.previous.remainder.value() >= 0
  claim if stop_bits == 0 { result.last.remainder.value() == 0 }

  var remainders = Pair.of(modulus, start)

  // The factors' signs alternate, so only their sizes are kept.
  var factors = Pair { previous: [0], last: [1] }, is_odd = false
  factors.previous.reserve(modulus.limbs.size)
  factors.last.reserve(modulus.limbs.size)

  while bit_length(remainders.last) > stop_bits {
    invariant is_stage(modulus.value(), start.value(), remainders.exact(), factors.exact(), is_odd)

    shift = max(bit_length(remainders.previous) - leading_bits, 0)
    run = leading_run(
      bits_from(remainders.previous, shift),
      bits_from(remainders.last, shift),
      stop_bits: max(stop_bits - shift, 0),
      is_exact: shift == 0,
    )

    spec (were, had) = (remainders.exact(), factors.exact())
    if run.v0 == 0 {
      divide_once(edit remainders, edit factors)
      proof next_stage(modulus.value(), start.value(), were, had, is_odd, one_step(were))
      is_odd = not is_odd
    } else {
      proof next_stage(modulus.value(), start.value(), were, had, is_odd, run.exact())
      remainders.subtract_multiples(run)
      factors.add_multiples(run)
      is_odd = is_odd != run.is_odd
    }
  }

  proof if stop_bits == 0 { big.value_of_zeros(remainders.last) }
  Rows {
    previous: row_of(remainders.previous, factors.previous, is_negative: not is_odd),
    last: row_of(remainders.last, factors.last, is_negative: is_odd),
    sign: if is_odd { -1 } else { 1 },
  }
}

// Returns the greatest common divisor of a positive `a` and any `b`, with the factor that makes it
// from `b`, modulo `a`.
pub fn gcd_row(a: Integer, b: Integer) -> Row {
  require a.sign() > 0
  claim is_gcd(result.remainder.value(), a.value(), b.value())
  claim result.is_right(a.value(), b.value())

  start = modulo(b, a)
  rows = descend(a.magnitude, start.magnitude, 0)
  proof last_rows_give_gcd(a.value(), b.value(), start.value(), rows)
  take rows.previous
}

pub fn bezout(a: Integer, b: Integer) -> Bezout {
  require a.sign() > 0
  claim is_gcd(result.gcd.value(), a.value(), b.value())
  claim result.gcd.value() == result.first.value() * a.value() + result.second.value() * b.value()

  row = gcd_row(a, b)
  first = exact_quotient(row.remainder.sub(row.factor.mul(b)), a)
  Bezout { gcd: row.remainder, first, second: row.factor }
}

// Panics unless `divisor` divides `n`.
pub fn exact_quotient(n: Integer, divisor: Integer) -> Integer {
  claim divisor.value() != 0 and result.value() * divisor.value() == n.value()

  division = n.div_rem_truncated(divisor) else panic("an exact divisor isn't 0")
  if not division.remainder.is_zero() { panic("an exact division left a remainder") }
  take division.quotient
}

// Returns the remainder from 0 to `modulus - 1`.
pub fn modulo(n: Integer, modulus: Integer) -> Integer {
  require modulus.sign() > 0
  claim 0 <= result.value() < modulus.value()
  claim divides(modulus.value(), n.value() - result.value())

  division = n.div_rem_floor(modulus) else panic("the modulus is positive")
  take division.remainder
}

pub fn divides_exactly(divisor: Integer, n: Integer) -> Bool {
  require divisor.sign() > 0
  claim result == divides(divisor.value(), n.value())

  modulo(n, divisor).is_zero()
}

// Takes as many steps on the leading bits as are sure to be steps on the whole numbers.
fn leading_run(first: Word, second: Word, stop_bits: Int, is_exact: Bool) -> Run {
  claim is_reversible(result.exact())

  var run = Run {}, x = first, y = second
  while y >> stop_bits != 0 {
    quotient = x / y
    rest = x % y
    v = run.v0 + quotient * run.v1

    // Collins's condition, that the bits which were cut off can't change this quotient.
    if not is_exact and (rest < v or y - rest < v + run.v1) { break }
    run = Run {
      u0: run.u1,
      v0: run.v1,
      u1: run.u0 + quotient * run.u1,
      v1: v,
      is_odd: not run.is_odd,
    }

    (x, y) = (y, rest)
  }

  run
}

// Takes one step by long division, for a quotient that the leading bits can't decide.
fn divide_once(edit remainders: Pair, edit factors: Pair) {
  claim remainders.exact() == shrunk((old remainders).exact(), one_step((old remainders).exact()))
  claim factors.exact() == grown((old factors).exact(), one_step((old remainders).exact()))

  divisor = Nat.from_limbs(remainders.last)
  division = Nat.from_limbs(remainders.previous).div_rem(divisor) else panic("the divisor isn't 0")
  remainders = Pair.of(divisor, division.remainder)

  factor = Nat.from_limbs(factors.last)
  factors = Pair.of(factor, factor.mul(division.quotient).add(Nat.from_limbs(factors.previous)))
}

fn Pair.of(previous: Nat, last: Nat) -> Pair {
  claim result.exact() == Values { previous: previous.value(), last: last.value() }

  size = max(previous.limbs.size, last.limbs.size)
  proof fits_in(previous.limbs, size)
  proof fits_in(last.limbs, size)
  Pair { previous: previous.low_limbs(size), last: last.low_limbs(size) }
}

// Applies a run to two remainders, which shrink.
fn Pair.subtract_multiples(edit self, run: Run) {
  claim @exact() == shrunk((old self).exact(), run.exact())

  if run.is_odd {
    swap(edit @previous, edit @last)
    subtract_limbs(edit @previous, edit @last, run.v0, run.u0, run.v1, run.u1)
  } else {
    subtract_limbs(edit @previous, edit @last, run.u0, run.v0, run.u1, run.v1)
  }

  size = max(bit_length(@previous), bit_length(@last)).ceil_div(64)
  proof zeros_add_nothing(@previous, size)
  proof zeros_add_nothing(@last, size)
  @previous.truncate(size)
  @last.truncate(size)
}

// Sets (x, y) to (u0 x - v0 y, v1 y - u1 x), which have to be no longer, and not negative.
fn subtract_limbs(edit x: [u64], edit y: [u64], u0: Word, v0: Word, u1: Word, v1: Word) {
  require x.size == y.size
  claim limbs_value(x) == u0 * limbs_value(old x) - v0 * limbs_value(old y)
  claim limbs_value(y) == v1 * limbs_value(old y) - u1 * limbs_value(old x)

  var x_carry = 0, y_carry = 0
  for i in 0..x.size {
    invariant is_combined(x, x_carry, i, u0, old x, -v0, old y)
    invariant is_combined(y, y_carry, i, v1, old y, -u1, old x)

    x_sum = i128(x[i]) * u0 - i128(y[i]) * v0 + x_carry
    y_sum = i128(y[i]) * v1 - i128(x[i]) * u1 + y_carry
    proof combine_limb(x, x_carry, i, u0, old x, -v0, old y, x_sum)
    proof combine_limb(y, y_carry, i, v1, old y, -u1, old x, y_sum)
    (x[i], x_carry) = (u64.wrap(x_sum), Int(x_sum >> 64))
    (y[i], y_carry) = (u64.wrap(y_sum), Int(y_sum >> 64))
  }

  if x_carry != 0 or y_carry != 0 { panic("a run of Euclid's steps leaves smaller remainders") }
}

// Applies a run to the sizes of two factors, which grow.
fn Pair.add_multiples(edit self, run: Run) {
  claim @exact() == grown((old self).exact(), run.exact())

  (previous_carry, last_carry) = add_limbs(edit @previous, edit @last, run)
  if previous_carry != 0 or last_carry != 0 {
    proof big.value_after_push(@previous, u64.wrap(previous_carry))
    @previous.push(u64(previous_carry))
    @last.push(u64(last_carry))
  }
}

// Sets (x, y) to (u0 x + v0 y, u1 x + v1 y), and returns what's carried out of each.
fn add_limbs(edit x: [u64], edit y: [u64], run: Run) -> (Int, Int) {
  require x.size == y.size
  claim limbs_value(x) + place_value(2 * x.size) * result.0
    == run.u0 * limbs_value(old x) + run.v0 * limbs_value(old y)
  claim limbs_value(y) + place_value(2 * y.size) * result.1
    == run.u1 * limbs_value(old x) + run.v1 * limbs_value(old y)

  var x_carry = 0, y_carry = 0
  for i in 0..x.size {
    // The limbs so far, with their carries, are those of the answers.
    invariant is_combined(x, x_carry, i, run.u0, old x, run.v0, old y)
      and is_combined(y, y_carry, i, run.v1, old y, run.u1, old x)

    x_sum = i128(x[i]) * run.u0 + i128(y[i]) * run.v0 + x_carry
    y_sum = i128(x[i]) * run.u1 + i128(y[i]) * run.v1 + y_carry
    proof combine_limb(x, x_carry, i, run.u0, old x, run.v0, old y, x_sum)
    proof combine_limb(y, y_carry, i, run.v1, old y, run.u1, old x, y_sum)
    (x[i], x_carry) = (u64.wrap(x_sum), Int(x_sum >> 64))
    (y[i], y_carry) = (u64.wrap(y_sum), Int(y_sum >> 64))
  }

  (x_carry, y_carry)
}

fn bit_length(limbs: [u64]) -> Int {
  claim result >= 0 and every i in 0..limbs.size { 64 * i < result or limbs[i] == 0 }

  top = limbs.find_last_where(limb => limb != 0) else return 0
  64 * top + limbs[top].bit_width()
}

// Returns the number divided by 2^shift, which has to fit in a Word.
fn bits_from(limbs: [u64], shift: Int) -> Word {
  (at, offset) = (shift / 64, shift % 64)
  above = if offset > 0 and at + 1 < limbs.size { limbs[at + 1] << (64 - offset) } else { 0 }
  Int((limbs[at] >> offset) | above)
}

fn row_of(remainder: [u64], factor: [u64], is_negative: Bool) -> Row {
  claim result.remainder.value() == limbs_value(remainder)
  claim result.factor.value()
    == if is_negative { -limbs_value(factor) } else { limbs_value(factor) }

  Row {
    remainder: Nat.from_limbs(remainder).to_integer(),
    factor: Integer.from_sign_and_magnitude(is_negative, Nat.from_limbs(factor)),
  }
}
