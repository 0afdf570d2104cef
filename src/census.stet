// Lists every reduced primitive form of a discriminant D, in about √|D| steps.
//
// A reduced form has 3a² <= |D|. Write its b as 2t + parity, where `parity` is D modulo 2. Then c
// is a whole number just when t is a root of t² + parity t + (parity - D) / 4 modulo a. The roots
// modulo each a are built from those modulo its factors, so nothing is spent on a b that can't
// work.
import ./classes { Class, Discriminant }
import ./words

// The forms in order of a, then of the size of b, with a positive b first.
pub type Census {
  pub readonly discriminant: Discriminant,
  entries: List<Entry>,
  starts: List<u32>,  // The entries for `a` are from starts[a] up to starts[a + 1].
}

const lookahead = 16

data Entry { a: u32, b: i32 }

// The roots modulo each number so far, laid out as a Census is.
type Roots { discriminant: Discriminant, values: List<u32>, starts: List<u32> }

pub fn Census.new(discriminant: Discriminant) -> Census {
  max_a = (-discriminant / 3).isqrt()
  least_factors = least_factors_up_to(max_a)
  var census = Census { discriminant, entries: [], starts: [0, 0] }
  var roots = Roots { discriminant, values: [], starts: [0, 0] }
  var found = List<u32>(), repeated_primes = List<Int>()

  for a in 1..=max_a {
    found.clear()
    if a == 1 {
      found.push(0)
    } else if least_factors[a] == 0 {
      roots.find_for_prime(a, edit found)
      if discriminant % (a * a) == 0 { repeated_primes.push(a) }
    } else {
      roots.find_for_product(least_factors[a], a / least_factors[a], edit found)
    }

    census.add_row(a, found, repeated_primes)
    if 2 * a <= max_a { roots.add_row(found) }
  }

  census
}

// The class number.
pub fn Census.size(self) -> Size { @entries.size }

pub fn Census.class_at(self, index: Int) -> Class {
  Class.of(@entries[index].a, @entries[index].b, @discriminant)
}

// Returns where a reduced form is listed. An entry has no c, so the discriminant stands in for it.
pub fn Census.find(self, class: Class) -> Int? {
  if class.discriminant() != @discriminant { return none }

  start = Int(@starts[class.a])
  row = @entries[start..@starts[class.a + 1]]
  at = row.partition_point(entry => rank_of(entry.b) < rank_of(class.b))
  if at < row.size and row[at].b == class.b { start + at } else { none }
}

// Writes where each class is listed, or returns false if one isn't. A large census is far bigger
// than the cache, so this asks for the two reads of each lookup well before it needs them.
pub fn Census.find_all(self, wanted: [Class], edit indexes: [u32]) -> Bool {
  require indexes.size == wanted.size

  for i, class in wanted {
    if wanted.get(i + 2 * lookahead) is some(later) { @starts.prefetch(later.a) }
    if wanted.get(i + lookahead) is some(sooner) { @entries.prefetch(@starts[sooner.a]) }
    indexes[i] = u32(@find(class) else return false)
  }

  true
}

// Adds the reduced primitive forms among those that the roots modulo `a` give. A prime that divides
// all three coefficients divides D twice, so it's among `repeated_primes`.
fn Census.add_row(edit self, a: Int, roots: [u32], repeated_primes: [Int]) {
  start = @entries.size
  for root in roots {
    above_zero = 2 * Int(root) + @discriminant.floor_mod(2)
    b = if above_zero > a { above_zero - 2 * a } else { above_zero }
    c = Class.of(a, b, @discriminant).c
    if c < a or (c == a and b < 0) { continue }
    if repeated_primes.any(p => a % p == 0 and b % p == 0 and c % p == 0) { continue }
    @entries.push(Entry { a: u32(a), b: i32(b) })
  }

  @entries[start..].sort_by(entry => rank_of(entry.b))
  @starts.push(u32(@entries.size))
}

fn rank_of(b: Int) -> Int { 2 * b.abs() + Int(b < 0) }

fn Roots.add_row(edit self, roots: [u32]) {
  @values.extend(roots)
  @starts.push(u32(@values.size))
}

fn Roots.modulo(self, n: Int) -> [u32] { @values[@starts[n]..@starts[n + 1]] }

fn Roots.is_root(self, t: Int, modulus: Int) -> Bool {
  parity = @discriminant.floor_mod(2)
  (t * (t + parity) + (parity - @discriminant) / 4) % modulus == 0
}

fn Roots.find_for_prime(self, prime: Int, edit found: List<u32>) {
  if prime == 2 { return @lift([0], 1, 2, edit found) }

  // 2t + parity is a square root of D, and (prime + 1) / 2 is the inverse of 2.
  root = words.square_root(@discriminant, prime) else return
  parity = @discriminant.floor_mod(2)
  found.push(u32((prime + root - parity) * ((prime + 1) / 2) % prime))
  if root != 0 {
    found.push(u32((prime - root - parity) * ((prime + 1) / 2) % prime))
  }
}

fn Roots.find_for_product(self, prime: Int, rest: Int, edit found: List<u32>) {
  if @modulo(rest).is_empty() or @modulo(prime).is_empty() { return }
  if rest % prime == 0 { return @lift(@modulo(rest), rest, prime, edit found) }

  // The Chinese remainder theorem.
  (_, inverse) = words.gcd_and_factor(prime, rest)
  for root in @modulo(rest) {
    for target in @modulo(prime) {
      found.push(u32(root + rest * ((Int(target) - root) * inverse).floor_mod(prime)))
    }
  }
}

// Tries every number modulo `modulus * prime` that's one of `roots` modulo `modulus`.
fn Roots.lift(self, roots: [u32], modulus: Int, prime: Int, edit found: List<u32>) {
  for root in roots {
    for multiple in 0..prime {
      t = root + multiple * modulus
      if @is_root(t, modulus * prime) { found.push(u32(t)) }
    }
  }
}

// Returns the least prime factor of each composite up to `limit`, and 0 for any other number.
fn least_factors_up_to(limit: Int) -> List<u16> {
  var factors = List.filled(limit + 1, u16(0))
  for n in 2..=limit.isqrt() {
    if factors[n] != 0 { continue }
    for multiple in n * n..=limit by n {
      if factors[multiple] == 0 { factors[multiple] = u16(n) }
    }
  }

  factors
}
