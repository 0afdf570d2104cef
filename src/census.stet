// Lists every reduced primitive form of a discriminant D, in about √|D| steps.
//
// A reduced form has 3a² <= |D|. Write its b as 2t + parity, where `parity` is D modulo 2. Then c
// is a whole number just when t is a root of t² + parity t + (parity - D) / 4 modulo a. The roots
// modulo each a are built from those modulo its factors, so nothing is spent on a b that can't
// work.
part proofs/census, proofs/roots

import ./classes { Class, Discriminant }
import ./divisors { divides, is_prime, quotient }
import ./fermat
import ./laws { is_class_of }
import ./sieve
import ./theory { Quadratic, form_with }
import ./words

// The forms in order of a, then of the size of b, with a positive b first.
pub type Census {
  pub readonly discriminant: Discriminant,
  entries: List<Entry>,
  starts: List<u32>,  // The entries for `a` are from starts[a] up to starts[a + 1].
}
  // Each entry is a reduced primitive form of the discriminant, and no such form is left out.
  claim are_classes(@entries, @discriminant)
  claim is_in_order(@entries)  // So no form is listed twice.
  claim every f: Quadratic {
    if is_class_of(f, @discriminant) { has_form(@entries, f, @discriminant) }
  }

const lookahead = 16

data Entry { a: u32, b: i32 }

spec fn Entry.exact(self, d: Int) -> Quadratic {
  opaque
  form_with(@a, @b, d)
}

spec fn Entry.comes_before(self, other: Entry) -> Bool {
  (size, other_size) = (max(Int(@b), -Int(@b)), max(Int(other.b), -Int(other.b)))
  @a < other.a or (@a == other.a and (size < other_size or (size == other_size and @b > other.b)))
}

spec fn is_in_order(entries: [Entry]) -> Bool {
  opaque
  every j in 0..entries.size {
    every i in 0..j { entries[i].comes_before(entries[j]) }
  }
}

// The roots modulo each number so far, laid out as a Census is.
type Roots { discriminant: Discriminant, values: List<u32>, starts: List<u32> }

pub fn Census.new(discriminant: Discriminant) -> Census {
  claim result.discriminant == discriminant

  max_a = (-discriminant / 3).isqrt()
  least_factors = sieve.least_factors_up_to(max_a)
  var entries = List<Entry>(), starts: List<u32> = [0, 0]
  var roots = Roots { discriminant, values: [], starts: [0, 0] }
  var found = List<u32>(), repeated_primes = List<Int>()

  for a in 1..max_a + 1 {
    invariant roots.discriminant == discriminant and roots.reach(min(a, max_a / 2 + 1))
    invariant are_repeated_primes(repeated_primes, a, discriminant)
    invariant are_classes(entries, discriminant) and has_classes_below(entries, a, discriminant)
    invariant is_in_order(entries) and every entry in entries { entry.a < a }

    found.clear()
    if a == 1 {
      found.push(0)
    } else if least_factors[a] == 0 {
      roots.find_for_prime(a, edit found)
      if discriminant % (a * a) == 0 { repeated_primes.push(a) }
    } else {
      proof sieve.factor_splits(least_factors[a], a)
      roots.find_for_product(least_factors[a], a / least_factors[a], edit found)
    }

    proof unfold is_repeated(a, discriminant)
    add_classes(edit entries, discriminant, a, found, repeated_primes)
    starts.push(u32(entries.size))
    if 2 * a <= max_a { roots.add_row(found) }
  }

  Census { discriminant, entries, starts }
}

// The class number.
pub fn Census.size(self) -> Size { @entries.size }

pub spec fn Census.form_at(self, index: Int) -> Quadratic {
  if 0 <= index < @entries.size {
    @entries[index].exact(@discriminant)
  } else {
    theory.principal(@discriminant)
  }
}

// Returns where a class is listed, which shows that it is.
pub spec fn Census.place_of(self, f: Quadratic) -> Int {
  opaque

  require is_class_of(f, @discriminant)
  claim 0 <= result < @size() and @form_at(result) == f

  @entries.find_where(entry => entry.exact(@discriminant) == f) else 0
}

pub proof fn Census.lists_once(self, i: Int, j: Int) {
  require 0 <= i < @size(), 0 <= j < @size(), @form_at(i) == @form_at(j)
  claim i == j
}

pub fn Census.class_at(self, index: Int) -> Class {
  claim index < @entries.size and result.exact() == @form_at(index)
  claim result.exact_discriminant() == @discriminant

  proof unfold @entries[index].is_class(@discriminant)
  Class.of(@entries[index].a, @entries[index].b, @discriminant)
}

// Returns where a reduced form is listed. An entry has no c, so the discriminant stands in for it.
pub fn Census.find(self, class: Class) -> Int? {
  claim if result is some(index) { 0 <= index < @size() and @form_at(index) == class.exact() }

  if class.discriminant() != @discriminant { return none }

  start = Int(@starts[class.a])
  row = @entries[start..@starts[class.a + 1]]
  at = row.partition_point(entry => rank_of(entry.b) < rank_of(class.b))
  if at >= row.size or row[at].a != class.a or row[at].b != class.b { return none }

  start + at
}

// Writes where each class is listed, or the census's size if it isn't. A large census is far bigger
// than the cache, so this asks for the two reads of each lookup well before it needs them.
pub fn Census.find_all(self, wanted: [Class], edit indexes: [u32]) {
  require indexes.size == wanted.size
  claim every i in 0..wanted.size {
    indexes[i] >= @size() or @form_at(indexes[i]) == wanted[i].exact()
  }

  for i, class in wanted {
    if wanted.get(i + 2 * lookahead) is some(later) { @starts.prefetch(later.a) }
    if wanted.get(i + lookahead) is some(sooner) { @entries.prefetch(@starts[sooner.a]) }
    indexes[i] = u32(@find(class) else @size())
  }
}

// Adds the reduced primitive forms among those that the roots modulo `a` give. A prime that divides
// all three coefficients divides D twice, so it's among `repeated_primes`.
fn add_classes(
  edit entries: List<Entry>,
  d: Discriminant,
  a: Int,
  roots: [u32],
  repeated_primes: [Int],
) {
  proved require a > 0, are_all_roots(roots, a, d), are_repeated_primes(repeated_primes, a + 1, d)
  proved require are_classes(entries, d), has_classes_below(entries, a, d)
  proved require is_in_order(entries), every entry in entries { entry.a < a }
  claim are_classes(entries, d) and has_classes_below(entries, a + 1, d)
  claim is_in_order(entries) and every entry in entries { entry.a <= a }

  start = entries.size
  for at, root in roots {
    invariant has_forms_for(entries[start..], roots[..at], a, d)  // No class is skipped.
    invariant is_row_without(entries[start..], roots[at..], a, d)

    above_zero = 2 * Int(root) + d.floor_mod(2)
    b = if above_zero > a { above_zero - 2 * a } else { above_zero }
    c = (b * b - d) / (4 * a)
    proof root_gives_form(root, a, d)
    prove form_for(root, a, d) == Quadratic { a, b, c }
    proof primitive_by_repeated_primes(Quadratic { a, b, c }, repeated_primes)
    if c < a or (c == a and b < 0) { continue }
    if repeated_primes.any(p => a % p == 0 and b % p == 0 and c % p == 0) { continue }
    entry = Entry { a: u32(a), b: i32(b) }
    prove entry.exact(d) == form_for(root, a, d) and entry.is_class(d)

    entries.push(entry)
  }

  spec unsorted = entries[start..]
  entries[start..].sort_by(entry => rank_of(entry.b))
  proof order_is_ignored(unsorted, entries[start..], roots, a, d)
  proof one_more_row(old entries, entries, roots, a, d)
}

fn rank_of(b: Int) -> Int { 2 * b.abs() + Int(b < 0) }

fn Roots.add_row(edit self, roots: [u32]) {
  spec end = (old @starts).size - 1
  proved require end >= 1, @reach(end), are_all_roots(roots, end, @discriminant)
  claim @reach(end + 1) and @discriminant == old @discriminant

  @values.extend(roots)
  @starts.push(u32(@values.size))
}

fn Roots.modulo(self, n: Int) -> [u32] { @values[@starts[n]..@starts[n + 1]] }

fn Roots.is_root(self, t: Int, modulus: Int) -> Bool {
  proved require modulus > 0
  claim result == is_root_of(t, modulus, @discriminant)

  parity = @discriminant.floor_mod(2)
  (t * (t + parity) + (parity - @discriminant) / 4) % modulus == 0
}

fn Roots.find_for_prime(self, prime: Int, edit found: List<u32>) {
  proved require is_prime(prime), found.is_empty()
  claim are_all_roots(found, prime, @discriminant)

  if prime == 2 { return @lift([0], 1, 2, edit found) }

  // 2t + parity is a square root of D, and (prime + 1) / 2 is the inverse of 2.
  root = words.square_root(@discriminant, prime) else {
    proof no_root_modulo_prime(found, prime, @discriminant)
    return
  }

  parity = @discriminant.floor_mod(2)
  found.push(u32((prime + root - parity) * ((prime + 1) / 2) % prime))
  if root != 0 {
    found.push(u32((prime - root - parity) * ((prime + 1) / 2) % prime))
  }

  proof two_roots_modulo_prime(found, root, prime, @discriminant)
}

fn Roots.find_for_product(self, prime: Int, rest: Int, edit found: List<u32>) {
  proved require is_prime(prime), rest > 0, found.is_empty()
  proved require max(prime, rest) < @starts.size - 1 and @reach(@starts.size - 1)
  claim are_all_roots(found, prime * rest, @discriminant)

  (roots, targets) = (@modulo(rest), @modulo(prime))
  if roots.is_empty() or targets.is_empty() {
    // A root modulo the product would be one modulo each factor.
    proof if roots.is_empty() {
      nothing_modulo_multiple(roots, rest, prime, @discriminant)
    } else {
      nothing_modulo_multiple(targets, prime, rest, @discriminant)
    }

    return
  }

  if rest % prime == 0 { return @lift(roots, rest, prime, edit found) }

  // The Chinese remainder theorem.
  (_gcd, inverse) = words.gcd_and_factor(prime, rest)
  spec pairing = Pairing { roots, targets, rest, p: prime, inverse, d: @discriminant }
  proof divisors.divisor_of_prime(_gcd, prime)
  for i, root in roots {
    for j, target in targets {
      // Each pair gives a new root, and every root comes from a pair.
      invariant pairing.has_reached(found, i, j)

      t = root + rest * ((Int(target) - root) * inverse).floor_mod(prime)
      proof pairing.next_pair(found, i, j, t)
      found.push(u32(t))
    }
  }

  proof combined_are_all(found, roots, targets, rest, prime, inverse, @discriminant)
}

// Tries every number modulo `modulus * prime` that's one of `roots` modulo `modulus`.
fn Roots.lift(self, roots: [u32], modulus: Int, prime: Int, edit found: List<u32>) {
  proved require modulus > 0,
    prime > 0,
    found.is_empty(),
    are_all_roots(roots, modulus, @discriminant)
  claim are_all_roots(found, modulus * prime, @discriminant)

  spec lifting = Lifting { roots, modulus, p: prime, d: @discriminant }
  for i, root in roots {
    for multiple in 0..prime {
      // Each try is a new number, and every root is among those that are tried.
      invariant lifting.has_reached(found, i, multiple)

      t = root + multiple * modulus
      proof lifting.next_multiple(found, i, multiple, t)
      if @is_root(t, modulus * prime) { found.push(u32(t)) }
    }
  }

  proof lifted_are_all(found, roots, modulus, prime, @discriminant)
}
