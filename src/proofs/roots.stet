// Why the row for each modulus has every root, and nothing else.
part of census

spec fn parity_of(d: Int) -> Int {
  if d % 2 == 0 { 0 } else { 1 }
}

spec fn polynomial(t: Int, d: Int) -> Int { t * (t + parity_of(d)) + (parity_of(d) - d) / 4 }

spec fn is_root_of(t: Int, modulus: Int, d: Int) -> Bool {
  opaque

  claim result == divides(modulus, polynomial(t, d))

  divides(modulus, polynomial(t, d))
}

spec fn are_roots(row: [u32], modulus: Int, d: Int) -> Bool {
  row.all_distinct(t => t) and every t in row { t < modulus and is_root_of(t, modulus, d) }
}

spec fn residue(t: Int, modulus: Int) -> Int {
  opaque
  if modulus > 0 { t % modulus } else { 0 }
}

proof fn is_residue(t: Int, r: Int, modulus: Int) {
  require t >= 0, 0 <= r < modulus, divides(modulus, t - r)
  claim residue(t, modulus) == r
}

spec fn are_all_roots(row: [u32], modulus: Int, d: Int) -> Bool {
  opaque
  are_roots(row, modulus, d) and every t in 0..modulus {
    if is_root_of(t, modulus, d) { row.any(root => root == t) }
  }
}

// There's a row for each modulus below `end`, and it has just that one's roots.
spec fn Roots.reach(self, end: Int) -> Bool {
  @starts.size == end + 1 and @starts[end] == @values.size and every n in 1..end {
    @starts[n] <= @starts[n + 1] <= @values.size
      and are_all_roots(@values[@starts[n]..@starts[n + 1]], n, @discriminant)
  }
}

proof fn congruent_roots(t: Int, other: Int, modulus: Int, d: Int) {
  require divides(modulus, other - t), is_root_of(t, modulus, d)
  claim is_root_of(other, modulus, d)
}

proof fn root_modulo_factor(t: Int, factor: Int, other: Int, d: Int) {
  require factor > 0, t >= 0, is_root_of(t, factor * other, d)
  claim is_root_of(t % factor, factor, d)

  congruent_roots(t, t % factor, factor, d)
}

proof fn nothing_modulo_multiple(row: [u32], factor: Int, other: Int, d: Int) {
  require factor > 0, are_all_roots(row, factor, d), row.size == 0
  claim are_all_roots(row, factor * other, d)

  prove every t in 0..factor * other { not is_root_of(t, factor * other, d) } by {
    root_modulo_factor(t, factor, other, d)
  }
}

// Completing the square turns a root into a square root of the discriminant.
proof fn root_modulo_prime(t: Int, p: Int, d: Discriminant) {
  spec b = 2 * t + parity_of(d)

  require is_prime(p), p != 2

  claim is_root_of(t, p, d) == divides(p, b * b - d)

  prove b * b - d == 2 * (2 * polynomial(t, d))
}

proof fn halving(p: Int, n: Int) {
  require is_prime(p), p != 2
  claim divides(p, 2 * n) == divides(p, n)

  divisors.prime_divides_a_factor(p, 2, n)
}

proof fn no_root_modulo_prime(row: [u32], p: Int, d: Discriminant) {
  require is_prime(p), p != 2, not fermat.is_square_modulo(d, p), row.size == 0
  claim are_all_roots(row, p, d)

  prove every t in 0..p { not is_root_of(t, p, d) } by {
    root_modulo_prime(t, p, d)
    fermat.has_root(d, p, 2 * t + parity_of(d))
  }
}

// The t below `p` for which 2t + parity is `b`, modulo `p`.
spec fn root_for(b: Int, p: Int, d: Int) -> Int {
  require p > 0

  (p + b - parity_of(d)) * ((p + 1) / 2) % p
}

proof fn halves_once(t: Int, b: Int, p: Int, d: Int) {
  require is_prime(p), p != 2, -p < b < p, 0 <= t < p
  claim divides(p, 2 * t + parity_of(d) - b) == (t == root_for(b, p, d))

  (n, root) = (p + b - parity_of(d), root_for(b, p, d))
  prove n * ((p + 1) / 2) >= 0 and 2 * ((p + 1) / 2) == p + 1
  if divides(p, 2 * t + parity_of(d) - b) and t != root {
    divisors.divides_sum(p, 1, 2 * t + parity_of(d) - b, -1, 2 * root + parity_of(d) - b)
    halving(p, t - root)
  }
}

// A number has no square root modulo a prime but one and its opposite.
proof fn two_roots_modulo_prime(row: [u32], root: Int, p: Int, d: Discriminant) {
  require is_prime(p), p != 2, 0 <= root < p, divides(p, root * root - d)
  require row.size == if root == 0 { 1 } else { 2 }
  require row[0] == root_for(root, p, d), row[row.size - 1] == root_for(-root, p, d)
  claim are_all_roots(row, p, d)

  prove every t in 0..p {
    is_root_of(t, p, d) == (t == row[0] or t == row[row.size - 1])
  } by {
    is_one_of_two(t, root, p, d)
  }

  if root != 0 and row[0] == row[1] {
    halves_once(row[0], root, p, d)
    halves_once(row[0], -root, p, d)
    b = 2 * row[0] + parity_of(d)
    divisors.divides_sum(p, 1, b + root, -1, b - root)
    halving(p, root)
  }
}

proof fn is_one_of_two(t: Int, root: Int, p: Int, d: Discriminant) {
  require is_prime(p), p != 2, 0 <= root < p, divides(p, root * root - d), 0 <= t < p
  claim is_root_of(t, p, d) == (t == root_for(root, p, d) or t == root_for(-root, p, d))

  b = 2 * t + parity_of(d)
  root_modulo_prime(t, p, d)
  halves_once(t, root, p, d)
  halves_once(t, -root, p, d)
  divisors.prime_divides_a_factor(p, b - root, b + root)
  if divides(p, b * b - d) { divisors.divides_sum(p, 1, b * b - d, -1, root * root - d) }
  if divides(p, (b - root) * (b + root)) {
    divisors.divides_sum(p, 1, (b - root) * (b + root), 1, root * root - d)
  }
}

// The number that's `root` modulo `rest`, and `target` modulo `p`.
spec fn combined(root: Int, target: Int, rest: Int, p: Int, inverse: Int) -> Int {
  opaque

  require p > 0

  n = (target - root) * inverse
  root + rest * if n % p < 0 { n % p + p } else { n % p }
}

spec fn is_inverse(inverse: Int, rest: Int, p: Int) -> Bool {
  rest > 0 and p > 0 and divides(p, 1 - inverse * rest)
}

proof fn combined_is_congruent(root: Int, target: Int, rest: Int, p: Int, inverse: Int) {
  spec t = combined(root, target, rest, p, inverse)

  require is_inverse(inverse, rest, p), 0 <= root < rest

  claim 0 <= t < p * rest and divides(rest, t - root) and divides(p, t - target)
}

proof fn both_divide(n: Int, rest: Int, p: Int, inverse: Int) {
  require is_inverse(inverse, rest, p), divides(rest, n), divides(p, n)
  claim divides(p * rest, n)
}

proof fn combined_is_root(root: Int, target: Int, rest: Int, p: Int, inverse: Int, d: Int) {
  spec t = combined(root, target, rest, p, inverse)

  require is_inverse(inverse, rest, p), 0 <= root < rest
  require is_root_of(root, rest, d), is_root_of(target, p, d)

  claim 0 <= t < p * rest and is_root_of(t, p * rest, d)

  combined_is_congruent(root, target, rest, p, inverse)
  congruent_roots(target, t, p, d)
  both_divide(polynomial(t, d), rest, p, inverse)
}

proof fn root_is_combined(t: Int, rest: Int, p: Int, inverse: Int, d: Int) {
  require is_inverse(inverse, rest, p), 0 <= t < p * rest, is_root_of(t, p * rest, d)
  claim is_root_of(t % rest, rest, d) and is_root_of(t % p, p, d)
  claim t == combined(t % rest, t % p, rest, p, inverse)

  root_modulo_factor(t, rest, p, d)
  root_modulo_factor(t, p, rest, d)
  other = combined(t % rest, t % p, rest, p, inverse)
  both_divide(t - other, rest, p, inverse)
  if t != other { divisors.divisor_is_no_larger(p * rest, t - other) }
}

spec fn has_combined(
  found: [u32],
  root: Int,
  targets: [u32],
  rest: Int,
  p: Int,
  inverse: Int,
) -> Bool {
  require p > 0

  every target in targets {
    found.any(t => t == combined(root, target, rest, p, inverse))
  }
}

// The loops that combine each of `roots` with each of `targets`.
spec data Pairing { roots: List<u32>, targets: List<u32>, rest: Int, p: Int, inverse: Int, d: Int }

// `found` has what comes from the pairs before (i, j), and nothing from those that are still ahead.
spec fn Pairing.has_reached(self, found: [u32], i: Int, j: Int) -> Bool {
  @p > 0
    and 0 <= i <= @roots.size
    and 0 <= j <= @targets.size
    and are_roots(found, @p * @rest, @d)
    and (every root in @roots[..i] { has_combined(found, root, @targets, @rest, @p, @inverse) })
    and (i == @roots.size or has_combined(found, @roots[i], @targets[..j], @rest, @p, @inverse))
    and every t in found {
      every k in i..@roots.size {
        residue(t, @rest) != @roots[k]
          or (k == i and j > 0 and every l in j..@targets.size { residue(t, @p) != @targets[l] })
      }
    }
}

proof fn Pairing.next_pair(self, found: [u32], i: Int, j: Int, t: Int) {
  require is_inverse(@inverse, @rest, @p),
    are_all_roots(@roots, @rest, @d),
    are_all_roots(@targets, @p, @d)
  require @has_reached(found, i, j), i < @roots.size, j < @targets.size
  require t == combined(@roots[i], @targets[j], @rest, @p, @inverse)
  claim if 0 <= t <= u32.max_value() { @has_reached(found + [u32(t)], i, j + 1) }

  unfold are_all_roots(@roots, @rest, @d)
  unfold are_all_roots(@targets, @p, @d)
  combined_is_root(@roots[i], @targets[j], @rest, @p, @inverse, @d)
  is_residue(t, @roots[i], @rest)
  is_residue(t, @targets[j], @p)
}

proof fn combined_are_all(
  found: [u32],
  roots: [u32],
  targets: [u32],
  rest: Int,
  p: Int,
  inverse: Int,
  d: Int,
) {
  require is_inverse(inverse, rest, p), are_all_roots(roots, rest, d), are_all_roots(targets, p, d)
  require are_roots(found, p * rest, d)
  require every root in roots { has_combined(found, root, targets, rest, p, inverse) }
  claim are_all_roots(found, p * rest, d)

  prove every t in 0..p * rest {
    if is_root_of(t, p * rest, d) { found.any(root => root == t) }
  } by {
    root_is_combined(t, rest, p, inverse, d)
  }
}

spec fn index_of_root(row: [u32], t: Int, modulus: Int, d: Int) -> Int {
  opaque

  require are_all_roots(row, modulus, d), 0 <= t < modulus, is_root_of(t, modulus, d)
  claim 0 <= result < row.size and row[result] == t

  proof unfold are_all_roots(row, modulus, d)

  row.find_where(root => root == t) else 0
}

// `root` plus each of the first `count` multiples of `modulus` has been tried.
spec fn has_lifted(found: [u32], root: Int, count: Int, modulus: Int, p: Int, d: Int) -> Bool {
  every multiple in 0..count {
    if is_root_of(lifted(root, multiple, modulus), modulus * p, d) {
      found.any(t => t == lifted(root, multiple, modulus))
    }
  }
}

spec fn lifted(root: Int, multiple: Int, modulus: Int) -> Int {
  opaque
  root + multiple * modulus
}

// The loops that try each of `roots` with each multiple of `modulus`.
spec data Lifting { roots: List<u32>, modulus: Int, p: Int, d: Int }

// `found` has what comes from the tries before (i, multiple), and nothing from those still ahead.
spec fn Lifting.has_reached(self, found: [u32], i: Int, multiple: Int) -> Bool {
  0 <= i <= @roots.size
    and multiple >= 0
    and are_roots(found, @modulus * @p, @d)
    and (every root in @roots[..i] { has_lifted(found, root, @p, @modulus, @p, @d) })
    and (i == @roots.size or has_lifted(found, @roots[i], multiple, @modulus, @p, @d))
    and every t in found {
      every k in i..@roots.size {
        residue(t, @modulus) != @roots[k]
          or (k == i and multiple > 0 and t < lifted(@roots[i], multiple, @modulus))
      }
    }
}

proof fn Lifting.next_multiple(self, found: [u32], i: Int, multiple: Int, t: Int) {
  require @modulus > 0, are_all_roots(@roots, @modulus, @d), @has_reached(found, i, multiple)
  require i < @roots.size, multiple < @p, t == @roots[i] + multiple * @modulus
  claim if not is_root_of(t, @modulus * @p, @d) { @has_reached(found, i, multiple + 1) }
  claim if is_root_of(t, @modulus * @p, @d) and 0 <= t <= u32.max_value() {
    @has_reached(found + [u32(t)], i, multiple + 1)
  }

  is_residue(t, @roots[i], @modulus)
  prove every earlier in found { earlier != t }
}

proof fn lifted_are_all(found: [u32], roots: [u32], modulus: Int, p: Int, d: Int) {
  require modulus > 0, are_all_roots(roots, modulus, d), are_roots(found, modulus * p, d)
  require every root in roots { has_lifted(found, root, p, modulus, p, d) }
  claim are_all_roots(found, modulus * p, d)

  prove every t in 0..modulus * p {
    if is_root_of(t, modulus * p, d) { found.any(root => root == t) }
  } by {
    i = index_of_root(roots, t % modulus, modulus, d)
    prove 0 <= t / modulus < p and t == lifted(roots[i], t / modulus, modulus)
  }
}
