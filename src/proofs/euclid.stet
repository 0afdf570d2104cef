// Why the rows are right. Any run that can be reversed keeps them so, whether or not its quotients
// are Euclid's own.
part of euclid

spec data Values { previous: Int, last: Int }

// A Run, whose numbers may be of any size.
spec data Steps { u0: Int, v0: Int, u1: Int, v1: Int, is_odd: Bool }

spec fn Pair.exact(self) -> Values {
  Values { previous: limbs_value(@previous), last: limbs_value(@last) }
}

spec fn Run.exact(self) -> Steps {
  Steps { u0: @u0, v0: @v0, u1: @u1, v1: @v1, is_odd: @is_odd }
}

spec fn one_step(remainders: Values) -> Steps {
  v1 = if remainders.last > 0 { remainders.previous / remainders.last } else { 0 }
  Steps { u0: 0, v0: 1, u1: 1, v1, is_odd: true }
}

spec fn sign_for(is_odd: Bool) -> Int {
  if is_odd { -1 } else { 1 }
}

spec fn is_reversible(run: Steps) -> Bool {
  run.u0 * run.v1 - run.u1 * run.v0 == sign_for(run.is_odd)
}

spec fn shrunk(remainders: Values, run: Steps) -> Values {
  Values {
    previous: sign_for(run.is_odd) * (run.u0 * remainders.previous - run.v0 * remainders.last),
    last: sign_for(run.is_odd) * (run.v1 * remainders.last - run.u1 * remainders.previous),
  }
}

spec fn grown(factors: Values, run: Steps) -> Values {
  Values {
    previous: run.u0 * factors.previous + run.v0 * factors.last,
    last: run.u1 * factors.previous + run.v1 * factors.last,
  }
}

spec fn is_stage(
  modulus: Int,
  start: Int,
  remainders: Values,
  factors: Values,
  is_odd: Bool,
) -> Bool {
  opaque
  divides(modulus, remainders.previous + sign_for(is_odd) * factors.previous * start)
    and divides(modulus, remainders.last - sign_for(is_odd) * factors.last * start)
    and remainders.previous * factors.last + remainders.last * factors.previous == modulus
}

proof fn next_stage(
  modulus: Int,
  start: Int,
  remainders: Values,
  factors: Values,
  is_odd: Bool,
  run: Steps,
) {
  require is_stage(modulus, start, remainders, factors, is_odd), is_reversible(run)
  claim is_stage(modulus, start, shrunk(remainders, run), grown(factors, run), is_odd != run.is_odd)

  previous = remainders.previous + sign_for(is_odd) * factors.previous * start
  last = remainders.last - sign_for(is_odd) * factors.last * start
  sign = sign_for(run.is_odd)
  divisors.divides_sum(modulus, sign * run.u0, previous, -sign * run.v0, last)
  divisors.divides_sum(modulus, -sign * run.u1, previous, sign * run.v1, last)
}

proof fn last_rows_give_gcd(a: Int, b: Int, start: Int, rows: Rows) {
  require divides(a, b - start), rows.previous.is_right(a, start), rows.last.is_right(a, start)
  require rows.sign is 1 | -1, rows.determinant() == rows.sign * a
  require rows.previous.remainder.value() >= 0, rows.last.remainder.value() == 0
  claim is_gcd(rows.previous.remainder.value(), a, b) and rows.previous.is_right(a, b)

  (gcd, factor) = (rows.previous.remainder.value(), rows.previous.factor.value())
  last_factor = rows.last.factor.value()
  divisors.last_remainder_is_gcd(a, b, gcd, factor, last_factor, rows.sign)
}

proof fn fits_in(limbs: [u64], size: Int) {
  require limbs.size <= size
  claim limbs_value(limbs) % pow256(8 * size) == limbs_value(limbs)

  big.value_upper_bound(limbs)
  big.limb_place_value(size)
  big.place_value_of_sum(2 * limbs.size, 2 * (size - limbs.size))
}

proof fn zeros_add_nothing(limbs: [u64], size: Int) {
  require size >= 0, every i in size..limbs.size { limbs[i] == 0 }
  claim if size < limbs.size { limbs_value(limbs[..size]) == limbs_value(limbs) }
}

// With the carry, the first `done` limbs of `out` are those of j x + k y. The rest are still x's.
spec fn is_combined(out: [u64], carry: Int, done: Int, j: Int, x: [u64], k: Int, y: [u64]) -> Bool {
  0 <= done <= out.size
    and out.size == x.size
    and out.size == y.size
    and (every i in done..out.size { out[i] == x[i] })
    and limbs_value(out[..done]) + place_value(2 * done) * carry
      == j * limbs_value(x[..done]) + k * limbs_value(y[..done])
}

proof fn combine_limb(
  out: [u64],
  carry: Int,
  at: Int,
  j: Int,
  x: [u64],
  k: Int,
  y: [u64],
  sum: i128,
) {
  require is_combined(out, carry, at, j, x, k, y), at < out.size
  require sum == j * x[at] + k * y[at] + carry
  claim is_combined(out.with_item_at(at, u64.wrap(sum)), sum >> 64, at + 1, j, x, k, y)

  next = out.with_item_at(at, u64.wrap(sum))
  prove next[..at] == out[..at]
  big.prefix_value_step(next, at)
  big.prefix_value_step(x, at)
  big.prefix_value_step(y, at)
  big.limb_and_carry_value(at, u64.wrap(sum), sum >> 64, sum)
}
