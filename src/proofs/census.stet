// Why the roots give every reduced primitive form, and nothing else.
part of census

// The form for a root, with its b in -a < b <= a.
spec fn form_for(t: Int, a: Int, d: Int) -> Quadratic {
  opaque

  require a > 0

  above_zero = 2 * t + parity_of(d)
  form_with(a, if above_zero > a { above_zero - 2 * a } else { above_zero }, d)
}

proof fn root_gives_form(t: Int, a: Int, d: Discriminant) {
  spec f = form_for(t, a, d)

  require 0 <= t < a, is_root_of(t, a, d)

  claim theory.discriminant(f) == d and -a < f.b <= a and f.a == a
  claim f == form_with(
    a,
    if 2 * t + parity_of(d) > a { 2 * t + parity_of(d) - 2 * a } else { 2 * t + parity_of(d) },
    d,
  )

  unfold form_for(t, a, d)
  half = if 2 * t + parity_of(d) > a { t - a } else { t }
  congruent_roots(t, half, a, d)
  prove f.b == 2 * half + parity_of(d)
}

spec fn root_of_form(f: Quadratic, d: Discriminant) -> Int {
  opaque

  require is_class_of(f, d)
  claim 0 <= result < f.a and is_root_of(result, f.a, d) and form_for(result, f.a, d) == f

  proof laws.has_principal_class(f, d)

  half = (f.b - parity_of(d)) / 2
  prove f.b == 2 * half + parity_of(d)
  t = if half < 0 { half + f.a } else { half }
  proof {
    prove f.b * f.b - d == 4 * polynomial(half, d) by { cases d % 2 == 0 }
    divisors.divides_multiple(f.a, f.c, polynomial(half, d))
    divisors.divides_multiple(f.a, if half < 0 { 1 } else { 0 }, t - half)
    congruent_roots(half, t, f.a, d)
    root_gives_form(t, f.a, d)
    theory.two_coefficients_decide(f, form_for(t, f.a, d))
  }

  t
}

// These are numbers above 1, and among them is each prime below `end` whose square divides `d`.
spec fn are_repeated_primes(primes: [Int], end: Int, d: Int) -> Bool {
  (every p in primes { p > 1 }) and every p in 2..end {
    if is_repeated(p, d) { primes.any(listed => listed == p) }
  }
}

spec fn is_repeated(p: Int, d: Int) -> Bool {
  opaque
  is_prime(p) and d % (p * p) == 0
}

proof fn primitive_by_repeated_primes(f: Quadratic, primes: [Int]) {
  require f.a > 0, are_repeated_primes(primes, f.a + 1, theory.discriminant(f))
  claim theory.is_primitive(f)
    == not primes.any(p => f.a % p == 0 and f.b % p == 0 and f.c % p == 0)

  if primes.first_where(p => f.a % p == 0 and f.b % p == 0 and f.c % p == 0) is some(p) {
    prove theory.divides_form(p, f)
    return
  }

  prove every n: divisors.Number { n.value <= 1 or not theory.divides_form(n.value, f) } by {
    p = divisors.least_prime_factor(n.value)
    common_prime_is_repeated(p, f)
  }
}

proof fn common_prime_is_repeated(p: Int, f: Quadratic) {
  require is_prime(p), f.a > 0, theory.divides_form(p, f)
  claim p <= f.a and is_repeated(p, theory.discriminant(f))
  claim f.a % p == 0 and f.b % p == 0 and f.c % p == 0
}

spec fn has_form(entries: [Entry], f: Quadratic, d: Int) -> Bool {
  entries.any(entry => entry.exact(d) == f)
}

spec fn are_classes(entries: [Entry], d: Int) -> Bool {
  every entry in entries { entry.is_class(d) }
}

spec fn Entry.is_class(self, d: Int) -> Bool {
  opaque
  is_class_of(@exact(d), d)
}

// Every class whose a is below `end` is listed.
spec fn has_classes_below(entries: [Entry], end: Int, d: Int) -> Bool {
  opaque
  every f: Quadratic {
    if is_class_of(f, d) and f.a < end { has_form(entries, f, d) }
  }
}

// The form for each of these roots is listed, if it's a class.
spec fn has_forms_for(entries: [Entry], roots: [u32], a: Int, d: Int) -> Bool {
  require a > 0

  every t in roots {
    if is_class_of(form_for(t, a, d), d) { has_form(entries, form_for(t, a, d), d) }
  }
}

proof fn order_is_ignored(unsorted: [Entry], sorted: [Entry], roots: [u32], a: Int, d: Int) {
  require a > 0, has_forms_for(unsorted, roots, a, d), is_permutation(sorted, unsorted)
  claim has_forms_for(sorted, roots, a, d)
}

// The entries are for `a`, and differ from each other and from the forms for these roots.
spec fn is_row_without(row: [Entry], roots: [u32], a: Int, d: Int) -> Bool {
  row.all_distinct(entry => entry) and every entry in row {
    entry.a == a and every t in roots {
      entry.b != 2 * t + parity_of(d) and entry.b != 2 * t + parity_of(d) - 2 * a
    }
  }
}

proof fn one_more_row(before: [Entry], after: [Entry], roots: [u32], a: Int, d: Discriminant) {
  require a > 0, has_classes_below(before, a, d), are_all_roots(roots, a, d)
  require before.size <= after.size, after[..before.size] == before
  require has_forms_for(after[before.size..], roots, a, d)
  claim has_classes_below(after, a + 1, d)

  unfold has_classes_below(before, a, d)
  prove after == before + after[before.size..]
  prove every f: Quadratic {
    if is_class_of(f, d) and f.a < a + 1 { has_form(after, f, d) }
  } by {
    if f.a == a {
      i = index_of_root(roots, root_of_form(f, d), a, d)
      prove has_form(after[before.size..], form_for(roots[i], a, d), d)
    } else {
      prove has_form(before, f, d)
    }
  }

  unfold has_classes_below(after, a + 1, d)
}
