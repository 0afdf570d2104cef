// Products of powers of some generators, and how they're numbered. None of this runs.
import ./exponents as powers { raised }
import ./generators { Generator }
import ./laws { is_class_of }
import ./products { times }
import ./theory { Quadratic, principal }

// Each generator is a class of `d`, and its power of the order that's given for it is the identity.
pub spec fn are_cycles(basis: [Generator], d: Int) -> Bool {
  is_class_of(principal(d), d) and every generator in basis {
    generator.class.exact_discriminant() == d
      and generator.order >= 2
      and raised(generator.class.exact(), generator.order) == principal(d)
  }
}

// There's an exponent for each generator, from 0 to one less than its order.
pub spec fn are_exponents(exponents: [Int], basis: [Generator]) -> Bool {
  exponents.size == basis.size and every i in 0..basis.size { 0 <= exponents[i] < basis[i].order }
}

// g1^e1 g2^e2 …
pub spec fn product_of(basis: [Generator], exponents: [Int], d: Int) -> Quadratic {
  opaque
  if basis.size == 0 or exponents.size == 0 { return principal(d) }
  times(raised(basis[0].class.exact(), exponents[0]), product_of(basis[1..], exponents[1..], d))
}

// The product of the orders.
pub spec fn size_of(basis: [Generator]) -> Int {
  claim result >= 1

  if basis.size == 0 { 1 } else { max(basis[0].order, 1) * size_of(basis[1..]) }
}

// The exponents as one number in mixed radix, with the first as the lowest digit.
pub spec fn position_of(basis: [Generator], exponents: [Int]) -> Int {
  opaque
  if basis.size == 0 or exponents.size == 0 { return 0 }
  exponents[0] + basis[0].order * position_of(basis[1..], exponents[1..])
}

pub spec fn digits(basis: [Generator], position: Int) -> [Int] {
  claim result.size == basis.size

  if basis.size == 0 { return [] }
  order = max(basis[0].order, 1)
  [position % order] + digits(basis[1..], position / order)
}

pub spec fn product_at(basis: [Generator], position: Int, d: Int) -> Quadratic {
  opaque

  claim result == product_of(basis, digits(basis, position), d)

  product_of(basis, digits(basis, position), d)
}

pub proof fn digits_give_position(basis: [Generator], position: Int, d: Int) {
  require are_cycles(basis, d), 0 <= position < size_of(basis)
  claim are_exponents(digits(basis, position), basis)
  claim position_of(basis, digits(basis, position)) == position

  if basis.size > 0 {
    rest = position / basis[0].order
    digits_give_position(basis[1..], rest, d)
  }
}

pub proof fn position_gives_digits(basis: [Generator], exponents: [Int]) {
  require are_exponents(exponents, basis)
  claim 0 <= position_of(basis, exponents) < size_of(basis)
  claim digits(basis, position_of(basis, exponents)) == exponents

  if basis.size > 0 { position_gives_digits(basis[1..], exponents[1..]) }
}

pub proof fn one_more_order(basis: [Generator], i: Int) {
  require 0 <= i < basis.size, basis[i].order > 0
  claim size_of(basis[..i + 1]) == size_of(basis[..i]) * basis[i].order

  if i > 0 { one_more_order(basis[1..], i - 1) }
}

pub proof fn product_is_a_class(basis: [Generator], exponents: [Int], d: Int) {
  require are_cycles(basis, d)
  claim is_class_of(product_of(basis, exponents, d), d)

  if basis.size > 0 and exponents.size > 0 {
    first = basis[0].class.exact()
    product_is_a_class(basis[1..], exponents[1..], d)
    powers.power_is_a_class(first, exponents[0], d)
    products.product_is_a_class(
      raised(first, exponents[0]),
      product_of(basis[1..], exponents[1..], d),
    )
  }
}

// Multiplying by a generator adds 1 to its exponent, or takes that from its last value back to 0.
pub proof fn next_exponent(basis: [Generator], exponents: [Int], i: Int, next: Int, d: Int) {
  spec after = exponents.with_item_at(i, next)

  require are_cycles(basis, d), exponents.size == basis.size, 0 <= i < basis.size
  require next == exponents[i] + 1 or (next == 0 and exponents[i] + 1 == basis[i].order)

  claim product_of(basis, after, d)
    == times(product_of(basis, exponents, d), basis[i].class.exact())
  claim position_of(basis, after)
    == position_of(basis, exponents) + (next - exponents[i]) * size_of(basis[..i])

  (first, generator) = (basis[0].class.exact(), basis[i].class.exact())
  (head, rest) = (raised(first, exponents[0]), product_of(basis[1..], exponents[1..], d))
  powers.power_is_a_class(first, exponents[0], d)
  product_is_a_class(basis[1..], exponents[1..], d)
  laws.associates(head, rest, generator, d)
  if i == 0 {
    powers.first_powers(first, d)
    powers.next_power(first, exponents[0], d)
    laws.associates(head, first, rest, d)
    laws.commutes(first, rest, d)
  } else {
    next_exponent(basis[1..], exponents[1..], i - 1, next, d)
  }
}
