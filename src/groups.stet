// A class group that's been checked to be complete. There's no other way to make a Group.
part proofs/groups, proofs/orders

import ./census { Census }
import ./classes { Class, Discriminant }
import ./divisors { divides }
import ./exponents as powers { has_order, raised }
import ./generators { Generator }
import ./laws { is_class_of }
import ./structure {
  are_cycles, are_exponents, digits, position_of, product_at, product_of, size_of,
}
import ./theory { Quadratic }

pub type Group {
  pub readonly census: Census,
  pub readonly generators: List<Generator>,
  // For each form of the census, its exponents in mixed radix, with the first as the lowest digit.
  positions: List<u32>,
}
  // Every reduced primitive form is exactly one product of the generators. So the group is the
  // product of their cycles, whose orders are its invariant factors.
  claim are_complete(@generators, @census.discriminant)
  claim are_independent(@generators, @census.discriminant)
  claim are_cycles(@generators, @census.discriminant)
  claim every i in 1..@generators.size { @generators[i - 1].order % @generators[i].order == 0 }
  claim gives_each_form(@positions, @census, @generators)

spec data Exponents { values: List<Int> }

spec fn is_reached(f: Quadratic, basis: [Generator], d: Int) -> Bool {
  any found: Exponents {
    are_exponents(found.values, basis) and product_of(basis, found.values, d) == f
  }
}

spec fn are_complete(basis: [Generator], d: Int) -> Bool {
  opaque
  every f: Quadratic {
    if is_class_of(f, d) { is_reached(f, basis, d) }
  }
}

spec fn are_confused(basis: [Generator], one: [Int], other: [Int], d: Int) -> Bool {
  are_exponents(one, basis)
    and are_exponents(other, basis)
    and one != other
    and product_of(basis, one, d) == product_of(basis, other, d)
}

spec fn are_independent(basis: [Generator], d: Int) -> Bool {
  opaque
  every one: Exponents {
    every other: Exponents { not are_confused(basis, one.values, other.values, d) }
  }
}

spec fn gives_each_form(positions: [u32], listed: Census, basis: [Generator]) -> Bool {
  positions.size == listed.size()
    and positions.size == size_of(basis)
    and every index in 0..positions.size {
      positions[index] < positions.size
        and product_at(basis, positions[index], listed.discriminant) == listed.form_at(index)
    }
}

// A class, as a product of powers of the generators.
pub data Member { class: Class, exponents: List<Int>, order: Int }

const products_per_job = 1 << 14
const unreached = u32.max_value()

pub fn Group.new(discriminant: Discriminant) -> Group {
  claim result.census.discriminant == discriminant

  listed = Census.new(discriminant)
  proposed = generators.find(listed)
  Group.checked(listed, proposed) else panic("the generators don't account for every form")
}

// Multiplies out every product of the generators. Returns none unless those are the census's forms,
// once each, and the orders are the group's invariant factors.
fn Group.checked(take listed: Census, take proposed: List<Generator>) -> Group? {
  proved require generators.are_of(proposed, listed.discriminant)
  claim if result is some(group) { group.census.discriminant == (old listed).discriminant }

  var count = 1
  for i, generator in proposed {
    invariant are_cycles(proposed[..i], listed.discriminant) and count == size_of(proposed[..i])
    invariant every j in 1..i { proposed[j - 1].order % proposed[j].order == 0 }

    if generator.order < 2 or not generator.class.power(generator.order).is_identity() {
      return none
    }

    if i > 0 and proposed[i - 1].order % generator.order != 0 { return none }
    proof structure.one_more_order(proposed, i)
    count *= generator.order
  }

  if count != listed.size() { return none }
  reached = walk(listed, proposed)
  positions = try inverse_permutation(reached)
  proof products_differ(listed, proposed, positions, reached)
  proof no_class_is_missed(listed, proposed, positions)
  Group { census: listed, generators: proposed, positions }
}

pub fn Group.member_at(self, index: Int) -> Member {
  claim result.class.exact() == @census.form_at(index)
  claim are_exponents(result.exponents, @generators)
  claim result.class.exact() == product_of(@generators, result.exponents, @census.discriminant)
  claim has_order(result.class.exact(), result.order)

  exponents = exponents_at(@generators, @positions[index])
  proof structure.digits_give_position(@generators, @positions[index], @census.discriminant)
  var order = 1
  for i, generator in @generators {
    invariant is_period(order, @generators, exponents, i)  // It's the order of the parts so far.

    part_order = generator.order / generator.order.gcd(exponents[i])
    proof next_period(order, @generators, exponents, i, part_order)
    order *= part_order / part_order.gcd(order)
  }

  proof period_is_order(order, @generators, exponents, @census.discriminant)
  Member { class: @census.class_at(index), exponents, order }
}

fn exponents_at(basis: [Generator], position: Int) -> List<Int> {
  proved require every generator in basis { generator.order > 0 }
  claim result == digits(basis, position)

  var exponents = List<Int>(), rest = position
  for generator in basis {
    exponents.push(rest % generator.order)
    rest /= generator.order
  }

  exponents
}

// Returns the index in the census of the product at each position, or its size if that isn't there.
fn walk(listed: Census, basis: [Generator]) -> List<u32> {
  proved require are_cycles(basis, listed.discriminant), size_of(basis) == listed.size()
  claim result.size == listed.size() and are_products(listed, basis, result)

  var reached = List.filled(listed.size(), unreached)
  reached.parallel_chunks(products_per_job, (start, edit indexes) => {
    products = products_from(Class.identity(listed.discriminant), basis, start, indexes.size)
    listed.find_all(products, edit indexes)
  })

  reached
}

// Counts up in the exponents, as an odometer does. A digit that passes its generator's order goes
// back to 0 with no more work, since that power is the identity.
fn products_from(identity: Class, basis: [Generator], start: Int, count: Int) -> List<Class> {
  spec d = identity.exact_discriminant()
  proved require identity.exact() == theory.principal(d), are_cycles(basis, d)
  proved require 0 <= start, 0 < count, start + count <= size_of(basis)
  claim result.size == count
  claim every j in 0..count { result[j].exact() == product_at(basis, start + j, d) }

  var exponents = exponents_at(basis, start), product = identity, products = List<Class>()
  proof structure.digits_give_position(basis, start, d)
  for i, generator in reverse basis {
    invariant product.exact() == product_of(basis[i..], exponents[i..], d)
    invariant product.exact_discriminant() == d

    product = generator.class.power(exponents[i]).times(product)
  }

  for position in start..start + count {
    invariant is_reading(product, exponents, basis, d) and products.size == position - start
    invariant position == size_of(basis) or position_of(basis, exponents) == position
    invariant every j in 0..products.size { products[j].exact() == product_at(basis, start + j, d) }

    proof structure.position_gives_digits(basis, exponents)
    products.push(product)
    for i, generator in basis {
      invariant is_reading(product, exponents, basis, d)
      invariant position_of(basis, exponents) + size_of(basis[..i]) == position + 1

      spec next = if exponents[i] + 1 < generator.order { exponents[i] + 1 } else { 0 }
      proof structure.next_exponent(basis, exponents, i, next, d)
      proof structure.one_more_order(basis, i)
      product = product.times(generator.class)
      exponents[i] += 1
      if exponents[i] < generator.order { break }
      exponents[i] = 0
    }

    proof structure.position_gives_digits(basis, exponents)
  }

  products
}

// Returns where each index is in `reached`, or none if one of them isn't there.
fn inverse_permutation(reached: [u32]) -> List<u32>? {
  claim if result is some(positions) { undoes(positions, reached) }

  var positions = List.filled(reached.size, unreached)
  for position, index in reached {
    invariant positions.size == reached.size and every at in 0..reached.size {
      positions[at] == unreached or (positions[at] < position and reached[positions[at]] == at)
    }

    if index >= positions.size { return none }
    positions[index] = u32(position)
  }

  if positions.has(unreached) { none } else { positions }
}
