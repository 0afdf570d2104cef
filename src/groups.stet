// A class group that's been checked to be complete. There's no other way to make a Group.
import ./census { Census }
import ./classes { Class, Discriminant }
import ./generators { Generator }

pub type Group {
  pub readonly census: Census,
  pub readonly generators: List<Generator>,
  // For each form of the census, its exponents in mixed radix, with the first as the lowest digit.
  positions: List<u32>,
}

// A class, as a product of powers of the generators.
pub data Member { class: Class, exponents: List<Int>, order: Int }

data NotInCensus {}

const products_per_job = 1 << 14
const unreached = u32.max_value()

pub fn Group.new(discriminant: Discriminant) -> Group {
  listed = Census.new(discriminant)
  proposed = generators.find(listed)
  Group.checked(listed, proposed) else panic("the generators don't account for every form")
}

// Multiplies out every product of the generators. Returns none unless those are the census's forms,
// once each, and the orders are the group's invariant factors.
fn Group.checked(take listed: Census, take proposed: List<Generator>) -> Group? {
  proved require generators.are_of(proposed, listed.discriminant)

  var count = 1
  for i, generator in proposed {
    if generator.order < 2 or not generator.class.power(generator.order).is_identity() {
      return none
    }

    if i > 0 and proposed[i - 1].order % generator.order != 0 { return none }
    count *= generator.order
  }

  if count != listed.size() { return none }
  reached = walk(listed, proposed) catch _ { return none }
  positions = try inverse_permutation(reached)
  Group { census: listed, generators: proposed, positions }
}

pub fn Group.member_at(self, index: Int) -> Member {
  exponents = exponents_at(@generators, @positions[index])
  var order = 1
  for i, generator in @generators {
    part_order = generator.order / generator.order.gcd(exponents[i])
    order *= part_order / part_order.gcd(order)
  }

  Member { class: @census.class_at(index), exponents, order }
}

fn exponents_at(basis: [Generator], position: Int) -> List<Int> {
  var exponents = List<Int>(), rest = position
  for generator in basis {
    exponents.push(rest % generator.order)
    rest /= generator.order
  }

  exponents
}

// Returns the index in the census of the product at each position.
fn walk(listed: Census, basis: [Generator]) -> List<u32> {
  proved require generators.are_of(basis, listed.discriminant)

  var reached = List.filled(listed.size(), unreached)
  reached.parallel_chunks(products_per_job, (start, edit indexes) => {
    products = products_from(listed.class_at(0), basis, start, indexes.size)
    if not listed.find_all(products, edit indexes) { fail NotInCensus {} }
  })

  reached
}

// Counts up in the exponents, as an odometer does. A digit that passes its generator's order goes
// back to 0 with no more work, since that power is the identity.
fn products_from(identity: Class, basis: [Generator], start: Int, count: Int) -> List<Class> {
  proved require generators.are_of(basis, identity.exact_discriminant())

  var exponents = exponents_at(basis, start), product = identity, products = List<Class>()
  for i, generator in basis { product = product.times(generator.class.power(exponents[i])) }

  for _ in 0..count {
    products.push(product)
    for i, generator in basis {
      product = product.times(generator.class)
      exponents[i] += 1
      if exponents[i] < generator.order { break }
      exponents[i] = 0
    }
  }

  products
}

// Returns where each index is in `reached`, or none if one of them isn't there.
fn inverse_permutation(reached: [u32]) -> List<u32>? {
  claim if result is some(positions) {
    positions.size == reached.size and every index in 0..reached.size {
      positions[index] < reached.size and reached[positions[index]] == index
    }
  }

  var positions = List.filled(reached.size, unreached)
  for position, index in reached { positions[index] = u32(position) }
  if positions.has(unreached) { none } else { positions }
}
