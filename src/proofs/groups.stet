// Why a walk that reaches every form reaches each just once.
part of groups

// The form at each of these indexes, where there's one, is the product at its position.
spec fn are_products(listed: Census, basis: [Generator], reached: [u32]) -> Bool {
  every n in 0..reached.size {
    if reached[n] < listed.size() {
      listed.form_at(reached[n]) == product_at(basis, n, listed.discriminant)
    }
  }
}

spec fn undoes(positions: [u32], reached: [u32]) -> Bool {
  positions.size == reached.size and every index in 0..reached.size {
    positions[index] < reached.size and reached[positions[index]] == index
  }
}

// There are as many positions as forms, so no position is spare.
proof fn no_position_is_spare(positions: [u32], reached: [u32]) {
  require undoes(positions, reached)
  claim every n in 0..reached.size { reached[n] < reached.size and positions[reached[n]] == n }

  pigeonhole_in_range(positions, n => Int(n), 0, reached.size)
}

proof fn products_differ(listed: Census, basis: [Generator], positions: [u32], reached: [u32]) {
  require undoes(positions, reached), reached.size == listed.size(), reached.size == size_of(basis)
  require are_products(listed, basis, reached)
  claim are_independent(basis, listed.discriminant)

  no_position_is_spare(positions, reached)
  prove every one: Exponents {
    every other: Exponents {
      not are_confused(basis, one.values, other.values, listed.discriminant)
    }
  } by {
    (m, n) = (position_of(basis, one.values), position_of(basis, other.values))
    structure.position_gives_digits(basis, one.values)
    structure.position_gives_digits(basis, other.values)
    listed.lists_once(reached[m], reached[n])
  }
}

proof fn no_class_is_missed(listed: Census, basis: [Generator], positions: [u32]) {
  require are_cycles(basis, listed.discriminant), gives_each_form(positions, listed, basis)
  claim are_complete(basis, listed.discriminant)

  prove every f: Quadratic {
    if is_class_of(f, listed.discriminant) { is_reached(f, basis, listed.discriminant) }
  } by {
    position = positions[listed.place_of(f)]
    structure.digits_give_position(basis, position, listed.discriminant)
  }
}

// The odometer has these exponents, and `product` is theirs.
spec fn is_reading(product: Class, exponents: [Int], basis: [Generator], d: Int) -> Bool {
  are_exponents(exponents, basis)
    and product.exact_discriminant() == d
    and product.exact() == product_of(basis, exponents, d)
}
