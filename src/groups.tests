import ./samples { discriminants }

fn is_product_of_generators(group: Group, member: Member) -> Bool {
  var product = group.census.class_at(0)
  for i, generator in group.generators {
    product = product.times(generator.class.power(member.exponents[i]))
  }

  product == member.class
}

test "each form has the exponents and the order that are given for it" {
  for discriminant in discriminants(2000) + [-3299, -11_199, -3_321_607] {
    group = Group.new(discriminant)
    for index in 0..group.census.size() {
      member = group.member_at(index)
      expect is_product_of_generators(group, member)

      var power = member.class
      for _ in 1..member.order {
        expect not power.is_identity()
        power = power.times(member.class)
      }

      expect power.is_identity()
    }
  }
}

test "a group that's walked in several jobs" {
  group = Group.new(-4 * 3 * 5 * 7 * 11 * 13 * 1_000_003)
  expect group.census.size() > 2 * products_per_job and group.generators.size == 6
  for index in 0..group.census.size() by 97 {
    expect is_product_of_generators(group, group.member_at(index))
  }
}

fn is_accepted(discriminant: Discriminant, proposed: [(Int, Int, Int)]) -> Bool {
  basis = proposed.map(((a, b, order)) => Generator { class: Class.of(a, b, discriminant), order })
  Group.checked(Census.new(discriminant), basis) is not none
}

test "only generators that account for every form are accepted" {
  expect is_accepted(-84, [(2, 2, 2), (3, 0, 2)])
  expect not is_accepted(-84, [(2, 2, 2)])             // too few
  expect not is_accepted(-84, [(2, 2, 2), (2, 2, 2)])  // not independent
  expect not is_accepted(-84, [(2, 2, 4)])             // The order is too high.
  expect not is_accepted(-56, [(2, 0, 2), (3, 2, 2)])  // All are reached, but an order is too low.
  expect not is_accepted(-32, [(2, 0, 2)])             // This form isn't primitive.
  expect is_accepted(-87, [(2, 1, 6)])
  expect not is_accepted(-87, [(4, 3, 3), (3, 3, 2)])  // These aren't the invariant factors.
}
