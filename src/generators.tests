import ./classes { Discriminant }
import ./samples { discriminants }

fn orders(discriminant: Discriminant) -> List<Int> {
  find(Census.new(discriminant)).map(generator => generator.order)
}

// Well-known cases. -3299 is the first with 3-rank 2, and -3321607 with 3-rank 3.
test orders {
  -3         => []
  -23        => [3]
  -56        => [4]
  -84        => [2, 2]
  -3299      => [9, 3]
  -4027      => [3, 3]
  -5460      => [2, 2, 2, 2]
  -11_199    => [20, 5]
  -12_451    => [5, 5]
  -63_499    => [7, 7]
  -3_321_607 => [63, 3, 3]
}

fn plain_order(class: Class) -> Int {
  var power = class, order = 1
  while not power.is_identity() {
    power = power.times(class)
    order += 1
  }

  order
}

// An abelian group is determined by how many solutions x^n = 1 has for each n.
test "the cyclic factors account for the order of every class" {
  for discriminant in discriminants(4000) {
    census = Census.new(discriminant)
    factors = orders(discriminant)
    class_orders = List.filled_by(census.size(), i => plain_order(census.class_at(i)))
    for n in 1..=census.size() {
      var solutions = 1
      for factor in factors { solutions *= factor.gcd(n) }
      expect class_orders.count(order => n % order == 0) == solutions
    }
  }
}

test "the first generator is the first listed form of the largest order" {
  for discriminant in discriminants(4000) {
    census = Census.new(discriminant)
    lead = find(census).first() else continue
    class_orders = List.filled_by(census.size(), i => plain_order(census.class_at(i)))
    expect class_orders.max() == lead.order
    expect class_orders.find(lead.order) == census.find(lead.class)
  }
}
