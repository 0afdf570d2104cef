import ./samples { discriminants, primitive_triples }

fn agrees_with_search(discriminant: Discriminant) -> Bool {
  census = Census.new(discriminant)
  expected = primitive_triples(discriminant).sorted_by(((a, b, _)) => (a, b.abs(), -b))
  listed = List.filled_by(census.size(), i => census.class_at(i))
  listed.map(class => (class.a, class.b, class.c)) == expected
    and every i, class in listed { census.find(class) == i }
}

test "it lists just the forms that trying every a and b finds" {
  for discriminant in discriminants(5000) { expect agrees_with_search(discriminant) }
}

test "discriminants with large square factors" (small: u8, conductor: u8) {
  for discriminant in discriminants(Int(small)).last_items(1) {
    expect agrees_with_search(discriminant * (Int(conductor) / 2 + 1).pow(2))
  }
}

test "discriminants that are high powers of a prime" {
  expect agrees_with_search(each(-1 << 20, -1 << 21, -(3.pow(13)), -3 * 5.pow(8), -(7.pow(7))))
}

test "a form that isn't primitive, or has another discriminant, isn't found" {
  expect Census.new(-23).find(Class.of(2, 1, -31)) is none
  expect Census.new(-12).find(Class.of(2, 2, -12)) is none
}

test "the discriminants of class number 1 are the thirteen known ones" {
  expect discriminants(1000).filter(d => Census.new(d).size() == 1)
    == [-3, -4, -7, -8, -11, -12, -16, -19, -27, -28, -43, -67, -163]
}
