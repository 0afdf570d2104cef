import ./samples { discriminants, form_of, integer, reduced_triples }

fn has_point(line: Change, x: Int, y: Int, p: Int) -> Bool {
  divides_exactly(integer(p), line.s.mul_int(x).sub(line.q.mul_int(y)))
}

test "each zero of a form, apart from the origin, is on just one of its zero lines" {
  p = each(2, 3, 5, 7)
  for discriminant in discriminants(200) {
    modulus = Modulus.new(integer(p), integer(discriminant))
    for (a, b, c) in reduced_triples(discriminant) {
      if a.gcd(b).gcd(c) % p == 0 { continue }
      found = modulus.zero_lines(form_of(a, b, c))
      for at in 1..p * p {
        (x, y) = (at / p, at % p)
        is_zero = (a * x * x + b * x * y + c * y * y) % p == 0
        expect found.count(line => has_point(line, x, y, p)) == Int(is_zero)
      }
    }
  }
}
