// Changes of variables that keep a form in its class.
import big { Integer }
import ./theory

// The change x = pX + qY, y = rX + sY.
pub type Change {
  pub readonly p: Integer,
  pub readonly q: Integer,
  pub readonly r: Integer,
  pub readonly s: Integer,
}
  claim theory.determinant(@exact()) == 1

pub spec fn Change.exact(self) -> theory.Matrix {
  theory.Matrix { p: @p.value(), q: @q.value(), r: @r.value(), s: @s.value() }
}

// Returns none unless the determinant is 1.
pub fn Change.of(take p: Integer, take q: Integer, take r: Integer, take s: Integer) -> Change? {
  spec given = theory.Matrix {
    p: (old p).value(),
    q: (old q).value(),
    r: (old r).value(),
    s: (old s).value(),
  }

  claim (result is not none) == (theory.determinant(given) == 1)
  claim if result is some(change) { change.exact() == given }

  if p.mul(s).sub(q.mul(r)).to_int() != 1 { return none }
  Change { p, q, r, s }
}

pub fn Change.identity() -> Change {
  claim result.exact() == theory.shift(0)

  (zero, one) = (Integer.from_int(0), Integer.from_int(1))
  Change { p: one, q: zero, r: zero, s: one }
}

// Follows this change with the one that replaces x with x + ky.
pub fn Change.shift(edit self, k: Integer) {
  claim @exact() == theory.product((old self).exact(), theory.shift(k.value()))

  @q = @q.add(@p.mul(k))
  @s = @s.add(@r.mul(k))
}

// Follows this change with the one that replaces x with -y, and y with x.
pub fn Change.turn(edit self) {
  claim @exact() == theory.product((old self).exact(), theory.turn())

  swap(edit @p, edit @q)
  swap(edit @r, edit @s)
  @q = @q.neg()
  @s = @s.neg()
}

// Returns the change that makes this one first, and then `next`.
pub fn Change.then(self, next: Change) -> Change {
  claim result.exact() == theory.product(@exact(), next.exact())

  proof theory.determinants_multiply(@exact(), next.exact())
  Change {
    p: @p.mul(next.p).add(@q.mul(next.r)),
    q: @p.mul(next.q).add(@q.mul(next.s)),
    r: @r.mul(next.p).add(@s.mul(next.r)),
    s: @r.mul(next.q).add(@s.mul(next.s)),
  }
}

pub fn Change.inverse(self) -> Change {
  claim result.exact() == theory.inverse(@exact())

  Change { p: @s, q: @q.neg(), r: @r.neg(), s: @p }
}
