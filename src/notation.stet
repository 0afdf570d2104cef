// What a printed answer says to the person who reads it. None of this runs.
import ./gauss
import ./theory { Matrix, Quadratic }

pub spec data Term { coefficient: Int, variable: List<u8> }

// The terms that have been read, and as much as there's been of the next.
pub spec data Reader {
  done: List<Term> = [],
  is_negative: Bool = false,
  number: Int? = none,
  variable: List<u8> = [],
}

pub spec fn Reader.terms(self) -> [Term] {
  size = @number else 1
  @done + [Term { coefficient: if @is_negative { -size } else { size }, variable: @variable }]
}

// Returns none if the byte can't come next.
pub spec fn Reader.after(self, byte: u8) -> Reader? {
  is_new = @number is none and @variable.size == 0
  match byte {
    ' ' if is_new or @variable.size > 0 => self
    '+' | '-' if @variable.size > 0 => Reader { done: @terms(), is_negative: byte == '-' }
    '-' if self == Reader {} => Reader { is_negative: true }
    '0'..='9' if @variable.size == 0 => Reader {
      ..self,
      number: 10 * (@number else 0) + (byte - '0'),
    }
    'A'..='Z' | 'a'..='z' => Reader { ..self, variable: @variable + [byte] }
    else => none
  }
}

pub spec fn reader_after(text: [u8]) -> Reader? {
  opaque
  last = text.last() else return Reader {}
  (try reader_after(text[..text.size - 1])).after(last)
}

// The text is a sum such as "-X + 3Y", and has these terms, apart from any that are 0.
pub spec fn is_sum(text: [u8], terms: [Term]) -> Bool {
  opaque
  reader_after(text) is some(reader)
    and reader.variable.size > 0
    and reader.terms() == terms.filter(term => term.coefficient != 0)
}

pub spec fn form_text(f: Quadratic) -> [u8] {
  "(".bytes
    + signed_decimal(f.a)
    + ", ".bytes
    + signed_decimal(f.b)
    + ", ".bytes
    + signed_decimal(f.c)
    + ")".bytes
}

// The line for a form's discriminant, and then the form with its label.
pub spec fn labeled_form_lines(label: [u8], f: Quadratic) -> [u8] {
  "discriminant: ".bytes
    + signed_decimal(theory.discriminant(f))
    + "\n".bytes
    + label
    + ": ".bytes
    + form_text(f)
    + "\n".bytes
}

// A change of variables, and the sums that are printed for x and y.
pub spec data PrintedChange { matrix: Matrix, x: List<u8>, y: List<u8> }

pub spec fn PrintedChange.lines(self) -> [u8] {
  "change of variables:\n  x = ".bytes + @x + "\n  y = ".bytes + @y + "\n".bytes
}

// Someone who reads the sums finds a change of determinant 1 that turns `from` into `to`.
pub spec fn PrintedChange.turns(self, from: Quadratic, to: Quadratic) -> Bool {
  @is_faithful() and theory.determinant(@matrix) == 1 and theory.substituted(from, @matrix) == to
}

pub spec fn PrintedChange.is_faithful(self) -> Bool {
  is_sum(@x, [
    Term { coefficient: @matrix.p, variable: ['X'] },
    Term { coefficient: @matrix.q, variable: ['Y'] },
  ])
    and is_sum(@y, [
      Term { coefficient: @matrix.r, variable: ['X'] },
      Term { coefficient: @matrix.s, variable: ['Y'] },
    ])
}

pub spec fn is_bilinear(text: [u8], e: gauss.Bilinear) -> Bool {
  is_sum(text, [
    Term { coefficient: e.xz, variable: ['x', 'z'] },
    Term { coefficient: e.xw, variable: ['x', 'w'] },
    Term { coefficient: e.yz, variable: ['y', 'z'] },
    Term { coefficient: e.yw, variable: ['y', 'w'] },
  ])
}

// A product's substitution, and the sums that are printed for X and Y.
pub spec data PrintedProduct { substitution: gauss.Substitution, x: List<u8>, y: List<u8> }

pub spec fn PrintedProduct.lines(self, f: Quadratic, g: Quadratic, h: Quadratic) -> [u8] {
  form_text(f)
    + " at (x, y) * ".bytes
    + form_text(g)
    + " at (z, w) = ".bytes
    + form_text(h)
    + " at (X, Y)\n  X = ".bytes
    + @x
    + "\n  Y = ".bytes
    + @y
    + "\n".bytes
}

// Someone who reads the sums finds that `h` meets Gauss's definition of the product.
pub spec fn PrintedProduct.multiplies(self, f: Quadratic, g: Quadratic, h: Quadratic) -> Bool {
  is_bilinear(@x, @substitution.x)
    and is_bilinear(@y, @substitution.y)
    and gauss.is_product(f, g, h, @substitution)
}
