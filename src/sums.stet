// Writes a sum as it's done by hand, such as "-X + 3Y".
part proofs/sums

import big { Integer }
import ./notation { Reader, Term, is_sum, reader_after }

spec fn exact(terms: [(Integer, Str)]) -> [Term] {
  terms.map(term => Term { coefficient: term.0.value(), variable: term.1.bytes })
}

spec fn is_variable(name: [u8]) -> Bool {
  name.size > 0 and every byte in name { byte is 'A'..='Z' | 'a'..='z' }
}

pub fn text(terms: [(Integer, Str)]) -> Text {
  proved require every term in terms { is_variable(term.1.bytes) }
  proved require any term in terms { term.0.value() != 0 }
  claim is_sum(result.bytes, exact(terms))

  var sum = ""
  for i, (coefficient, variable) in terms {
    invariant has_terms(sum.bytes, exact(terms)[..i].filter(term => term.coefficient != 0))

    if not coefficient.is_zero() { add_term(edit sum, coefficient, variable) }
  }

  sum
}

fn add_term(edit sum: Text, coefficient: Integer, variable: Str) {
  spec term = Term { coefficient: coefficient.value(), variable: variable.bytes }
  proved require is_variable(variable.bytes), has_terms(sum.bytes, terms_in(sum.bytes))
  claim terms_in(sum.bytes) == terms_in((old sum).bytes) + [term]
  claim has_terms(sum.bytes, terms_in(sum.bytes))

  spec start = Reader { done: terms_in(sum.bytes), is_negative: coefficient.negative }
  proof read_sign(sum.bytes, coefficient.negative)
  if not sum.is_empty() {
    sum.add(if coefficient.negative { " - " } else { " + " })
  } else if coefficient.negative {
    sum.add("-")
  }

  proof read_number(sum.bytes, start, coefficient.magnitude.value())
  if coefficient.magnitude.to_u64() != 1 { sum.add(coefficient.magnitude.decimal()) }
  spec size = coefficient.magnitude.value()
  proof read_variable(
    sum.bytes,
    if size == 1 { start } else { Reader { ..start, number: size } },
    variable.bytes,
  )
  sum.add(variable)
}
