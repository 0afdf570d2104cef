// Finds the standard representative of a form's class.
import ./changes { Change }
import ./forms { Form }
import ./theory
import ./uniqueness

// A reduced form, and the change that led to it.
pub data Reduction { form: Form, change: Change }

pub fn reduce(start: Form) -> Reduction {
  claim theory.is_reduced(result.form.exact())
  claim result.form.exact() == theory.substituted(start.exact(), result.change.exact())
  claim result.form.exact_discriminant() == start.exact_discriminant()
  claim result.form.exact() == uniqueness.reduced(start.exact())
  claim terminates

  var form = start, change = Change.identity()
  loop {
    invariant form.exact() == theory.substituted(start.exact(), change.exact())
    decreases form.a.value()

    k = form.center()
    proof theory.substitutions_chain(start.exact(), change.exact(), theory.shift(k.value()))
    change.shift(k)

    order = form.a.compare(form.c)
    if order > 0 or (order == 0 and form.b.negative) {
      proof theory.substitutions_chain(start.exact(), change.exact(), theory.turn())
      form.turn()
      change.turn()
    }

    // A turn between equal ends leaves the form reduced. Any other has made `a` smaller.
    if order <= 0 { break }
  }

  proof theory.substitution_keeps_discriminant(start.exact(), change.exact())
  proof uniqueness.any_reduction_will_do(start.exact(), change.exact())
  Reduction { form, change }
}
