// Decides whether one form is another after a change of variables.
import ./changes { Change }
import ./forms { Form }
import ./reduction { reduce }
import ./theory
import ./uniqueness

pub type Verdict =
  | equivalent(Change)  // It turns the first form into the second.
  | different(first_reduced: Form, second_reduced: Form)

pub fn decide(first: Form, second: Form) -> Verdict {
  claim if result is :equivalent(change) {
    theory.substituted(first.exact(), change.exact()) == second.exact()
  }

  claim if result is :different(_, _) {
    every m: theory.Matrix {
      if theory.determinant(m) == 1 { theory.substituted(first.exact(), m) != second.exact() }
    }
  }

  // The forms that are given as the reason are the reduced forms of these two, in that order.
  claim if result is :different(one, other) {
    one.exact() == uniqueness.reduced(first.exact())
      and other.exact() == uniqueness.reduced(second.exact())
      and one.exact() != other.exact()
      and one.exact_discriminant() == first.exact_discriminant()
      and other.exact_discriminant() == second.exact_discriminant()
  }

  (one, other) = (reduce(first), reduce(second))
  if not one.form.has_same_coefficients(other.form) {
    prove every m: theory.Matrix {
      if theory.determinant(m) == 1 { theory.substituted(first.exact(), m) != second.exact() }
    } by {
      uniqueness.change_keeps_class(first.exact(), m)
    }

    return :different(one.form, other.form)
  }

  back = other.change.inverse()
  proof theory.inverse_undoes(second.exact(), other.change.exact())
  proof theory.substitutions_chain(first.exact(), one.change.exact(), back.exact())
  :equivalent(one.change.then(back))
}

// Two equivalent forms reduce to the very same coefficients.
pub proof fn equivalent_forms_reduce_alike(first: Form, second: Form, m: theory.Matrix) {
  require theory.determinant(m) == 1, theory.substituted(first.exact(), m) == second.exact()
  claim reduce(first).form.exact() == reduce(second).form.exact()

  uniqueness.change_keeps_class(first.exact(), m)
}
