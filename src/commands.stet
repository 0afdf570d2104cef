// Each command reads its operands, works out its answer and words it.
part proofs/commands

import big { Integer }
import ./chains { Chain, Step, is_chain, product_after }
import ./composition
import ./equivalence
import ./exponents
import ./forms { Form }
import ./input { Factored }
import ./laws { is_class_of }
import ./limits { is_within_limits }
import ./notation { PrintedChange }
import ./points
import ./powers
import ./products
import ./reduction
import ./representation
import ./solving { ReducedPoints }
import ./survey { Solutions }
import ./takings { Taking }
import ./theory
import ./uniqueness
import ./vectors
import ./views { View }
import ./ways
import ./wording { Section, Subject, sections_of }

// The reply to a question whose answer may be no.
pub data Answer { is_yes: Bool, text: Text }

pub fn reduce(form_text: Str) -> Text {
  claim if succeeds {
    input.form(form_text) returns given and any change: PrintedChange {
      result.bytes
          == notation.labeled_form_lines("reduced", uniqueness.reduced(given.exact()))
            + change.lines()
        and change.turns(given.exact(), uniqueness.reduced(given.exact()))
    }
  }

  wording.reduce_text(reduction.reduce(input.form(form_text)))
}

pub fn transform(form_text: Str, change_text: Str) -> Text {
  claim if succeeds {
    input.form(form_text) returns given
      and input.change(change_text) returns change
      and result.bytes == notation.labeled_form_lines(
        "transformed",
        theory.substituted(given.exact(), change.exact()),
      )
  }

  wording.transform_text(input.form(form_text).after(input.change(change_text)))
}

pub fn equivalent(first_text: Str, second_text: Str) -> Answer {
  claim if succeeds {
    input.form(first_text) returns first
      and input.form(second_text) returns second
      and wording.is_verdict(result.text.bytes, result.is_yes, first.exact(), second.exact())
  }

  verdict = equivalence.decide(input.form(first_text), input.form(second_text))
  Answer { is_yes: verdict is :equivalent(_), text: wording.equivalent_text(verdict) }
}

// Multiplies from left to right, and reduces after each step.
pub fn compose(first_text: Str, other_texts: [Text]) -> Text {
  claim if succeeds {
    input.primitive_form(first_text) returns first and any chain: Chain {
      is_chain(chain.steps, first.exact(), other_texts)
        and result.bytes == wording.compose_lines(first.exact(), chain.steps)
    }
  }

  var so_far = input.primitive_form(first_text)
  var text = wording.discriminant_text(so_far.discriminant())
  spec start = so_far.exact()
  spec var steps: [Step] = []
  for i, other_text in other_texts {
    invariant is_chain(steps, start, other_texts[..i])
      and so_far.exact() == product_after(start, steps)
    invariant text.bytes == wording.steps_lines(start, steps)

    factor = input.primitive_form(other_text)
    (product, lines) = compose_step(so_far, factor)
    spec steps =
      steps + [Step { factor: factor.exact(), product: product.exact(), lines: lines.bytes }]
    text.add(lines)
    so_far = product
  }

  prove is_chain(Chain { steps }.steps, start, other_texts)
  text + wording.product_text(so_far)
}

// Returns the product, and the identity that shows it to be right.
fn compose_step(first: Form, second: Form) -> (Form, Text) {
  spec f = first.exact()
  spec g = second.exact()
  proved require theory.is_primitive(f), theory.is_primitive(g)
  claim succeeds == (theory.discriminant(f) == theory.discriminant(g))
  claim if succeeds {
    result.0.exact() == products.times(f, g) and theory.is_primitive(result.0.exact())
  }

  claim if succeeds { chains.is_step(result.1.bytes, f, g) }

  product = composition.compose(first, second) else fail input.Refusal.mixed_discriminants
  proof products.product_is_a_class(f, g)
  lines = wording.step_text(first, second, product)
  (product.form, lines)
}

pub fn power(form_text: Str, exponent_text: Str) -> Text {
  claim if succeeds {
    input.primitive_form(form_text) returns base
      and input.exponent(exponent_text) returns n
      and result.bytes
        == notation.labeled_form_lines("power", exponents.raised(base.exact(), n.value()))
  }

  wording.power_text(powers.power(input.primitive_form(form_text), input.exponent(exponent_text)))
}

pub fn prime(discriminant_text: Str, prime_text: Str) -> Answer {
  claim if succeeds {
    input.discriminant(discriminant_text) returns d
      and input.prime(prime_text) returns p
      and result.is_yes == (representation.represent(d, p) is :represented(_))
      and result.text.bytes
        == wording.prime_lines(representation.represent(d, p), d.value(), p.value())
  }

  discriminant = input.discriminant(discriminant_text)
  p = input.prime(prime_text)
  outcome = representation.represent(discriminant, p)
  Answer { is_yes: outcome is :represented(_), text: wording.prime_text(outcome, discriminant, p) }
}

// The answer counts and lists those of `found` that the view asks for, and is a yes if there's any.
spec fn gives_solutions(
  answer: Answer,
  subject: Subject,
  found: [Section],
  n: Factored,
  view: View,
) -> Bool {
  counted = found.map(section => Section { ..section, points: view.counted(section.points) })
  answer.is_yes == counted.any(section => section.points.size > 0)
    and answer.text.bytes == wording.solve_lines(subject, counted, n, view)
}

// A form that doesn't represent N gets no section.
spec fn sections_for(form: Form, found: ReducedPoints) -> [Section] {
  if found.exact().size > 0 { [Section { form: form.exact(), points: found.exact() }] } else { [] }
}

pub fn solve(operand: Str, n_text: Str, view: View) -> Answer {
  claim if succeeds and operand.has(',') {
    input.form(operand) returns form
      and input.factored(n_text) returns n
      and gives_solutions(
        result,
        :form(form),
        sections_for(form, solving.solve(form, n.value, n.primes)),
        n,
        view,
      )
  }

  claim if succeeds and not operand.has(',') {
    input.discriminant(operand) returns d
      and input.factored(n_text) returns n
      and survey.solve(d, n.value, n.primes, limits.for_discriminant(d).solutions) is some(found)
      and gives_solutions(result, :discriminant(d), sections_of(found), n, view)
  }

  if operand.has(',') {
    solve_form(input.form(operand), input.factored(n_text), view)
  } else {
    solve_discriminant(input.discriminant(operand), input.factored(n_text), view)
  }
}

fn solve_form(form: Form, n: Factored, view: View) -> Answer {
  claim if succeeds {
    gives_solutions(
      result,
      :form(form),
      sections_for(form, solving.solve(form, n.value, n.primes)),
      n,
      view,
    )
  }

  // A no never hides a solution of the kind that was asked for, and a yes always has one.
  claim if succeeds and ways.are_primes(n.primes) {
    result.is_yes == any v: theory.Vector {
      theory.solves(form.exact(), n.value.value(), v) and view.wants(v)
    }
  }

  // It's refused just if it's past a limit, and a summary's length isn't held against it.
  claim succeeds == is_within_limits(
    solving.solve(form, n.value, n.primes).exact().size,
    if view.with_points { limits.digits_of_form(form.exact()) } else { 1 },
  )

  found = solving.solve(form, n.value, n.primes)
  limits.check_form(form, found.count(), is_listed: view.with_points)
  if found.count() == 0 { return solve_answer(:form(form), [], n, view) }

  spec all = found.exact()
  solutions = Solutions { form, points: found.shown(view) }
  proof wording.only_what_is_shown_matters(
    form.exact(),
    vectors.of(solutions.points),
    view.counted(all),
    n.value.value(),
    view,
  )
  proof if ways.are_primes(n.primes) {
    list_counts_what_exists(all, form.exact(), n.value.value(), view)
  }

  solve_answer(:form(form), [solutions], n, view)
}

fn solve_discriminant(discriminant: Integer, n: Factored, view: View) -> Answer {
  claim if succeeds {
    survey.solve(discriminant, n.value, n.primes, limits.for_discriminant(discriminant).solutions)
        is some(list)
      and gives_solutions(result, :discriminant(discriminant), sections_of(list), n, view)
      and is_within_limits(
        list.sum(solutions => solutions.points.size),
        limits.digits_of(discriminant.value()),
      )
  }

  // The same goes for the reduced primitive forms of a discriminant, taken together.
  claim if succeeds and ways.are_primes(n.primes) {
    result.is_yes == any t: Taking {
      is_class_of(t.form, discriminant.value())
        and t.value() == n.value.value()
        and view.wants(t.point())
    }
  }

  limit = limits.for_discriminant(discriminant)
  var found = survey.solve(discriminant, n.value, n.primes, limit.solutions) else fail limit.refusal
  proof if ways.are_primes(n.primes) {
    classes_count_what_exists(found, discriminant.value(), n.value.value(), view)
  }

  for edit solutions in found { view.keep_counted(edit solutions.points) }

  solve_answer(:discriminant(discriminant), found, n, view)
}

fn solve_answer(subject: Subject, counted: [Solutions], n: Factored, view: View) -> Answer {
  claim result.is_yes == sections_of(counted).any(section => section.points.size > 0)
  claim result.text.bytes == wording.solve_lines(subject, sections_of(counted), n, view)

  Answer {
    is_yes: counted.any(solutions => not solutions.points.is_empty()),
    text: wording.solve_text(subject, counted, n, view),
  }
}
