import random
import ./samples { discriminants, form_of, random_change, reduced_triples }

fn reduced_text(a: Int, b: Int, c: Int) -> Text { "{reduce(form_of(a, b, c)).form}" }

test reduced_text {
  13, 17, 6 => "(2, 1, 3)"
  2, -1, 3  => "(2, -1, 3)"
  2, -2, 3  => "(2, 2, 3)"
  2, -1, 2  => "(2, 1, 2)"
  1, -1, 1  => "(1, 1, 1)"
  5, 0, 1   => "(1, 0, 5)"
  6, 6, 2   => "(2, 2, 2)"
}

test "a reduced form is left alone, and comes back from any change of variables" (seed: u64) {
  var rng = random.new(seed)
  discriminant = rng.choice(discriminants(400)) else panic("there are discriminants")
  for (a, b, c) in reduced_triples(discriminant) {
    form = form_of(a, b, c)
    expect reduce(form).form == form and reduce(form).change == Change.identity()

    disguised = form.after(random_change(edit rng, rng.below(60)))
    reduction = reduce(disguised)
    expect reduction.form == form and disguised.after(reduction.change) == form
  }
}
