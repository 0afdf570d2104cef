// Words the answer to every command. The longer answers each have a part, named for the command.
//
// A function that ends in `_text` makes what's printed. A spec function that ends in `_line` or
// `_lines` says what that has to be, and is kept apart so that one slip can't change both.
part wording/compose, wording/group, wording/prime, wording/solve

import big { Integer }
import parallel
import ./chains { Step }
import ./changes { Change }
import ./composition
import ./equivalence { Verdict }
import ./forms { Form }
import ./gauss
import ./groups { Group, Member }
import ./input { Factored }
import ./notation { PrintedChange }
import ./points { Point }
import ./primes
import ./products
import ./reduction { Reduction }
import ./representation { Outcome, Representation }
import ./sums
import ./survey { Solutions }
import ./theory { Quadratic, Vector }
import ./uniqueness
import ./vectors
import ./views { View }

pub fn reduce_text(reduced: Reduction) -> Text {
  labeled_form_text("reduced", reduced.form) + change_text(reduced.change)
}

pub fn transform_text(transformed: Form) -> Text { labeled_form_text("transformed", transformed) }

pub fn power_text(power: Form) -> Text { labeled_form_text("power", power) }

// A yes comes with a change between the forms. A no gives what differs between them.
pub spec fn is_verdict(text: [u8], is_yes: Bool, f: Quadratic, g: Quadratic) -> Bool {
  if is_yes {
    return any change: PrintedChange {
      text == "equivalent\n".bytes + change.lines() and change.turns(f, g)
    }
  }

  (one, other) = (uniqueness.reduced(f), uniqueness.reduced(g))
  (d, e) = (theory.discriminant(f), theory.discriminant(g))
  reason = if d != e {
    "their discriminants are ".bytes + signed_decimal(d) + " and ".bytes + signed_decimal(e)
  } else {
    "they reduce to ".bytes + notation.form_text(one) + " and ".bytes + notation.form_text(other)
  }

  one != other and text == "not equivalent: ".bytes + reason + "\n".bytes
}

pub fn equivalent_text(verdict: Verdict) -> Text {
  match verdict {
    :equivalent(change) => "equivalent\n" + change_text(change)
    :different(first, second) => {
      reason = if first.discriminant().compare(second.discriminant()) != 0 {
        "their discriminants are {first.discriminant()} and {second.discriminant()}"
      } else {
        "they reduce to {first} and {second}"
      }

      "not equivalent: {reason}\n"
    }
  }
}

spec fn discriminant_line(d: Int) -> [u8] {
  "discriminant: ".bytes + signed_decimal(d) + "\n".bytes
}

pub fn discriminant_text(d: Integer) -> Text { "discriminant: {d}\n" }

// It's empty for a prime below 2^64.
spec fn notice_line(name: [u8], p: Int) -> [u8] {
  if big.bit_size(max(p, -p)) <= 64 { return [] }
  "assuming that ".bytes + name + " is prime: it passes the Baillie-PSW test\n".bytes
}

// Says what an answer assumes of `p`, if that's only a probable prime.
fn notice_text(name: Str, p: Integer) -> Text {
  claim result.bytes == notice_line(name.bytes, p.value())

  if not primes.is_only_probable(p) { return "" }
  "assuming that {name} is prime: it passes the Baillie-PSW test\n"
}

fn labeled_form_text(label: Str, form: Form) -> Text {
  claim result.bytes == notation.labeled_form_lines(label.bytes, form.exact())

  discriminant_text(form.discriminant()) + "{label}: {form}\n"
}

fn change_text(change: Change) -> Text {
  claim any printed: PrintedChange {
    result.bytes == printed.lines() and printed.matrix == change.exact() and printed.is_faithful()
  }

  x = sums.text([(change.p, "X"), (change.q, "Y")])
  y = sums.text([(change.r, "X"), (change.s, "Y")])
  prove PrintedChange { matrix: change.exact(), x: x.bytes, y: y.bytes }.is_faithful()
  "change of variables:\n  x = {x}\n  y = {y}\n"
}
