// Each command reads its operands, works out its answer and words it.
import ./input

pub fn transform(form_text: Str, change_text: Str) -> Text {
  transformed = input.form(form_text).after(input.change(change_text))
  "discriminant: {transformed.discriminant()}\ntransformed: {transformed}\n"
}
