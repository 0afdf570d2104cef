// The answer to `group`. There can be millions of lines, so they're handed over a part at a time.
part of wording

const lines_per_job = 1 << 12
const jobs_per_batch = 64

pub fn write_group<E>(group: Group, with_forms: Bool, add: fn([u8]) fails E) {
  size = group.census.size()
  factors = group.generators.map(generator => "C{generator.order}")
  add("discriminant: {group.census.discriminant}\nclass number: {size}\n")
  add("structure: {if factors.is_empty() { "trivial" } else { factors.join(" x ") }}\n")
  for i, generator in group.generators {
    add("generator g{i + 1}: {generator.class}, order {generator.order}\n")
  }

  if with_forms {
    add("forms:\n")
    for batch_start in 0..size by lines_per_job * jobs_per_batch {
      parts = parallel.filled_by(
        jobs_per_batch,
        job => members_text(group, batch_start + job * lines_per_job),
      )
      for part in parts { add(part) }
    }
  }

  add("complete: every reduced primitive form is exactly one product of the generators\n")
}

fn members_text(group: Group, start: Int) -> Text {
  var text = ""
  for index in start..min(start + lines_per_job, group.census.size()) {
    add_member(edit text, group.member_at(index))
  }

  text
}

fn add_member(edit text: Text, member: Member) {
  text.add("  {member.class} =")
  if member.class.is_identity() { text.add(" 1") }
  for i, exponent in member.exponents {
    if exponent > 0 { text.add(" g{i + 1}") }
    if exponent > 1 { text.add("^{exponent}") }
  }

  text.add(", order {member.order}\n")
}
