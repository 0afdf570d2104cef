// How a reader takes each piece of a term.
part of sums

spec fn terms_in(text: [u8]) -> [Term] {
  if text.size > 0 and reader_after(text) is some(reader) { reader.terms() } else { [] }
}

// The text is empty or ends with a whole term, and has these.
spec fn has_terms(text: [u8], terms: [Term]) -> Bool {
  terms_in(text) == terms
    and (text.size == 0 or (reader_after(text) is some(reader) and reader.variable.size > 0))
}

proof fn read_byte(text: [u8], byte: u8) {
  claim if reader_after(text) is some(reader) { reader_after(text + [byte]) == reader.after(byte) }
}

proof fn read_sign(text: [u8], is_negative: Bool) {
  spec start = Reader { done: terms_in(text), is_negative }

  require has_terms(text, terms_in(text))

  claim if text.size == 0 {
    reader_after(if is_negative { text + ['-'] } else { text }) == start
  }

  claim if text.size > 0 {
    reader_after(text + [' ', if is_negative { '-' } else { '+' }, ' ']) == start
  }
}

proof fn read_number(text: [u8], reader: Reader, n: Int) {
  require reader_after(text) == reader, reader.number is none, reader.variable.size == 0, n >= 0
  decreases n
  claim reader_after(text + decimal(n)) == Reader { ..reader, number: n }

  digit = u8('0' + n % 10)
  if n < 10 {
    read_byte(text, digit)
    prove decimal(n) == [digit]
  } else {
    read_number(text, reader, n / 10)
  }
}

proof fn read_variable(text: [u8], reader: Reader, name: [u8]) {
  require reader_after(text) == reader,
    reader.variable.size == 0,
    name.size == 0 or is_variable(name)
  claim reader_after(text + name) == Reader { ..reader, variable: name }

  if name.last() is some(last) {
    start = name[..name.size - 1]
    read_variable(text, reader, start)
  }
}
