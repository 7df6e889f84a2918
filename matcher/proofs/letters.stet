// What reading by the table gives, and lemmas about that.

part of letters

spec fn is_covered(bytes: [u8], at: Size, previous: Previous) -> Bool {
  require bytes.size <= 1 << 48
  decreases max(bytes.size - at, 0)

  step = step_at(bytes, at, previous) else return at >= bytes.size
  is_covered(bytes, step.end, step.previous)
}

spec fn letters_of_step(step: Step) -> [Letter] {
  match step.content {
    :nothing => []
    :letter(letter) => [letter]
    :syllable(initial, ending) => [initial] + ending_keys[ending]
  }
}

spec fn table_letters(bytes: [u8], at: Size, previous: Previous) -> [Letter] {
  require bytes.size <= 1 << 48
  decreases max(bytes.size - at, 0)

  step = step_at(bytes, at, previous) else return []
  letters_of_step(step) + table_letters(bytes, step.end, step.previous)
}

spec fn table_spans(bytes: [u8], at: Size, previous: Previous) -> [Span] {
  require bytes.size <= 1 << 48
  decreases max(bytes.size - at, 0)

  step = step_at(bytes, at, previous) else return []
  letters_of_step(step).map(_ => Span { start: at, end: step.end })
    + table_spans(bytes, step.end, step.previous)
}

proof fn one_span_each(bytes: [u8], at: Size, previous: Previous) {
  require bytes.size <= 1 << 48
  claim table_spans(bytes, at, previous).size == table_letters(bytes, at, previous).size
  decreases max(bytes.size - at, 0)

  if step_at(bytes, at, previous) is some(step) { one_span_each(bytes, step.end, step.previous) }
}

proof fn ascii_is_covered(bytes: [u8], at: Size, previous: Previous) {
  require bytes.size <= 1 << 48, every byte in bytes { byte < 0x80 }
  claim is_covered(bytes, at, previous)
  decreases max(bytes.size - at, 0)

  if step_at(bytes, at, previous) is some(step) { ascii_is_covered(bytes, step.end, step.previous) }
}
