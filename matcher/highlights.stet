// Turns the positions of letters into the bytes to highlight.

import text_search { Span }
import ./letters { Letter, letters_in, spans_in, spans_into }
import ./model { is_best_placement }

pub spec fn covers(span: Span, byte: Int) -> Bool { span.start <= byte < span.end }

// They're in order, and don't touch.
pub spec fn are_apart(spans: [Span]) -> Bool {
  (every span in spans { span.start <= span.end })
    and every j in 0..spans.size, i in 0..j { spans[i].end < spans[j].start }
}

// The highlights hold the characters of the text's letters at these positions, and nothing else.
pub spec fn light(highlights: [Span], text: Str, positions: [Size]) -> Bool {
  every byte: Int {
    (any span in highlights { covers(span, byte) })
      == any at in positions { spans_in(text).get(at) is some(span) and covers(span, byte) }
  }
}

spec data Choice { positions: List<Size> }

// The highlighted letters are the typed ones, in order, where they earn the most.
pub spec fn spell(highlights: [Span], text: Str, query: [Letter]) -> Bool {
  opaque

  are_apart(highlights) and any choice: Choice {
    is_best_placement(query, letters_in(text), choice.positions)
      and light(highlights, text, choice.positions)
  }
}

pub proof fn spell_by(highlights: [Span], text: Str, query: [Letter], positions: [Size]) {
  require are_apart(highlights),
    is_best_placement(query, letters_in(text), positions),
    light(highlights, text, positions)
  claim spell(highlights, text, query)
}

// It's kept between hits only to reuse its memory.
pub type Highlighter { characters: List<Span> }

pub fn Highlighter.new() -> Highlighter { Highlighter { characters: [] } }

// Returns the spans of the lit ones among the first `count` letters, with those that touch joined.
pub inline fn Highlighter.spans_where(
  edit self,
  text: Str,
  count: Size,
  is_lit: pure fn(Size) -> Bool,
) -> List<Span> {
  claim are_apart(result)
  claim every byte: Int {
    (any span in result { covers(span, byte) }) == any at in 0..min(count, letters_in(text).size) {
      is_lit(at) and covers(spans_in(text)[at], byte)
    }
  }

  spans_into(edit @characters, text, count)
  var spans = List<Span>()
  for position, character in @characters.first_items(count) {
    invariant spans.size == 0
      or (position > 0
        and spans[spans.size - 1].start <= @characters[position - 1].start
        and spans[spans.size - 1].end <= @characters[position - 1].end)
    invariant every byte: Int {
      (any span in spans { covers(span, byte) })
        == any at in 0..position { is_lit(at) and covers(@characters[at], byte) }
    }

    if is_lit(position) { add_span(edit spans, character) }
  }

  spans
}

inline fn add_span(edit spans: List<Span>, span: Span) {
  proved require are_apart(spans) and span.start <= span.end
  proved require if spans.last() is some(last) { last.start <= span.start and last.end <= span.end }
  claim are_apart(spans)
    and spans.last() is some(last)
    and last.start <= span.start
    and last.end == span.end
  claim every byte: Int {
    (any kept in spans { covers(kept, byte) })
      == (covers(span, byte) or any kept in old spans { covers(kept, byte) })
  }

  if spans.last() is some(last) and last.end >= span.start {
    spans[spans.size - 1].end = span.end
  } else {
    spans.push(span)
  }
}
