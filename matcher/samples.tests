// What the tests of several modules try them on.

import ./parts { Part, Summaries }
import ./spellings { Spellings }

// Packs each text as the name of a place of its own. A text with no letters is left out.
pub fn packed(texts: [Text]) -> (Spellings, Summaries) {
  var part = Part()
  for place, text in texts {
    part.begin_place(place)
    part.add(text, :whole_name)
  }

  part.finish()
}

// Every text of 1 to `most` letters, each of which is an a, a b, or an a that starts a word.
pub fn all_texts(most: Size) -> List<Text> {
  pieces: List<Text> = ["a", "b", " a"]
  var texts = copy pieces
  for _ in 1..most {
    texts = pieces + texts.flat_map(text => pieces.map(piece => piece + text))
  }

  texts
}
