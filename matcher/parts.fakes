// Packs each text as the name of a place of its own.
pub fn summarized(texts: [Text]) -> (Spellings, Summaries) {
  var part = Part()
  for place, text in texts {
    part.begin_place(place)
    part.add(text, :whole_name)
  }

  part.finish()
}
