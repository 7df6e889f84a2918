import ./spellings { Spellings }

// Packs each text as the name of a place of its own.
pub fn summarized(texts: [Text]) -> (Spellings, List<Summary>) {
  var part = Part()
  for place, text in texts {
    part.begin_place(place)
    part.add(text, :whole_name)
  }

  (Spellings([part.packer]), part.summaries)
}
