import ./letters { letters_of }

// Packs each text as the name of a place of its own, and returns their addresses too.
pub fn packed(texts: [Text]) -> (Spellings, List<Size>) {
  var packer = Packer()
  addresses = List.filled_by(texts.size, place => {
    address = packer.size()
    packer.push(letters_of(texts[place]), texts[place], Owner { place, exact_fit: :whole_name })
    address
  })

  (Spellings(packer), addresses)
}
