import sim
import ./letters { letters_of }
import ./samples { packed }

fn tag(text: Str) -> u8 { tag_of(letters_of(text)[0]) }

test "masks have a bit for each position" {
  (spellings, summaries) = packed(["San Ana", "Aaa Aaa"])
  tags = spellings.tags(summaries.addresses[0])
  expect (tags.positions_of(tag("a")) & 0b111111) == 0b101010
  expect (tags.word_starts() & 0b111111) == 0b001001
}

test "each of ASCII's letters and digits has a tag that no other letter has" {
  own = letters_of("abcdefghijklmnopqrstuvwxyz0123456789")
  expect own.all(letter => has_own_tag(letter))
  expect Set.of(own.map(letter => tag_of(letter))).size == own.size
  expect not letters_of("я\u{4e61}\u{24e61}").any(letter => has_own_tag(letter))
}

test "a record gives back its text and its owner" (text: Text, owner: Owner) {
  var packer = Packer()
  packer.push(letters_of(text), text, owner)
  spellings = Spellings(packer)
  expect spellings.text(0) == text and spellings.owner(0) == owner
}

test "masks agree with the letters, as far as they reach" (size: u8) {
  var text = ""
  for _ in 0..size { text.add(["a", "b", " a", "я", " 東"][Sim.below(5)]) }
  folded = letters_of(text)

  // The text may be empty, which `packed` would leave out.
  var packer = Packer()
  owner = Owner { place: 0, exact_fit: :whole_name }
  packer.push(letters_of("ab"), "ab", owner)
  address = packer.size()
  packer.push(folded, text, owner)
  packer.push(letters_of("a я"), "a я", owner)
  spellings = Spellings(packer)
  tags = spellings.tags(address)
  expect tags.size == min(folded.size, mask_size)

  for k in 0..tags.size {
    letter = folded.get(k)
    expect Int((tags.word_starts() >> k) & 1) == Int(letter?.starts_word() == true)
    for wanted in letters_of("abя東") {
      expect Int((tags.positions_of(tag_of(wanted)) >> k) & 1)
        == Int(letter?.code_point() == wanted.code_point())
    }
  }
}
