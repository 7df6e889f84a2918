import sim
import ./letters { letters_of }

fn packed(texts: [Text]) -> Spellings {
  var spellings = Spellings()
  for text in texts { spellings.push(letters_of(text)) }
  spellings
}

test "masks stop at the end of their spelling" {
  spellings = packed(["San Ana", "Aaa Aaa"])
  expect spellings.count() == 2
  expect spellings.get(0).positions_of(u32(Int('a')), 0) == 0b101010
  expect spellings.get(0).word_starts(0) == 0b001001
}

test "letters with the same low bits are told apart" {
  spellings = packed(["a\u{4e61}\u{24e61}"])
  expect spellings.get(0).positions_of(u32(Int('a')), 0) == 0b001
  expect spellings.get(0).positions_of(u32(Int('\u{4e61}')), 0) == 0b010
  expect spellings.get(0).positions_of(u32(Int('\u{24e61}')), 0) == 0b100
  expect spellings.get(0).positions_of(u32(Int('\u{0}')), 0) == 0
}

test "masks agree with the letters, across blocks" (size: u8) {
  var text = ""
  for _ in 0..size { text.add(["a", "b", " a", "я", " 東"][Sim.below(5)]) }
  letters = letters_of(text)
  spellings = packed(["ab", text, "a я"])
  spelling = spellings.get(1)
  expect spelling.size == letters.size

  for from in 0..spelling.size by block_size {
    for k in 0..block_size {
      letter = letters.get(from + k)
      expect Int((spelling.word_starts(from) >> k) & 1) == Int(letter?.starts_word() == true)
      for wanted in "abя東".chars {
        expect Int((spelling.positions_of(u32(Int(wanted)), from) >> k) & 1)
          == Int(letter?.code_point() == u32(Int(wanted)))
      }
    }
  }
}
