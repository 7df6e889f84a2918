// A record's bytes, and the lemmas that it reads back.

part of spellings

spec fn tag_byte(letter: Letter) -> u8 {
  tag_of(letter) | if letter.starts_word() { word_start_bit } else { 0 }
}

spec fn Record.tag_size(self) -> Int { min(@letters.size, mask_size) }

// What follows a record's tags.
spec fn tail_of(owner: Owner, text: Str) -> [u8] {
  [u8(Int(owner.exact_fit))]
    + leb128.encoding(owner.place)
    + leb128.encoding(text.size)
    + text.bytes
}

spec fn holds(bytes: [u8], record: Record) -> Bool {
  tail_start = record.address + 1 + record.tag_size()
  tail_end = tail_start + tail_of(record.owner, record.text).size
  tail_end <= bytes.size
    and bytes[record.address] == record.tag_size()
    and (every k in 0..record.tag_size() {
      bytes[record.address + 1 + k] == tag_byte(record.letters[k])
    })
    and bytes[tail_start..tail_end] == tail_of(record.owner, record.text)
}

spec fn has_number(bytes: [u8], at: Int, number: Size) -> Bool {
  0 <= at <= bytes.size
    and leb128.first(bytes[at..]) == u64(number)
    and leb128.end(bytes[at..], 0) == leb128.encoding(number).size > 0
}

proof fn reads_back(spellings: Spellings, address: Int) {
  require spellings.has(address)

  spec record = spellings.at(address)
  spec bytes = spellings.bytes
  spec place_at = address + 2 + record.tag_size()
  spec size_at = place_at + leb128.encoding(record.owner.place).size
  spec text_at = size_at + leb128.encoding(record.text.size).size
  claim record.letters == letters_in(record.text) and text_at + record.text.size <= bytes.size
  claim bytes[address] == record.tag_size() and bytes[place_at - 1] == Int(record.owner.exact_fit)
  claim has_number(bytes, place_at, record.owner.place)
    and has_number(bytes, size_at, record.text.size)
  claim bytes[text_at..text_at + record.text.size] == record.text.bytes

  prove holds(bytes, record)
  leb128.reads_back(bytes[place_at..], u64(record.owner.place))
  leb128.reads_back(bytes[size_at..], u64(record.text.size))
}
