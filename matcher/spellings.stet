// Packs every name, alias and code end to end, each with all that's known about it, so that one
// trip to memory fetches it. A spelling is known by its address, and addresses rise in the
// directory's order. A record holds:
//
//     its count of tags, its tags, its fit, its place, its text's size, and its text

import leb128
import masks
import ./letters { Letter }
import ./shortlist { Fit }

// A mask has one bit for each letter, and the first letter has the lowest.
pub const mask_size = 64

// A tag is a byte that stands for a letter, with a top bit that marks the start of a word. ASCII's
// letters and digits have their own, while other letters share the rest.
pub const tag_count = 0x80
const shared_tags: u8 = 0x40
const letter_bits: u8 = 0x7f
const word_start_bit: u8 = 0x80

pub inline fn tag_of(letter: Letter) -> u8 {
  code = letter.code_point()
  if 'a' <= code <= 'z' {
    u8(code % 32)
  } else if '0' <= code <= '9' {
    u8(code)
  } else {
    shared_tags + u8(code % 64)
  }
}

pub inline fn has_own_tag(letter: Letter) -> Bool { tag_of(letter) < shared_tags }

// The place that a spelling belongs to, and how well it fits if all of that spelling is typed.
pub data Owner { place: Size, exact_fit: Fit }

// Collects records.
pub type Packer { bytes: List<u8> }

pub fn Packer.new() -> Packer { Packer { bytes: [] } }

// Makes room for about that many records, with that much text.
pub fn Packer.reserve(edit self, count: Size, text_size: Size) {
  @bytes.reserve_exact(6 * count + 2 * text_size + mask_size)
}

// The address of the next record, among this packer's.
pub fn Packer.size(self) -> Size { @bytes.size }

pub inline fn Packer.push(edit self, letters: [Letter], text: Str, owner: Owner) {
  tagged = letters.first_items(mask_size)
  start = @bytes.size
  @bytes.grow_by(tagged.size + 2, 0)
  @bytes[start] = u8(tagged.size)
  edit tags = @bytes[start + 1..start + 1 + tagged.size]
  for at, letter in tagged {
    tags[at] = tag_of(letter) | if letter.starts_word() { word_start_bit } else { 0 }
  }

  @bytes[start + 1 + tagged.size] = u8(Int(owner.exact_fit))
  leb128.put(edit @bytes, u64(owner.place))
  leb128.put(edit @bytes, u64(text.size))
  @bytes.extend(text)
}

// The later records' addresses move up by this packer's size.
pub fn Packer.append(edit self, later: Packer) { @bytes.extend(later.bytes) }

// It ends with padding, so that a whole mask's tags can be loaded from any record.
pub type Spellings { bytes: List<u8> }

pub fn Spellings.new(take packer: Packer) -> Spellings {
  var bytes = take packer.bytes
  bytes.grow_by(mask_size, 0)
  Spellings { bytes }
}

pub inline fn Spellings.prefetch(self, address: Size) {
  @bytes.prefetch(address)
  @bytes.prefetch(address + mask_size)
}

pub inline fn Spellings.tags(self, address: Size) -> Tags {
  Tags { size: @bytes[address], padded: @bytes[address + 1..address + 1 + mask_size] }
}

pub inline fn Spellings.owner(self, address: Size) -> Owner {
  var at: Int = address + 1 + @bytes[address]
  exact_fit = Fit.all[Int(@bytes[at])]
  at += 1
  Owner { place: @next_number(edit at), exact_fit }
}

// Returns the name, alias or code as it was written.
pub fn Spellings.text(self, address: Size) -> Str {
  var at: Int = address + 2 + @bytes[address]
  _ = @next_number(edit at)
  size = @next_number(edit at)
  @bytes[at..at + size].utf8() else panic("it was packed from text")
}

inline fn Spellings.next_number(self, edit at: Int) -> Size {
  Int(leb128.read(@bytes, edit at) else panic("an address is the start of a record"))
}

// A spelling's `size` tags, and whatever follows them, which its masks take in too. If `size` is
// `mask_size`, it may have more letters than that.
pub type Tags { pub readonly size: Size, padded: [u8] }

pub inline fn Tags.at(self, position: Size) -> u8 { @padded[position] & letter_bits }

pub inline fn Tags.starts_word(self, position: Size) -> Bool { @padded[position] >= word_start_bit }

pub inline fn Tags.positions_of(self, tag: u8) -> u64 {
  block = @padded[..mask_size]
  masks.bitmask_x64(k => (block[k] & letter_bits) == tag)
}

pub inline fn Tags.word_starts(self) -> u64 {
  block = @padded[..mask_size]
  masks.bitmask_x64(k => block[k] >= word_start_bit)
}
