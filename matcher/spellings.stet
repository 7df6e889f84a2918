// Packs every name, alias and code end to end, each with all that's known about it, so that one
// trip to memory fetches it. A spelling is known by its address, and addresses rise in the
// directory's order. A record holds:
//
//     its count of tags, its tags, its fit, its place, its text's size, and its text

part proofs/spellings

import leb128
import masks
import ./letters { Letter, letters_in }
import ./model { is_same }
import ./shortlist { Fit }

// A mask has one bit for each letter, and the first letter has the lowest.
pub const mask_size = 64

// A tag is a byte that stands for a letter, with a top bit that marks the start of a word. ASCII's
// letters and digits have their own, while other letters share the rest.
pub const tag_count = 0x80
const shared_tags: u8 = 0x40
const letter_bits: u8 = 0x7f
const word_start_bit: u8 = 0x80

pub inline fn tag_of(letter: Letter) -> u8 {
  claim result < tag_count

  code = letter.code_point()
  if 'a' <= code <= 'z' {
    u8(code % 32)
  } else if '0' <= code <= '9' {
    u8(code)
  } else {
    shared_tags + u8(code % 64)
  }
}

pub inline fn has_own_tag(letter: Letter) -> Bool { tag_of(letter) < shared_tags }

// A letter that has its own tag is the only one with it.
pub proof fn tags_tell_apart(typed: Letter, letter: Letter) {
  claim if is_same(typed, letter) { tag_of(typed) == tag_of(letter) }
  claim if has_own_tag(typed) and tag_of(typed) == tag_of(letter) { is_same(typed, letter) }
}

// The place that a spelling belongs to, and how well it fits if all of that spelling is typed.
pub data Owner { place: Size, exact_fit: Fit }

// What was packed at an address. Only proofs keep these.
pub data Record { address: Size, text: Text, letters: List<Letter>, owner: Owner }

// Each has its text's letters, and the first of those starts a word.
pub spec fn are_folded(records: [Record]) -> Bool {
  every record in records {
    record.letters == letters_in(record.text)
      and record.letters.size > 0
      and record.letters[0].follows_gap()
  }
}

// A later address never has an earlier place, so a tie can be settled without looking that up.
pub spec fn are_in_order(records: [Record]) -> Bool {
  every j in 0..records.size, i in 0..j {
    records[i].address < records[j].address and records[i].owner.place <= records[j].owner.place
  }
}

// Collects records.
pub type Packer { bytes: List<u8>, pub readonly records: ProofOnly<List<Record>> }
  claim every record in @records { holds(@bytes, record) }
  claim are_folded(@records) and are_in_order(@records)

pub fn Packer.new() -> Packer { Packer { bytes: [], records: proof_only([]) } }

// Makes room for about that many records, with that much text.
pub fn Packer.reserve(edit self, count: Size, text_size: Size) {
  claim @records == old @records

  @bytes.reserve_exact(6 * count + 2 * text_size + mask_size)
}

// The address of the next record, among this packer's.
pub fn Packer.size(self) -> Size { @bytes.size }

pub inline fn Packer.push(edit self, letters: [Letter], text: Str, owner: Owner) {
  proved require letters == letters_in(text) and letters.size > 0 and letters[0].follows_gap()
  proved require every record in @records { record.owner.place <= owner.place }
  claim @records == old @records + [Record { address: (old self).size(), text, letters, owner }]

  spec before = @bytes
  tagged = letters.first_items(mask_size)
  start = @bytes.size
  @bytes.grow_by(tagged.size + 2, 0)
  @bytes[start] = u8(tagged.size)
  edit tags = @bytes[start + 1..start + 1 + tagged.size]
  for at, letter in tagged {
    invariant every k in 0..at { tags[k] == tag_byte(letters[k]) }

    tags[at] = tag_of(letter) | if letter.starts_word() { word_start_bit } else { 0 }
  }

  @bytes[start + 1 + tagged.size] = u8(Int(owner.exact_fit))
  leb128.put(edit @bytes, u64(owner.place))
  leb128.put(edit @bytes, u64(text.size))
  @bytes.extend(text)
  spec added = Record { address: start, text, letters, owner }
  prove before.is_prefix_of(@bytes)
  prove every record in @records { holds(@bytes, record) }

  @records = proof_only(@records + [added])
}

// The later records' addresses move up by this packer's size.
pub fn Packer.append(edit self, later: Packer) {
  proved require every early in @records, late in later.records {
    early.owner.place <= late.owner.place
  }

  claim @records == old @records + later.records.map(record => moved(record, (old self).size()))

  spec before = @bytes
  @bytes.extend(later.bytes)

  @records = proof_only(@records + later.records.map(record => moved(record, before.size)))
}

pub spec fn moved(record: Record, by: Int) -> Record {
  Record { ..record, address: (record.address + by).clamp(0, 1 << 56) }
}

// It ends with padding, so that a whole mask's tags can be loaded from any record.
pub type Spellings { bytes: List<u8>, pub readonly records: ProofOnly<List<Record>> }
  claim every record in @records {
    holds(@bytes, record) and record.address + mask_size < @bytes.size
  }
  claim are_folded(@records) and are_in_order(@records)

pub fn Spellings.new(take packer: Packer) -> Spellings {
  claim result.records == old packer.records

  records = packer.records
  var bytes = take packer.bytes
  bytes.grow_by(mask_size, 0)

  Spellings { bytes, records }
}

pub spec fn Spellings.has(self, address: Int) -> Bool {
  opaque

  claim if result { 0 <= address < 1 << 48 }

  any record in @records { record.address == address }
}

// The record at an address that it has.
pub spec fn Spellings.at(self, address: Int) -> Record {
  opaque

  claim if @has(address) {
    result.address == address and result.letters.size > 0 and result.letters[0].follows_gap()
  }

  @records.first_where(record => record.address == address) else Record {
    address: 0,
    text: "",
    letters: [],
    owner: Owner { place: 0, exact_fit: :partial },
  }
}

pub proof fn is_listed(spellings: Spellings, address: Int) {
  require spellings.has(address)
  claim spellings.records.has(spellings.at(address))
  claim spellings.at(address).letters == letters_in(spellings.at(address).text)
}

pub proof fn is_at_its_address(spellings: Spellings, record: Record) {
  require spellings.records.has(record)
  claim spellings.has(record.address) and spellings.at(record.address) == record
}

pub proof fn places_rise(spellings: Spellings, early: Int, late: Int) {
  require spellings.has(early), spellings.has(late), early <= late
  claim spellings.at(early).owner.place <= spellings.at(late).owner.place
}

pub inline fn Spellings.prefetch(self, address: Size) {
  @bytes.prefetch(address)
  @bytes.prefetch(address + mask_size)
}

pub inline fn Spellings.tags(self, address: Size) -> Tags {
  proved require @has(address)
  claim result.describes(@at(address).letters)
  claim never panics

  Tags { size: @bytes[address], padded: @bytes[address + 1..address + 1 + mask_size] }
}

pub inline fn Spellings.owner(self, address: Size) -> Owner {
  proved require @has(address)
  claim result == @at(address).owner
  claim never panics

  var at: Int = address + 1 + @bytes[address]
  exact_fit = Fit.all[Int(@bytes[at])]
  at += 1
  Owner { place: @next_number(edit at), exact_fit }
}

// Returns the name, alias or code as it was written.
pub fn Spellings.text(self, address: Size) -> Str {
  proved require @has(address)
  claim result == @at(address).text and letters_in(result) == @at(address).letters
  claim never panics

  proof reads_back(self, address)
  var at: Int = address + 2 + @bytes[address]
  _ = @next_number(edit at)
  size = @next_number(edit at)
  @bytes[at..at + size].utf8() else panic("it was packed from text")
}

inline fn Spellings.next_number(self, edit at: Int) -> Size {
  Int(leb128.read(@bytes, edit at) else panic("an address is the start of a record"))
}

// A spelling's `size` tags, and whatever follows them, which its masks take in too. If `size` is
// `mask_size`, it may have more letters than that.
pub type Tags { pub readonly size: Size, padded: [u8] } where padded.size == mask_size

pub spec fn Tags.describes(self, letters: [Letter]) -> Bool {
  @size == min(letters.size, mask_size) and @padded.size == mask_size and every k in 0..@size {
    @at(k) == tag_of(letters[k]) and @starts_word(k) == letters[k].starts_word()
  }
}

pub inline fn Tags.at(self, position: Size) -> u8 { @padded[position] & letter_bits }

pub inline fn Tags.starts_word(self, position: Size) -> Bool { @padded[position] >= word_start_bit }

pub inline fn Tags.positions_of(self, tag: u8) -> u64 {
  claim every k in 0..64 { has_bit(result, k) == (@at(k) == tag) }

  block = @padded[..mask_size]
  masks.bitmask_x64(k => (block[k] & letter_bits) == tag)
}

pub inline fn Tags.word_starts(self) -> u64 {
  claim every k in 0..64 { has_bit(result, k) == @starts_word(k) }

  block = @padded[..mask_size]
  masks.bitmask_x64(k => block[k] >= word_start_bit)
}
