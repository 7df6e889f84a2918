// Packs every name, alias and code end to end, and compares 64 of their letters at a time. A
// spelling is one such text after folding, and is known by its number.

import masks
import ./letters { Letter }

// A mask has one bit for each letter of a block, and the first letter has the lowest.
pub const block_size = 64

// A tag has its letter's ASCII code, or 0 for any other letter, below a bit that marks the start of
// a word. Most searches then read one byte for each letter, instead of the four in `code_points`.
const ascii_bits: u8 = 0x7f
const word_start_bit: u8 = 0x80

// Both lists end with a block of padding, so that a block can be loaded from any letter. Spelling n
// runs from `bounds[n]` to `bounds[n + 1]`.
pub type Spellings { tags: List<u8>, code_points: List<u32>, bounds: List<Size> }

pub fn Spellings.new() -> Spellings {
  Spellings {
    tags: List.filled(block_size, u8(0)),
    code_points: List.filled(block_size, u32(0)),
    bounds: [0],
  }
}

pub fn Spellings.push(edit self, letters: [Letter]) {
  start = @bounds[@count()]
  @tags.grow_by(letters.size, 0)
  @code_points.grow_by(letters.size, 0)
  for i, letter in letters {
    code_point = letter.code_point()
    ascii: u8 = if code_point <= ascii_bits { u8(code_point) } else { 0 }
    @tags[start + i] = if letter.starts_word() { ascii | word_start_bit } else { ascii }
    @code_points[start + i] = code_point
  }

  @bounds.push(start + letters.size)
}

pub fn Spellings.count(self) -> Size { @bounds.size - 1 }

pub inline fn Spellings.get(self, number: Size) -> Spelling {
  (start, end) = (@bounds[number], @bounds[number + 1])
  Spelling {
    size: end - start,
    tags: @tags[start..end + block_size],
    code_points: @code_points[start..end + block_size],
  }
}

pub fn Spellings.letters(self, number: Size) -> [u32] {
  @code_points[@bounds[number]..@bounds[number + 1]]
}

pub fn Spellings.fold_into(self, edit letters: List<Letter>, number: Size) {
  letters.clear()
  for at in @bounds[number]..@bounds[number + 1] {
    letters.push(Letter.restored(@code_points[at], @tags[at] >= word_start_bit))
  }
}

// The slices run on for a block past the spelling's `size` letters.
pub type Spelling { pub readonly size: Size, tags: [u8], code_points: [u32] }

// Returns where a letter is in the block that begins at position `from`.
pub inline fn Spelling.positions_of(self, code_point: u32, from: Size) -> u64 {
  found = if 0 < code_point <= ascii_bits {
    ascii = u8(code_point)
    block = @tags[from..from + block_size]
    masks.bitmask_x64(k => (block[k] & ascii_bits) == ascii)
  } else {
    block = @code_points[from..from + block_size]
    masks.bitmask_x64(k => block[k] == code_point)
  }

  found & first_bits(@size - from)
}

// Returns where words start in the block that begins at position `from`.
pub inline fn Spelling.word_starts(self, from: Size) -> u64 {
  block = @tags[from..from + block_size]
  masks.bitmask_x64(k => block[k] >= word_start_bit) & first_bits(@size - from)
}

// Masks off the letters of a block that belong to later spellings.
inline fn first_bits(count: Size) -> u64 {
  claim every k in 0..64 { has_bit(result, k) == (k < count) }

  if count >= 64 { u64.max_value() } else { (u64(1) << count) - 1 }
}
