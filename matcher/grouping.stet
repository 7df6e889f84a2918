// Puts spellings with the same script and the same rare letters together, so that most of the
// sieve's blocks lack one of the typed letters altogether, and are never read.

import parallel
import ./columns { buckets }
import ./letters { Letter }

// ASCII's letters are one script, its digits another, and the ideographs the last. Each 256 code
// points between them count as one more.
const scripts = 2 + 0x34 + 1

// `letters` has a bit for each bucket that the spelling has a letter in.
pub type Profile { letters: u32, script: u8 }

pub fn Profile.new(letters: [Letter]) -> Profile {
  var found: u32 = 0, lowest = u32.max_value(), highest: u32 = 0
  for letter in letters {
    found |= u32(1) << columns.bucket(letter)
    lowest = min(lowest, letter.code_point())
    highest = max(highest, letter.code_point())
  }

  script: u32 = if highest >= 0x80 {
    min(2 + highest / 256, scripts - 1)
  } else {
    u32(Int(lowest <= '9'))
  }

  Profile { letters: found, script: u8(script) }
}

// Returns the profiles' indexes, with similar ones together.
pub fn similar_order(profiles: [Profile]) -> List<Size> {
  // Each index goes below its key, which gives up its least bits if there isn't room for both.
  index_bits = profiles.size.bit_width()
  dropped_bits = max(key_bits + index_bits - 56, 0)
  var order = sort_keys(profiles)
  for index, edit key in order { key = ((key >> dropped_bits) << index_bits) + index }
  parallel.sort_by_int(edit order, key => key >> index_bits)
  for edit key in order { key &= (1 << index_bits) - 1 }
  order
}

const key_bits = scripts.bit_width() + buckets

// A key has the script, and then a bit for each letter, with that script's rarest highest. The bits
// are read as a Gray code, so that neighbors differ in fewer of them.
simd fn sort_keys(profiles: [Profile]) -> List<Size> {
  var counts = List.filled(scripts, [0; buckets])
  for profile in profiles {
    edit row = counts[Int(profile.script)]
    for k in 0..buckets { row[k] += Int((profile.letters >> k) & 1) }
  }

  weights = counts.map(row => weights_for(row))
  profiles.map(profile => {
    row = weights[Int(profile.script)]
    var key: u32 = 0
    for k in 0..buckets {
      key ^= if ((profile.letters >> k) & 1) == 1 { row[k] } else { 0 }
    }

    (Int(profile.script) << buckets) + Int(key)
  })
}

fn weights_for(counts: [Int; buckets]) -> [u32; buckets] {
  var weights = [u32(0); buckets]
  if counts.all(count => count == 0) { return weights }

  for rank, bucket in counts.sorted_indexes((a, b) => a < b) {
    weights[bucket] = u32.max_value() >> rank
  }

  weights
}
