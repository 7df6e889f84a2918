// Puts spellings with the same script and the same rare letters together, so that most of the
// sieve's blocks lack one of the typed letters altogether, and are never read.

import sorted/numbers
import ./columns { buckets }
import ./letters { Letter }

// ASCII's letters are one script, its digits another, and the ideographs the last. Each 256 code
// points between them count as one more.
const scripts = 2 + 0x34 + 1

// A spelling's script, above a bit for each bucket that it has a letter in.
pub type Profile = Int

const profile_bits = scripts.bit_width() + buckets

pub inline fn profile_of(letters: [Letter]) -> Profile {
  var found: u32 = 0, lowest = u32.max_value(), highest: u32 = 0
  for letter in letters {
    found |= u32(1) << columns.bucket(letter)
    lowest = min(lowest, letter.code_point())
    highest = max(highest, letter.code_point())
  }

  script: u32 = if highest >= 0x80 {
    min(2 + highest / 256, scripts - 1)
  } else {
    u32(Int(lowest <= '9'))
  }

  (Int(script) << buckets) + Int(found)
}

// Returns the addresses with similar spellings together. Each has the profile at its own index.
pub fn similar_order(addresses: [Size], take profiles: List<Profile>) -> List<Int> {
  proved require profiles.size == addresses.size
  claim result.size == addresses.size
  claim every address in addresses { result.has(address) }
  claim every at in 0..result.size {
    any address in addresses { address == result[at] }
  }

  make_sort_keys(edit profiles)

  // Each index goes below its key, which gives up its lowest bits if there isn't room for both.
  index_bits = profiles.size.bit_width()
  dropped_bits = max(profile_bits + index_bits - 56, 0)
  for index, edit key in profiles {
    invariant every done in 0..index { index_in(profiles[done], index_bits) == done }

    key = with_index(key >> dropped_bits, index, index_bits)
  }

  spec unsorted = profiles
  numbers.sort_ints(edit profiles)
  spec keys = profiles
  for at, edit key in profiles {
    invariant every k in 0..profiles.size {
      if k < at {
        addresses.get(index_in(keys[k], index_bits)) is some(address) and profiles[k] == address
      } else {
        profiles[k] == keys[k]
      }
    }

    key = addresses[index_in(key, index_bits)]
  }

  prove every index, address in addresses { profiles.has(address) } by {
    if keys.find(unsorted[index]) is some(at) { prove profiles[at] == address }
  }

  profiles
}

inline fn with_index(key: Int, index: Size, index_bits: Size) -> Int {
  require index_bits <= 56 and index < 1 << index_bits
  claim index_in(result, index_bits) == index

  (key << index_bits) | index
}

inline fn index_in(key: Int, index_bits: Size) -> Int {
  require index_bits <= 56

  key & ((1 << index_bits) - 1)
}

// A key has the script, and then a bit for each letter, with that script's rarest highest. The bits
// are read as a Gray code, so that neighbors differ in fewer of them.
simd fn make_sort_keys(edit profiles: [Profile]) {
  var counts = List.filled(scripts, [0; buckets])
  for profile in profiles {
    edit row = counts[profile >> buckets]
    for k in 0..buckets { row[k] += (profile >> k) & 1 }
  }

  weights = counts.map(row => weights_for(row))
  for edit profile in profiles {
    (script, found) = (profile >> buckets, u32.wrap(profile))
    row = weights[script]
    var key: u32 = 0
    for k in 0..buckets {
      key ^= if ((found >> k) & 1) == 1 { row[k] } else { 0 }
    }

    profile = (script << buckets) + Int(key)
  }
}

fn weights_for(counts: [Int; buckets]) -> [u32; buckets] {
  var weights = [u32(0); buckets]
  if counts.all(count => count == 0) { return weights }

  for rank, bucket in counts.sorted_indexes((a, b) => a < b) {
    weights[bucket] = u32.max_value() >> rank
  }

  weights
}
