// A list of addresses that gives each only as many bytes as the largest needs, which is usually
// three.

pub type Addresses {
  pub readonly size: Size,
  pub readonly items: ProofOnly<List<Int>>,
  bytes: List<u8>,
  width: Width,
  mask: u64,
}
  claim @items.size == @size and @bytes.size == @size * @width + 8 and @mask == mask_for(@width)
  claim every index, item in @items {
    0 <= item <= 1 << 56 and holds(@bytes, index * @width, @width, item)
  }

type Width = Int where 1 <= it <= 8

inline fn mask_for(width: Width) -> u64 { u64.max_value() >> (64 - 8 * width) }

pub fn Addresses.new(addresses: [Int]) -> Addresses {
  proved require every address in addresses { 0 <= address <= 1 << 56 }
  claim result.items == addresses

  largest = addresses.max() else 0
  width = max(largest.bit_width().ceil_div(8), 1)
  prove u64(largest) <= mask_for(width)

  // Eight bytes are read and written at a time, so the last address needs room after it.
  var bytes = List.filled(addresses.size * width + 8, u8(0))
  for index, address in addresses {
    spec before = bytes
    bytes.store_le64(index * width, u64(address))
    prove every done in 0..index { holds(bytes, done * width, width, addresses[done]) } by {
      still_holds(before, bytes, done * width, width, addresses[done])
    }

    prove bytes.load_le64(index * width) == u64(address) and u64(address) <= mask_for(width)
    prove holds(bytes, index * width, width, address)
  }

  Addresses {
    size: addresses.size,
    items: proof_only(addresses),
    bytes,
    width,
    mask: mask_for(width),
  }
}

pub inline fn Addresses.get(self, index: Size) -> Size {
  proved require index < @size
  claim result == @items[index]
  claim never panics

  prove holds(@bytes, index * @width, @width, @items[index])
  Int(@bytes.load_le64(index * @width) & @mask)
}

pub inline fn Addresses.prefetch(self, index: Size) { @bytes.prefetch(index * @width) }

spec fn holds(bytes: [u8], at: Int, width: Width, address: Int) -> Bool {
  opaque

  0 <= at and at + 8 <= bytes.size <= 1 << 48 and (bytes.load_le64(at) & mask_for(width)) == address
}

proof fn still_holds(before: [u8], bytes: [u8], at: Int, width: Width, address: Int) {
  require holds(before, at, width, address),
    bytes.size == before.size,
    every k in at..at + width { bytes[k] == before[k] }
  claim holds(bytes, at, width, address)
}
