// A list of addresses that gives each only as many bytes as the largest needs, which is usually
// three.

pub type Addresses { pub readonly size: Size, bytes: List<u8>, width: Width, mask: u64 }

type Width = Int where 1 <= it <= 8

pub fn Addresses.new(addresses: [Int]) -> Addresses {
  width = max((addresses.max() else 0).bit_width().ceil_div(8), 1)

  // Eight bytes are read and written at a time, so the last address needs room after it.
  var bytes = List.filled(addresses.size * width + 8, u8(0))
  for index, address in addresses { bytes.store_le64(index * width, u64(address)) }
  Addresses { size: addresses.size, bytes, width, mask: u64.max_value() >> (64 - 8 * width) }
}

pub inline fn Addresses.get(self, index: Size) -> Size {
  Int(@bytes.load_le64(index * @width) & @mask)
}

pub inline fn Addresses.prefetch(self, index: Size) { @bytes.prefetch(index * @width) }
