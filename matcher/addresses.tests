fn read_back(addresses: [Size]) -> List<Size> {
  packed = Addresses(addresses.map(address => Int(address)))
  List.filled_by(addresses.size, index => packed.get(index))
}

test "any addresses are read back" (addresses: List<Size>) {
  expect read_back(addresses) == addresses
}

test "the largest address may fill its bytes, or just spill over" {
  largest: Size = (1 << each(0..=56)) - each(0, 1)
  expect read_back([largest, 0, largest]) == [largest, 0, largest]
}
