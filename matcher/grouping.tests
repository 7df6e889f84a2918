import ./letters { letters_of }

test "spellings with the same script or the same rare letter share a block" {
  names = ["Qala", "Осло", "Sala", "Aqal", "Alas", "Сочи", "Lasa", "Asal"]
  order = in_blocks(names.map(name => Profile(letters_of(name))), 2)
  expect order == [2, 4, 6, 7, 0, 3, 1, 5]
}
