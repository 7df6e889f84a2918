import ./letters { letters_of }

test "spellings with the same script or the same rare letter are together" {
  names = ["Qala", "Осло", "Sala", "Aqal", "Alas", "Сочи", "Lasa", "Asal"]
  order = similar_order([0, 1, 2, 3, 4, 5, 6, 7], names.map(name => profile_of(letters_of(name))))
  expect order.chunks(2).map(pair => pair.sorted()).flatten() == [2, 4, 6, 7, 0, 3, 1, 5]
}
