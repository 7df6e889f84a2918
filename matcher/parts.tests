import ./samples { packed }

fn kept_count(texts: [(Str, Fit)]) -> Size {
  var part = Part()
  for (text, fit) in texts { part.add(text, fit) }
  part.summaries.addresses.size
}

test "a name that only differs by case or accents is left out" {
  expect kept_count([("Zurich", :whole_name), ("ZÜRICH", :whole_name), ("-", :whole_name)]) == 1
}

test "a name with other words, other letters or a better fit is kept" {
  expect kept_count([("Sanford", :whole_name), ("San Ford", :whole_name)]) == 2
  expect kept_count([("Aя", :whole_name), ("A丏", :whole_name)]) == 2
  expect kept_count([("Gap", :whole_name), ("GAP", :airport_or_flight)]) == 2
}

test "a name is kept after a code with its letters, since it may be a near match" {
  expect kept_count([("SAS", each(:other_code, :airport_or_flight)), ("SAS", :whole_name)]) == 2
}

test "another place's name is never a repeat" {
  expect packed(["Gap", "Gap"]).1.addresses.size == 2
}
