import sim

fn plain_other_paddings(flight: Str) -> List<Text> {
  start = number_start(flight) else return []
  end = flight.skip(start, digits)
  number = flight[start..end].to_int() else return []

  var forms = List<Text>()
  for width in 1..=most_digits {
    forms.push_unique("{flight[..start]}{number.zero_pad(width)}{flight[end..]}")
  }

  forms.filter(form => form != flight)
}

test other_paddings {
  "UA 90"   => ["UA 090", "UA 0090"]
  "BA0001"  => ["BA1", "BA01", "BA001"]
  "U2812"   => ["U20812"]
  " 6E-204" => [" 6E-0204"]
  "DLH454A" => ["DLH0454A"]
  "LH1000"  => []
  "Charter" => []
  ""        => []
}

test "no text is among its own other paddings" (text: Text) {
  expect not other_paddings(text).has(text)
}

test "the paddings are the plain version's" (size: u8) {
  flight =
    "UA" + List.filled_by(size % 25, _ => sim.one_of(["0", "0", "0", "1", "9", "9", "A"])).join("")
  for end in 0..=flight.size {
    expect other_paddings(flight[..end]) == plain_other_paddings(flight[..end])
  }
}
