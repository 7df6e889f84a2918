import sim

// The flight is UA, and then letters and digits of ASCII.
fn plain_other_paddings(flight: Str) -> List<Text> {
  start = flight.bytes.find_where(byte => byte.is_digit()) else return []
  end = flight.skip(start, ascii_set("0123456789"))
  first = min(flight.skip(start, "0"), end - 1)

  var forms = List<Text>()
  for width in 1..=4 {
    forms.push_unique("{flight[..start]}{flight[first..end].pad_start(width, '0')}{flight[end..]}")
  }

  forms.filter(form => form != flight)
}

test other_paddings {
  "UA 90"   => ["UA 090", "UA 0090"]
  "BA0001"  => ["BA1", "BA01", "BA001"]
  "U2812"   => ["U20812"]
  " 6E-204" => [" 6E-0204"]
  "DLH454A" => ["DLH0454A"]
  "СУ 0012" => ["СУ 12", "СУ 012"]
  "EK ٢٠١"  => ["EK ٠٢٠١"]
  "G⑩5"     => ["G0⑩5"]
  "LH1000"  => []
  "Charter" => []
  ""        => []
}

test "no text is among its own other paddings" (text: Text) {
  expect not other_paddings(text).has(text)
}

test "the paddings are the plain version's" (size: u8) {
  flight =
    "UA" + List.filled_by(size % 25, _ => sim.one_of(["0", "0", "0", "1", "9", "9", "A"])).join("")
  for end in 0..=flight.size {
    expect other_paddings(flight[..end]) == plain_other_paddings(flight[..end])
  }
}

fn without_zeros(text: Str) -> List<Char> {
  reader.read_all(text).map(letter => letter.folded).filter(char => char != '0')
}

test "a padding only adds or drops zeros, however the digits are written" (size: u8) {
  pieces = "U|Я|0|1| |'|٠|２|①|⑩|½|⒈|\u{301}|\u{ad}".split('|').list()
  for _ in 0..20 {
    flight = List.filled_by(size % 8, _ => sim.one_of(pieces)).join("")
    for form in other_paddings(flight) {
      expect (form, without_zeros(form)) == (form, without_zeros(flight))
    }
  }
}
