test other_paddings {
  "UA 90"   => ["UA 090", "UA 0090"]
  "BA0001"  => ["BA1", "BA01", "BA001"]
  "U2812"   => ["U20812"]
  " 6E-204" => [" 6E-0204"]
  "DLH454A" => ["DLH0454A"]
  "LH1000"  => []
  "Charter" => []
  ""        => []
}

test "no text is among its own other paddings" (text: Text) {
  expect not other_paddings(text).has(text)
}
