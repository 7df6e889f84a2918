test forms_of {
  "UA 90"   => ["UA 90", "UA 090", "UA 0090"]
  "BA0001"  => ["BA0001", "BA1", "BA01", "BA001"]
  "U2812"   => ["U2812", "U20812"]
  " 6E-204" => [" 6E-204", " 6E-0204"]
  "DLH454A" => ["DLH454A", "DLH0454A"]
  "LH1000"  => ["LH1000"]
  "Charter" => ["Charter"]
  ""        => [""]
}

test "any text is kept as its own first form" (text: Text) { expect forms_of(text)[0] == text }
